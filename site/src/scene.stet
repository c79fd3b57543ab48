// Everything that's on the board at one moment, as plain values.
import ./grid { Pixel }
import ./labels { Label }

// Paint of one color, with its pixels in the order that they get wet.
pub data Wash { color: Text, pixels: List<Pixel> }

pub data Scene {
  washes: List<Wash> = [],
  ink: List<Pixel>,
  // The places that may have a gap, which get a dot.
  places: List<Pixel> = [],
  leads: List<Pixel> = [],
  dams: List<Pixel> = [],
  patches: List<Pixel> = [],
  labels: List<Label> = [],
  spot: Pixel? = none,
  rings: List<Pixel> = [],
  cursor: Pixel? = none,
}
