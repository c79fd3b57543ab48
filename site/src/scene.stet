// Everything that's on the board at one moment, as plain values.
import ./grid { Pixel }
import ./labels { Label }

pub data Scene { ink: List<Pixel>, labels: List<Label> = [] }
