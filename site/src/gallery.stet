// The eight pictures that come with the page, from the easiest to the hardest.
import json { Json }
import ./drawing { Drawing }

// Par is about what it costs to find the gaps by halving each suspect wall.
pub table Classic | title: Str  | gap_count: Size | par: Int {
  toadstool       | "Toadstool" | 1               | 7
  sailboat        | "Sailboat"  | 1               | 7
  ice_cream       | "Ice cream" | 2               | 10
  clownfish       | "Clownfish" | 2               | 11
  cottage         | "Cottage"   | 2               | 11
  balloon         | "Balloon"   | 3               | 18
  owl             | "Owl"       | 3               | 18
  rocket          | "Rocket"    | 4               | 22
}

pub Classic is Json

const toadstool_file: Str = embed "pictures/toadstool.txt"
const sailboat_file: Str = embed "pictures/sailboat.txt"
const ice_cream_file: Str = embed "pictures/ice_cream.txt"
const clownfish_file: Str = embed "pictures/clownfish.txt"
const cottage_file: Str = embed "pictures/cottage.txt"
const balloon_file: Str = embed "pictures/balloon.txt"
const owl_file: Str = embed "pictures/owl.txt"
const rocket_file: Str = embed "pictures/rocket.txt"

table source(picture: Classic) -> Str {
  :toadstool => toadstool_file
  :sailboat  => sailboat_file
  :ice_cream => ice_cream_file
  :clownfish => clownfish_file
  :cottage   => cottage_file
  :balloon   => balloon_file
  :owl       => owl_file
  :rocket    => rocket_file
}

pub fn Classic.drawing(self) -> Drawing {
  Drawing.parse(source(self)) else panic("the file for {@name} isn't a drawing")
}
