// Links and saved games keep only a picture's name and a seed, so what those deal must never
// change. If one of these tests fails, put the edit back, and add it as a new picture instead.
import codec
import sha256
import ./gallery { Classic }
import ./grid { Pixel, pixels_in }
import ./helpers { at, column_and_row, dealt, gaps_in }
import ./links
import ./planting { gap_places }
import ./samples { box_called, design_of, lattice, owl_called }

fn gaps_in_link(picture: Str, seed: Str) -> List<(Int, Int)> {
  deal = links.read("/?picture={picture}&seed={seed}") else panic("the link is refused")
  gaps_in(deal).map(gap => column_and_row(gap))
}

test gaps_in_link {
  "toadstool", "0"      => [(40, 34)]
  "toadstool", "999999" => [(32, 18)]
  "sailboat", "0"       => [(30, 26)]
  "sailboat", "999999"  => [(8, 32)]
  "ice_cream", "0"      => [(5, 33), (19, 16)]
  "ice_cream", "999999" => [(27, 27), (32, 17)]
  "clownfish", "0"      => [(20, 35), (6, 16)]
  "clownfish", "999999" => [(20, 33), (5, 9)]
  "cottage", "0"        => [(28, 31), (8, 6)]
  "cottage", "999999"   => [(36, 36), (18, 17)]
  "balloon", "0"        => [(9, 29), (8, 16), (23, 6)]
  "balloon", "999999"   => [(2, 29), (24, 30), (29, 15)]
  "owl", "0"            => [(9, 38), (10, 31), (22, 35)]
  "owl", "999999"       => [(15, 24), (29, 32), (33, 15)]
  "rocket", "0"         => [(23, 14), (15, 26), (14, 20), (35, 8)]
  "rocket", "999999"    => [(27, 20), (4, 11), (30, 39), (33, 8)]
}

// A new picture needs a row here, or the tests don't compile.
table published_fingerprint(picture: Classic) -> Str {
  :toadstool => "18e76751abf5194d"
  :sailboat  => "3601f0d91cdbc9fb"
  :ice_cream => "780f7b19460903eb"
  :clownfish => "a3293575b72b031e"
  :cottage   => "664a73a998569c5d"
  :balloon   => "03c01a3cdc291178"
  :owl       => "6cde2985f110edcf"
  :rocket    => "869091011fd354ed"
}

// This takes in the whole outline, since even a pixel that moves no gap changes the saved areas.
// With this many seeds, planting has had to pass over places for each of its reasons.
fn fingerprint(picture: Classic) -> Text {
  rooms = picture.drawing().rooms
  var lists = [pixels_in(rooms.walls), gap_places(rooms)].list()
  for seed in 0..300 {
    lists.push(plant(rooms, picture.gap_count, seed)?.reveal_gaps() else panic("no gaps"))
  }

  text = lists.map(pixels => pixels.map(pixel => "{pixel}").join(",")).join(";")
  codec.hex(sha256.sha256(text)[..8])
}

test "each picture has the outline and the gaps that it was published with" {
  set_time_limit(120s)
  picture = each(Classic.all)
  expect fingerprint(picture) == published_fingerprint(picture)
}

fn gaps_of(picture: Picture, seed: Seed) -> List<Pixel> { gaps_in(dealt(picture, seed)) }

test "drawn pictures have the gaps that they were first shared with" {
  expect gaps_of(:drawn(box_called("Box")), 7) == [at(20, 17)]
  expect gaps_of(:drawn(design_of("Grid", 4, lattice())), 999_999)
    == [at(7, 38), at(28, 2), at(34, 8), at(35, 13)]
  expect gaps_of(:drawn(owl_called("<b>Hibou</b> & 猫")), 0) == [at(27, 38), at(38, 7), at(33, 15)]
}

test "a copy's gaps say nothing of another picture's, even with its outline and its seed" {
  var shared = 0
  for seed in 0..50 {
    copied = gaps_of(:drawn(owl_called("Hibou")), seed)
    others = gaps_of(:classic(:owl), seed) + gaps_of(:drawn(owl_called("Eule")), seed)
    shared += copied.count(gap => others.has(gap))
  }

  // Of the 150, chance alone puts about 4 on one of the others' six.
  expect shared < 15
}

test "an unchanged copy of one of the eight is that picture" {
  expect Picture.of(owl_called("Owl")) == :classic(:owl)
  expect Picture.of(owl_called("Owl 2")) == :drawn(owl_called("Owl 2"))
}

test "a picture keeps its gaps however often it's renamed, and so does its link" {
  first = dealt(:drawn(owl_called("Hibou")), each(0, 7, 999_999))
  second = first.renamed(:drawn(owl_called("Chouette")))
  third = second.renamed(:drawn(owl_called("Eule")))
  expect gaps_in(second) == gaps_in(first) and gaps_in(third) == gaps_in(first)
  expect third.picture.title() == "Eule" and links.read(links.write(third)) == third
  expect third.renamed(first.picture) == first
}
