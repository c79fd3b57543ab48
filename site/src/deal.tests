// Links and saved games keep only a picture's name and a seed, so what those deal must never
// change. If one of these tests fails, put the edit back, and add it as a new picture instead.
import codec
import sha256
import ./grid { Coordinate, column, pixels_in, row }
import ./planting { gap_sites }

fn gaps_in_link(picture: Str, seed: Str) -> List<(Coordinate, Coordinate)> {
  var game = Deal.parse(picture, seed)?.start() else panic("the link is refused")
  game.play(:give_up)
  gaps = game.revealed()?.reveal_gaps() else panic("the game isn't over")
  gaps.map(gap => (column(gap), row(gap)))
}

test gaps_in_link {
  "toadstool", "0"      => [(39, 33)]
  "toadstool", "999999" => [(31, 17)]
  "sailboat", "0"       => [(29, 25)]
  "sailboat", "999999"  => [(7, 31)]
  "ice_cream", "0"      => [(4, 32), (18, 15)]
  "ice_cream", "999999" => [(26, 26), (31, 16)]
  "clownfish", "0"      => [(19, 34), (5, 15)]
  "clownfish", "999999" => [(19, 32), (4, 8)]
  "cottage", "0"        => [(27, 30), (7, 5)]
  "cottage", "999999"   => [(35, 35), (17, 16)]
  "balloon", "0"        => [(8, 28), (7, 15), (22, 5)]
  "balloon", "999999"   => [(1, 28), (23, 29), (28, 14)]
  "owl", "0"            => [(8, 37), (9, 30), (21, 34)]
  "owl", "999999"       => [(14, 23), (28, 31), (32, 14)]
  "rocket", "0"         => [(22, 13), (14, 25), (13, 19), (34, 7)]
  "rocket", "999999"    => [(26, 19), (3, 10), (29, 38), (32, 7)]
}

// A new picture needs a row here, or the tests don't compile.
table published_fingerprint(picture: Classic) -> Str {
  :toadstool => "18e76751abf5194d"
  :sailboat  => "3601f0d91cdbc9fb"
  :ice_cream => "780f7b19460903eb"
  :clownfish => "a3293575b72b031e"
  :cottage   => "664a73a998569c5d"
  :balloon   => "03c01a3cdc291178"
  :owl       => "6cde2985f110edcf"
  :rocket    => "869091011fd354ed"
}

// This takes in the whole outline, since even a pixel that moves no gap changes the saved areas.
// With this many seeds, planting has had to pass over sites for each of its reasons.
fn fingerprint(picture: Classic) -> Text {
  rooms = picture.drawing().rooms
  var lists = [pixels_in(rooms.walls), gap_sites(rooms)].list()
  for seed in 0..300 {
    lists.push(plant(rooms, picture.gap_count, seed)?.reveal_gaps() else panic("no gaps"))
  }

  text = lists.map(pixels => pixels.map(pixel => "{pixel}").join(",")).join(";")
  codec.hex(sha256.sha256(text)[..8])
}

test "each picture has the outline and the gaps that it was published with" {
  set_time_limit(120s)
  picture = each(Classic.all)
  expect fingerprint(picture) == published_fingerprint(picture)
}

test "a deal's link reads back as that deal" (deal: Deal) {
  [picture, seed] = deal.query().split('&').list() else panic("a link has two parts")
  expect Deal.parse(picture.strip_prefix("?picture=") else "", seed.strip_prefix("seed=") else "")
    == deal
}
