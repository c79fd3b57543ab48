// A picture, and the shuffle that decides where its gaps are.
import json { Json }
import ./design { Design }
import ./game { Game }
import ./picture { Picture }
import ./planting { plant }

pub const seed_count = 1_000_000

pub type Seed = Int where 0 <= it < seed_count

// All that decides where a picture's gaps go. A drawn picture's depend on its checksum as well as
// the seed, and so on its title. If it has been renamed since they were dealt, `former_checksum` is
// the one that it had then.
pub data Shuffle { seed: Seed, former_checksum: u32? = none }
pub Shuffle is Json

// A checksum that's still the picture's own is left out, so that the same gaps are always equal.
pub fn Shuffle.of(design: Design, seed: Seed, dealt_with: u32) -> Shuffle {
  Shuffle { seed, former_checksum: if dealt_with == design.checksum() { none } else { dealt_with } }
}

// The shuffle that gives a picture the same gaps once it has been renamed.
pub fn Shuffle.renamed(self, from: Design, to: Design) -> Shuffle {
  Shuffle.of(to, @seed, @checksum_for(from))
}

fn Shuffle.checksum_for(self, design: Design) -> u32 { @former_checksum else design.checksum() }

pub data Deal { picture: Picture, shuffle: Shuffle }

// The same gaps, in a picture that has been renamed to this one.
pub fn Deal.renamed(self, picture: Picture) -> Deal {
  (:drawn(from), :drawn(to)) = (@picture, picture) else return self
  Deal { picture, shuffle: @shuffle.renamed(from, to) }
}

pub fn Deal.start(self) -> Game {
  // The page takes the rooms and the number of gaps from the picture, so the game has to agree.
  claim identical(result.rooms(), @picture.drawing().rooms)
    and result.gap_count() == @picture.gap_count()

  puzzle = plant(@picture.drawing().rooms, @picture.gap_count(), @planting_seed())
  Game(puzzle else panic("{@picture.title()} has no place for its gaps"))
}

// A copy can have the outline of its original, and a link can give it the same seed. It needs gaps
// of its own even so, or giving it up would show the original's.
fn Deal.planting_seed(self) -> Int {
  match @picture {
    :classic(_) => @shuffle.seed
    :drawn(design) => (Int(@shuffle.checksum_for(design)) + 1) * seed_count + @shuffle.seed
  }
}

// Two deals of drawn pictures that give planting the same outline, number of gaps and seed.
pub spec fn Deal.plants_like(self, other: Deal) -> Bool {
  (@picture, other.picture) is (:drawn(ours), :drawn(theirs))
    and identical(ours.drawing.rooms, theirs.drawing.rooms)
    and ours.gap_count == theirs.gap_count
    and @planting_seed() == other.planting_seed()
}

pub proof fn those_have_the_same_gaps(a: Deal, b: Deal) {
  claim if a.plants_like(b) {
    if a.start() returns first {
      if b.start() returns second { first == second }
    }
  }
}
