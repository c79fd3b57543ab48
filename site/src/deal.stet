// A picture, and the seed that decides where its gaps are.
import ./game { Game }
import ./picture { Picture }
import ./planting { plant }

pub const seed_count = 1_000_000

pub type Seed = Int where 0 <= it < seed_count

pub data Deal { picture: Picture, seed: Seed }

// A drawn picture comes last, so that a link which is cut short can't pass for another seed's.
pub fn Deal.link(self) -> Text {
  match @picture {
    :classic(_) => "?picture={@picture.code()}&seed={@seed}"
    :drawn(_) => "?seed={@seed}#{@picture.code()}"
  }
}

// Reads the parts of a link such as "?picture=owl&seed=7".
pub fn Deal.parse(picture: Str, seed: Str) -> Deal? {
  Deal { picture: try Picture.parse(picture), seed: try Seed.of(try seed.to_int()) }
}

pub fn Deal.start(self) -> Game {
  // The page takes the rooms and the number of gaps from the picture, so the game has to agree.
  claim identical(result.rooms(), @picture.drawing().rooms)
    and result.gap_count() == @picture.gap_count()

  puzzle = plant(@picture.drawing().rooms, @picture.gap_count(), @planting_seed())
  Game(puzzle else panic("{@picture.title()} has no place for its gaps"))
}

// A copy can have the outline of its original, and a link can give it the same seed. It needs gaps
// of its own even so, or giving it up would show the original's.
fn Deal.planting_seed(self) -> Int {
  match @picture {
    :classic(_) => @seed
    :drawn(design) => (Int(design.checksum()) + 1) * seed_count + @seed
  }
}
