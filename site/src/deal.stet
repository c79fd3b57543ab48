// A picture, and the seed that decides where its gaps are.
import ./gallery { Classic }
import ./game { Game }
import ./planting { plant }

pub const seed_count = 1_000_000

pub type Seed = Int where 0 <= it < seed_count

pub data Deal { picture: Classic, seed: Seed }

pub fn Deal.query(self) -> Text { "?picture={@picture.name}&seed={@seed}" }

// Reads the parts of a link such as "?picture=owl&seed=7".
pub fn Deal.parse(picture: Str, seed: Str) -> Deal? {
  Deal { picture: try Classic.from_name(picture), seed: try Seed.of(try seed.to_int()) }
}

pub fn Deal.start(self) -> Game {
  // The page takes the rooms and the number of gaps from the picture, so the game has to agree.
  claim identical(result.rooms(), @picture.drawing().rooms)
    and result.gap_count() == @picture.gap_count

  puzzle = plant(@picture.drawing().rooms, @picture.gap_count, @seed)
  Game(puzzle else panic("{@picture.name} has no place for its gaps"))
}
