// One attempt at a puzzle.
import json { Json }
import ./flood { fill, true_area }
import ./grid { Mask, Pixel }
import ./marks { Marks }
import ./puzzle { Puzzle, separates }
import ./regions { Regions }

// All that the player learns from a pour is its `area`.
pub data Pour { spot: Pixel, marks: Marks, area: Size }

pub type Status = playing | won | given_up

pub type Move = mark(Marks) | pour(Pixel) | color_in | give_up
pub Move is Json

// `spills` has the patches of each attempt to color the picture in that still leaked.
pub type Game {
  puzzle: Puzzle,
  pub readonly marks: Marks = Marks {},
  pub readonly pours: List<Pour> = [],
  pub readonly spills: List<List<Pixel>> = [],
  pub readonly status: Status = :playing,
}
  // Every area that has been reported is exact.
  claim every pour in @pours { is_exact(@puzzle, pour) }
  // No game is won while paint can get from one room to another.
  claim if @status == :won { is_sealed(@puzzle, @marks) }

spec fn is_exact(puzzle: Puzzle, pour: Pour) -> Bool {
  pour.area == true_area(puzzle.real_walls(pour.marks.mask()), pour.spot)
}

spec fn is_sealed(puzzle: Puzzle, marks: Marks) -> Bool {
  separates(puzzle.rooms.walls, puzzle.real_walls(marks.patch_mask()))
}

pub fn Game.new(puzzle: Puzzle) -> Game { Game { puzzle } }

pub fn Game.rooms(self) -> Regions { @puzzle.rooms }

pub fn Game.gap_count(self) -> Size { @puzzle.gap_count() }

// The hidden drawing, which stays hidden until the game is over.
pub fn Game.revealed(self) -> Puzzle? {
  claim (result is none) == (@status == :playing)

  if @status == :playing { none } else { @puzzle }
}

// What stops paint, as far as the player can see.
pub fn Game.visible_walls(self) -> Mask { @marks.laid_over(@puzzle.rooms.walls) }

// An earlier pour that had the same marks and the same basin, and so has the answer already.
pub fn Game.same_pour(self, spot: Pixel) -> Size? {
  basin = fill(@visible_walls(), spot)
  @pours.find_where(pour => pour.marks == @marks and basin.has(pour.spot))
}

// This is the only way to change a game.
pub fn Game.play(edit self, move: Move) {
  // Nothing that the player does alters the hidden drawing.
  claim identical(@puzzle, old @puzzle)

  // Any patches that separate the rooms win, and nothing else does.
  claim if old @status == :playing {
    (@status == :won) == (move == :color_in and is_sealed(@puzzle, old @marks))
  }

  // A pour in the open is answered, unless it has been already.
  claim if old @status == :playing and move is :pour(spot) and (old self).is_new_pour(spot) {
    @pours.last() is some(pour)
      and pour.spot == spot
      and pour.marks == old @marks
      and @pours == old @pours + [pour]
  }

  claim if old @status != :playing { identical(self, old self) }

  if @status != :playing { return }
  match move {
    :mark(marks) => @marks = marks
    :pour(spot) => if @is_new_pour(spot) {
      @pours.push(Pour { spot, marks: @marks, area: @puzzle.measure(@marks.mask(), spot) })
    }
    :color_in => if @puzzle.is_sealed_by(@marks.patch_mask()) {
      @status = :won
    } else if not @spills.has(@marks.patches) {
      @spills.push(@marks.patches)
    }
    :give_up => @status = :given_up
  }
}

// The outline refuses paint even where it has a gap, or a refusal would give the gap away.
fn Game.is_new_pour(self, spot: Pixel) -> Bool {
  not @visible_walls()[spot] and @same_pour(spot) is none
}

pub fn Game.spare_patches(self) -> Size { max(@marks.patches.size - @gap_count(), 0) }

// As in golf, a lower score is better.
pub fn Game.score(self) -> Int { @pours.size + @spills.size + @spare_patches() }
