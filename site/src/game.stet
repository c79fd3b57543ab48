// One attempt at a puzzle.
import json { Json }
import ./flood { fill, is_joined, true_area }
import ./grid { Mask, Pixel }
import ./marks { Marks }
import ./puzzle { Puzzle, separates }
import ./regions { Regions }

part proofs/game

// All that the player learns from a pour is its `area`.
pub data Pour { spot: Pixel, marks: Marks, area: Size }

pub type Status = playing | won | given_up

pub type Move = mark(Marks) | pour(Pixel) | color_in | give_up
pub Move is Json

// `spills` has the patches of each attempt to color the picture in that still leaked.
pub type Game {
  puzzle: Puzzle,
  pub readonly marks: Marks = Marks {},
  pub readonly pours: List<Pour> = [],
  pub readonly spills: List<List<Pixel>> = [],
  pub readonly status: Status = :playing,
}
  // Every area that has been reported is exact.
  claim every pour in @pours { is_exact(@puzzle, pour) }
  // Nobody is charged for a pour on a wall, or twice for the same question.
  claim every pour in @pours { is_open(@puzzle, pour.marks, pour.spot) }
  claim every later, pour in @pours {
    every earlier in 0..later { not answers(@puzzle, @pours[earlier], pour.marks, pour.spot) }
  }
  // Nobody is charged for patches that would have won, or twice for the same ones.
  claim every patches in @spills { not is_sealed(@puzzle, Marks { patches }) }
  claim every later, patches in @spills {
    every earlier in 0..later { @spills[earlier] != patches }
  }
  // No game is won while paint can get from one room to another.
  claim if @status == :won { is_sealed(@puzzle, @marks) }

spec fn is_exact(puzzle: Puzzle, pour: Pour) -> Bool {
  pour.area == true_area(puzzle.real_walls(pour.marks.mask()), pour.spot)
}

spec fn is_sealed(puzzle: Puzzle, marks: Marks) -> Bool {
  separates(puzzle.rooms.walls, puzzle.real_walls(marks.patch_mask()))
}

spec fn is_open(puzzle: Puzzle, marks: Marks, spot: Pixel) -> Bool {
  not marks.laid_over(puzzle.rooms.walls)[spot]
}

// The pour had the same pixels covered, however they were drawn, and was in this spot's basin.
spec fn answers(puzzle: Puzzle, pour: Pour, marks: Marks, spot: Pixel) -> Bool {
  pour.marks.mask() == marks.mask()
    and is_joined(marks.laid_over(puzzle.rooms.walls), spot, pour.spot)
}

// The spot is open, and no pour so far has its answer.
spec fn Game.is_new_question(self, spot: Pixel) -> Bool {
  is_open(@puzzle, @marks, spot)
    and every pour in @pours { not answers(@puzzle, pour, @marks, spot) }
}

pub fn Game.new(puzzle: Puzzle) -> Game {
  claim identical(result.puzzle, puzzle) and result.status == :playing
  claim result.marks == Marks {} and result.pours.is_empty() and result.spills.is_empty()

  Game { puzzle }
}

pub fn Game.rooms(self) -> Regions { @puzzle.rooms }

pub fn Game.gap_count(self) -> Size { @puzzle.gap_count() }

// The hidden drawing, which stays hidden until the game is over.
pub fn Game.revealed(self) -> Puzzle? {
  claim (result is none) == (@status == :playing)
  claim if result is some(puzzle) { identical(puzzle, @puzzle) }

  if @status == :playing { none } else { @puzzle }
}

// What stops paint, as far as the player can see.
pub fn Game.visible_walls(self) -> Mask { @marks.laid_over(@puzzle.rooms.walls) }

// An earlier pour with the same pixels covered and the same basin, which has the answer already.
pub fn Game.same_pour(self, spot: Pixel) -> Size? {
  claim if result is some(index) {
    index < @pours.size and answers(@puzzle, @pours[index], @marks, spot)
  } else {
    every pour in @pours { not answers(@puzzle, pour, @marks, spot) }
  }

  basin = fill(@visible_walls(), spot)
  covered = @marks.mask()
  @pours.find_where(pour => basin.has(pour.spot) and pour.marks.mask() == covered)
}

// This is the only way to change a game.
pub fn Game.play(edit self, move: Move) {
  // Nothing that the player does alters the hidden drawing.
  claim identical(@puzzle, old @puzzle)

  // Any patches that separate the rooms win, and nothing else does.
  claim if old @status == :playing {
    (@status == :won) == (move == :color_in and is_sealed(@puzzle, old @marks))
  }

  // A pour in the open always has its answer afterward.
  claim if old @status == :playing and move is :pour(spot) and is_open(@puzzle, old @marks, spot) {
    any pour in @pours { answers(@puzzle, pour, old @marks, spot) }
  }

  // Marks can go anywhere, no answer is ever lost, and a game that's over stays as it ended.
  claim if old @status == :playing and move is :mark(marks) { @marks == marks }
  claim @pours.size >= old @pours.size and @pours[..old @pours.size] == old @pours
  claim if old @status != :playing { identical(self, old self) }

  // Only giving up gives the game up, and only marking changes the marks.
  claim if old @status == :playing { (@status == :given_up) == (move == :give_up) }
  claim if move is not :mark(_) { identical(@marks, old @marks) }

  // A new question adds one pour, with its spot and the marks as they stand. Nothing else adds any.
  claim if old @status == :playing and move is :pour(spot) and (old self).is_new_question(spot) {
    @pours.size == old @pours.size + 1
      and @pours[old @pours.size].spot == spot
      and @pours[old @pours.size].marks == @marks
  } else {
    identical(@pours, old @pours)
  }

  // A failed coloring adds one spill, unless those patches have failed before. Nothing else does.
  claim if move == :color_in and @status == :playing and not (old @spills).has(@marks.patches) {
    @spills == old @spills + [@marks.patches]
  } else {
    identical(@spills, old @spills)
  }

  if @status != :playing { return }
  match move {
    :mark(marks) => @marks = marks
    :pour(spot) => if @is_new_pour(spot) {
      proof flood.joins_itself(@visible_walls(), spot)
      @pours.push(Pour { spot, marks: @marks, area: @puzzle.measure(@marks.mask(), spot) })
    }
    :color_in => if @puzzle.is_sealed_by(@marks.patch_mask()) {
      @status = :won
    } else if not @spills.has(@marks.patches) {
      @spills.push(@marks.patches)
    }
    :give_up => @status = :given_up
  }
}

// The outline refuses paint even where it has a gap, or a refusal would give the gap away.
fn Game.is_new_pour(self, spot: Pixel) -> Bool {
  not @visible_walls()[spot] and @same_pour(spot) is none
}

pub fn Game.has_work_to_lose(self) -> Bool {
  claim result == (@status == :playing and self != Game(@puzzle))

  @status == :playing and (@marks != Marks {} or not @pours.is_empty() or not @spills.is_empty())
}

pub fn Game.spare_patches(self) -> Size { max(@marks.patches.size - @gap_count(), 0) }

// As in golf, a lower score is better.
pub fn Game.score(self) -> Int {
  claim result == @pours.size + @spills.size + max(@marks.patches.size - @puzzle.gap_count(), 0)

  @pours.size + @spills.size + @spare_patches()
}

// The score to put on record, which only a win has.
pub fn Game.winning_score(self) -> Int? {
  claim (result is not none) == (@status == :won)
  claim if result is some(score) { score == @score() and is_sealed(@puzzle, @marks) }

  if @status == :won { @score() } else { none }
}
