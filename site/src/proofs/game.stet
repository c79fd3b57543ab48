part of game

// Two games that are still being played, and that differ only in where their gaps are.
spec fn look_alike(a: Game, b: Game) -> Bool {
  a.status == :playing
    and b.status == :playing
    and identical(a.puzzle.rooms, b.puzzle.rooms)
    and a.puzzle.gap_count() == b.puzzle.gap_count()
    and a.marks == b.marks
    and a.pours == b.pours
    and a.spills == b.spills
}

pub proof fn new_games_look_alike(a: Puzzle, b: Puzzle) {
  require identical(a.rooms, b.rooms) and a.gap_count() == b.gap_count()
  claim look_alike(Game(a), Game(b))
}

// Nothing that the page can ask a game tells it where the gaps are. A new method that reads a game
// needs a line here.
pub proof fn questions_keep_the_secret(a: Game, b: Game, spot: Pixel) {
  require look_alike(a, b)
  claim a.revealed() is none and a.winning_score() is none
  claim identical(a.rooms(), b.rooms()) and a.gap_count() == b.gap_count()
  claim identical(a.visible_walls(), b.visible_walls())
  claim a.same_pour(spot) == b.same_pour(spot)
  claim a.has_work_to_lose() == b.has_work_to_lose()
  claim a.score() == b.score() and a.spare_patches() == b.spare_patches()
}

fn played(game: Game, move: Move) -> Game {
  var next = copy game
  next.play(move)
  next
}

// A move that doesn't end either game can only tell them apart by the number that it reports.
pub proof fn moves_keep_the_secret(a: Game, b: Game, move: Move) {
  require look_alike(a, b)

  spec next_a = played(a, move)
  spec next_b = played(b, move)
  claim if move != :color_in { next_a.status == next_b.status }
  claim if next_a.status == :playing
      and next_b.status == :playing
      and next_a.pours.last()?.area == next_b.pours.last()?.area {
    look_alike(next_a, next_b)
  }
}
