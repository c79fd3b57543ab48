// What's kept between visits.
import json { Json }
import ./deal { Deal, Seed }
import ./gallery { Picture }
import ./game { Game, Move }

// A game is saved as its moves, so whatever is loaded has been through the same rules.
pub data Attempt { seed: Seed, moves: List<Move> = [] }
pub Attempt is Json

// Each change of marks replaces them all, so of several in a row only the last is needed.
pub fn Attempt.add(edit self, move: Move) {
  if move is :mark(_) and @moves.last() is some(:mark(_)) { _ = @moves.pop() }
  @moves.push(move)
}

pub fn Attempt.replay(self, picture: Picture) -> Game {
  var game = Deal { picture, seed: @seed }.start()
  for move in @moves { game.play(move) }
  game
}

pub data Album {
  current: Picture = :toadstool,
  attempts: Map<Picture, Attempt> = Map(),
  best_scores: Map<Picture, Int> = Map(),
  does_sums: Bool = true,
}

pub Album is Json

// Keeps the latest attempt at a picture. `won_with` is its score, if it has been won.
pub fn Album.keep(edit self, picture: Picture, attempt: Attempt, won_with: Int?) {
  // A best score is never lost, and never gets worse.
  claim every other, best in old @best_scores {
    @best_scores.get(other) is some(now) and now <= best
  }

  claim if won_with is some(score) { @best_scores.get(picture) is some(best) and best <= score }
  claim if won_with is none { identical(@best_scores, old @best_scores) }

  @current = picture
  @attempts[picture] = attempt
  if won_with is some(score) {
    @best_scores[picture] = min(score, @best_scores.get(picture) else score)
  }
}

// The next picture that hasn't been won yet, going round to the start if need be.
pub fn Album.next_to_win(self, after: Picture) -> Picture? {
  later = Picture.all[Int(after) + 1..] + Picture.all[..Int(after)]
  later.first_where(picture => not @best_scores.has(picture))
}
