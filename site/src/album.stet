// What's kept between visits.
import format { Flat }
import json { Json }
import ./deal { Deal, Shuffle }
import ./gallery { Classic }
import ./game { Game, Move }
import ./picture { Picture }

// A game is saved as its moves, so whatever is loaded has been through the same rules.
pub data Attempt { shuffle: Flat<Shuffle>, moves: List<Move> = [] }
pub Attempt is Json

// `Flat` saves the shuffle's fields beside the moves, which is where they've always been.
pub fn Attempt.new(shuffle: Shuffle, moves: [Move] = []) -> Attempt {
  Attempt { shuffle: Flat(shuffle), moves }
}

// Each change of marks replaces them all, so of several in a row only the last is needed.
pub fn Attempt.add(edit self, move: Move) {
  if move is :mark(_) and @moves.last() is some(:mark(_)) { _ = @moves.pop() }
  @moves.push(move)
}

pub fn Attempt.replay(self, picture: Picture) -> Game {
  var game = Deal { picture, shuffle: @shuffle.value }.start()
  for move in @moves { game.play(move) }
  game
}

// Other files can't write the attempts or the scores, so those only change by `keep`.
pub type Album {
  pub readonly current: Classic = :toadstool,
  pub readonly attempts: Map<Classic, Attempt> = Map(),
  pub readonly best_scores: Map<Classic, Int> = Map(),
  pub does_sums: Bool = true,
}

pub Album is Json

pub fn Album.new() -> Album {
  claim result.attempts.is_empty() and result.best_scores.is_empty()

  Album {}
}

// Keeps the latest attempt at a picture. `won_with` is its score, if it has been won.
pub fn Album.keep(edit self, picture: Classic, attempt: Attempt, won_with: Int?) {
  // A best score is never lost, and never gets worse.
  claim every other, best in old @best_scores {
    @best_scores.get(other) is some(now) and now <= best
  }

  claim if won_with is some(score) { @best_scores.get(picture) is some(best) and best <= score }
  claim if won_with is none { identical(@best_scores, old @best_scores) }

  // Every best score was earned: it's the one that its picture had, or the one just won there.
  claim every other, best in @best_scores {
    (old @best_scores).get(other) == best or (other == picture and won_with == best)
  }

  // This game is the one to come back to, and no other picture's is touched.
  claim @current == picture and @attempts.get(picture) == attempt
  claim every other: Classic {
    if other != picture { @attempts.get(other) == (old @attempts).get(other) }
  }

  claim @does_sums == old @does_sums

  @current = picture
  @attempts[picture] = attempt
  if won_with is some(score) {
    @best_scores[picture] = best_after(@best_scores.get(picture), score)
  }
}

// A picture's best score after a win. It `had` none if this is the first.
pub fn best_after(had: Int?, score: Int) -> Int { min(score, had else score) }
