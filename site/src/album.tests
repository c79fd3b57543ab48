import ./deal { Seed }
import ./helpers { attempt_of, dealt }

test "a saved attempt plays back to the same game" (
  classic: Classic,
  seed: Seed,
  moves: List<Move>,
) {
  set_time_limit(120s)
  picture = Picture.classic(classic)
  var game = dealt(picture, seed).start(), attempt = attempt_of(seed)
  for move in moves {
    game.play(move)
    attempt.add(move)
  }

  expect json.decode<Attempt>(json.encode(attempt)).replay(picture) == game
}

test "the best score is the lowest of the wins" {
  var album = Album {}
  for won_with in [some(9), some(6), none, some(8)] { album.keep(:owl, attempt_of(1), won_with) }

  expect album.best_scores.get(:owl) == 6 and album.best_scores.size == 1
}

// The first release wrote this, with a move of each kind.
const first_save = concat([
  `{"current":"owl","attempts":[["toadstool",{"seed":5,"moves":[`,
  `{"mark":{"dams":[{"from":141,"to":143}],"patches":[181]}},{"pour":780},"color_in",`,
  `{"mark":{"dams":[],"patches":[182]}},"color_in"]}],`,
  `["owl",{"seed":7,"moves":[{"pour":339},"give_up"]}]],`,
  `"best_scores":[["toadstool",2]],"does_sums":false}`,
])

test "an old save still plays back to the same games" {
  album = json.decode<Album>(first_save)
  expect album.current == :owl and album.best_scores.get(:toadstool) == 2 and not album.does_sums

  toadstool = album.attempts[:toadstool].replay(:classic(:toadstool))
  expect toadstool.pours.map(pour => pour.area) == [281 + 1]
  expect toadstool.spills == [[181]] and toadstool.winning_score() == 2

  owl = album.attempts[:owl].replay(:classic(:owl))
  expect owl.pours.map(pour => pour.area) == [182 + 34 + 1] and owl.status == :given_up
}
