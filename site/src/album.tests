test "a saved attempt plays back to the same game" (
  picture: Picture,
  seed: Seed,
  moves: List<Move>,
) {
  set_time_limit(120s)
  var game = Deal { picture, seed }.start(), attempt = Attempt { seed }
  for move in moves {
    game.play(move)
    attempt.add(move)
  }

  expect json.decode<Attempt>(json.encode(attempt)).replay(picture) == game
}

test "the best score is the lowest of the wins" {
  var album = Album {}
  for won_with in [some(9), some(6), none, some(8)] {
    album.keep(:owl, Attempt { seed: 1 }, won_with)
  }

  expect album.best_scores.get(:owl) == 6 and album.best_scores.size == 1
}

test "the next picture skips those that are won, and there's none once they all are" {
  var album = Album {}
  album.keep(:toadstool, Attempt { seed: 1 }, 5)
  expect album.next_to_win(:rocket) == :sailboat
  for picture in Picture.all { album.keep(picture, Attempt { seed: 1 }, 5) }
  expect album.next_to_win(:owl) is none
}
