import ./deal { Shuffle }
import ./helpers { attempt_of }
import ./samples { box_called }

test "the next picture skips those that are won, and there's none once they all are" {
  var album = Album()
  album.keep(:toadstool, attempt_of(1), 5)
  expect next_to_win(line_up(album, Portfolio()), :classic(:rocket)) == Picture.classic(:sailboat)
  for picture in Classic.all { album.keep(picture, attempt_of(1), 5) }
  expect next_to_win(line_up(album, Portfolio()), :classic(:owl)) is none
}

test "drawn pictures come after the eight" {
  design = box_called("Box")
  var portfolio = Portfolio()
  expect portfolio.add(design, Shuffle { seed: 0 })
  lineup = line_up(Album(), portfolio)
  expect next_to_win(lineup, :classic(:rocket)) == Picture.drawn(design)
  expect next_to_win(lineup, :drawn(design)) == Picture.classic(:toadstool)
}
