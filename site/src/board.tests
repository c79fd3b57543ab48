import test_tabs { css }
import ./helpers { at }
import ./player {
  amber, caption, color_of, draw_dam, give_up, open_toadstool, point_at, pour, score,
}

with test_tabs

test "the caption says what's pointed at, and the shelf keeps a game's dams but ends Undo" {
  tab = open_toadstool()
  draw_dam(tab, at(2, 1), at(1, 2))
  for (pixel, words) in [
    (at(2, 1), "dam (2, 1)"),
    (at(23, 5), "outline (23, 5)"),
    (at(1, 1), "part of the sky, 1 (1, 1)"),
  ] {
    point_at(tab, pixel)
    expect tab.texts(css("output")) == [words]
  }

  pour(tab, at(1, 1))

  // The number is there twice, for the eye and for a screen reader.
  expect tab.texts(css(".area")) == ["1 1 pixel filled"]
  expect tab.is_enabled("Undo")
  tab.click("Toadstool")
  expect color_of(tab, at(2, 1)) == amber and score(tab) == "1" and tab.is_disabled("Undo")
}

test "after giving up, the caption says whether the board shows the colors or a pour" {
  tab = open_toadstool()
  pour(tab, at(3, 3))
  give_up(tab)
  expect tab.texts(css(".ending h2")) == ["Here's where it leaked"]
  expect caption(tab) == "This is how the picture colors itself in as it is."
  tab.click(css(".notebook button"))
  expect caption(tab)
    == "This is where pour 1 really went. Click the picture to see its colors again."
}
