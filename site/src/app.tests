import test_tabs { css, wait }
import ./helpers { at }
import ./player {
  board, click, color_of, dot, drag, gap, has_speck, in_cap, in_sky, in_stalk, ink, label_gray,
  notebook, open_toadstool, paper, point_at, scoreboard, trial_paint,
}

with test_tabs

test "the board shows the outline and the size of each room" {
  tab = open_toadstool()
  expect color_of(tab, at(17, 5)) == dot and color_of(tab, gap) == dot
  expect color_of(tab, at(18, 27)) == ink
  expect color_of(tab, at(16, 5)) == paper
  expect tab.name_of(board()) == "Toadstool, with areas of 692, 281, 32, 21, 20, 126, 230"
  expect has_speck(tab, at(12, 16), label_gray) and not has_speck(tab, in_sky, label_gray)
  expect scoreboard(tab) == ["1", "0", "7"]
}

test "a pour in a sound room fills just that room" {
  tab = open_toadstool()
  click(tab, in_stalk)
  expect tab.texts(css(".area strong")) == ["126"]
  expect tab.is_visible("The stalk holds exactly that, so nothing leaked.")
}

test "a leak shows in the number, and not on the board" {
  tab = open_toadstool()
  tab.click("Do the sums for me")
  click(tab, in_cap)
  expect tab.texts(css(".area strong")) == ["{281 + 1 + 692}"]
  expect tab.is_visible("The cap holds 281, so 693 leaked out.")
  expect color_of(tab, at(23, 6)) == trial_paint
  expect color_of(tab, gap) == ink and color_of(tab, at(23, 4)) == paper
}

test "the notebook lists the pours, newest first, and shows one again for free" {
  tab = open_toadstool()
  click(tab, in_stalk)
  click(tab, in_sky)
  expect notebook(tab) == ["2 sky 692 → 974 +282", "1 stalk 126 → 126 held"]
  tab.click(css(".notebook button", showing: "stalk"))
  wait(1s)
  expect tab.texts(css(".area strong")) == ["126"]
  expect color_of(tab, at(17, 25)) == trial_paint
  expect scoreboard(tab) == ["1", "2", "7"]
}

test "a double click, a right click and a click on the outline cost nothing more" {
  tab = open_toadstool()
  point_at(tab, in_stalk)
  tab.double_click(board())
  point_at(tab, in_sky)
  tab.right_click(board())
  click(tab, gap)
  expect notebook(tab).size == 1
}

test "paint lands where the pointer is let go, and nowhere if that's off the board" {
  tab = open_toadstool()
  drag(tab, in_sky, in_stalk)
  point_at(tab, in_cap)
  tab.pointer_down()
  tab.point_at(board(), -30.0, 100.0)
  tab.pointer_up()
  expect notebook(tab) == ["1 stalk 126 → 126 held"]
}

test "random clicks, keys and reloads never break the page" {
  set_time_limit(180s)
  tab = open_toadstool()
  tab.run_random_steps(60)
  expect tab.is_visible("One Missing Pixel")
}
