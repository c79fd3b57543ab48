import test_tabs { css }
import ./helpers { at }
import ./player {
  amber, board, click, color_of, draw_dam, gap, green, has_speck, in_cap, in_sky, notebook,
  open_toadstool, paper, patch, point_at, pour, sizes, trial_paint,
}

with test_tabs

const whole_rooms = "692, 281, 32, 21, 20, 126, 230"

test "the sizes follow a dam while it's being drawn" {
  tab = open_toadstool()
  tab.click("Dam")
  point_at(tab, at(15, 25))
  tab.pointer_down()
  point_at(tab, at(26, 25))

  // The stalk is 10 wide, and has one row above the dam.
  expect sizes(tab) == "692, 281, 32, 21, 20, 10, 106, 230"
  expect color_of(tab, at(17, 25)) == amber
}

test "dams tell which stretch of a wall has the gap" {
  tab = open_toadstool()
  for x in [17, 21, 24] { draw_dam(tab, at(x, 1), at(x, 4)) }
  pour(tab, at(19, 2))
  pour(tab, at(22, 2))
  expect notebook(tab) == ["2 part of the sky 8 → 290 +282", "1 part of the sky 12 → 12 held"]
  expect tab.is_visible("That part of the sky holds 8, so 282 leaked out.")
  expect color_of(tab, at(23, 4)) == trial_paint and color_of(tab, in_sky) == paper
}

test "a dam that's dragged off the board ends at its edge" {
  tab = open_toadstool()
  tab.click("Dam")
  point_at(tab, at(21, 1))
  tab.pointer_down()
  tab.point_at(board(), -30.0, 2.0)
  tab.pointer_up()
  expect sizes(tab).starts_with("{692 - 21}, ")
}

test "a dam can be clicked away, cleared, or brought back by Undo" {
  tab = open_toadstool()
  expect tab.is_disabled("Undo") and tab.is_disabled("Clear dams")
  draw_dam(tab, at(2, 2), at(6, 2))
  click(tab, at(4, 2))
  expect sizes(tab) == whole_rooms
  tab.click("Undo")
  expect color_of(tab, at(6, 2)) == amber
  tab.click("Clear dams")
  expect color_of(tab, at(6, 2)) == paper
}

test "a patch on the gap holds paint, and Undo takes back the patch but not the pour" {
  tab = open_toadstool()
  patch(tab, gap)
  expect tab.texts(css("output")) == ["patch (23, 5)"] and has_speck(tab, gap, green)
  pour(tab, in_cap)
  tab.click("Undo")
  pour(tab, in_cap)
  expect notebook(tab) == ["2 cap 281 → 974 +693", "1 cap 281 → 281 held"]
}

test "choosing a pour in the notebook puts its dams back" {
  tab = open_toadstool()
  draw_dam(tab, at(2, 2), at(6, 2))
  pour(tab, in_sky)
  tab.click("Clear dams")
  tab.click(css(".notebook button"))
  expect color_of(tab, at(6, 2)) == amber
}

test "a dam that's drawn again from its other end is the same question, and is free" {
  tab = open_toadstool()
  draw_dam(tab, at(2, 2), at(6, 2))
  pour(tab, in_cap)
  tab.click("Clear dams")
  draw_dam(tab, at(6, 2), at(2, 2))
  pour(tab, in_cap)
  expect notebook(tab) == ["1 cap 281 → 969 +688"]
}

test "a patch in place of a dam is the same question, and asking it doesn't bring the dam back" {
  tab = open_toadstool()
  draw_dam(tab, gap, gap)
  pour(tab, in_cap)
  tab.click("Clear dams")
  patch(tab, gap)
  pour(tab, in_cap)
  expect notebook(tab) == ["1 cap 281 → 281 held"] and tab.is_disabled("Clear dams")
  expect color_of(tab, at(23, 6)) == trial_paint
}
