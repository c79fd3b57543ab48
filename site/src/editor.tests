import test_tabs { css, open_tab, wait }
import ./helpers { at }
import ./player {
  amber, board, color_of, drag, draw_box, draw_dam, in_cap, ink, notebook, open_editor,
  open_toadstool, point_at, pour, press_all, sizes,
}

with test_tabs

test "lines make rooms, the eraser joins them, and Undo takes back a stroke at a time" {
  tab = open_editor()
  expect sizes(tab) == "1600" and tab.is_disabled("Undo")
  draw_box(tab)
  expect sizes(tab) == "1500, 64" and color_of(tab, at(15, 11)) == ink
  expect color_of(tab, at(12, 12)) != color_of(tab, at(1, 1))
  tab.click("Eraser")
  drag(tab, at(15, 11), at(15, 11))
  expect sizes(tab) == "1565"
  tab.click("Undo")
  expect sizes(tab) == "1500, 64"
  tab.click("Undo")
  expect sizes(tab) == "1572"
}

test "a fast pencil stroke is unbroken, and the sizes follow it before it ends" {
  tab = open_editor()
  point_at(tab, at(1, 10))
  tab.pointer_down()
  point_at(tab, at(10, 10))
  expect sizes(tab) == "1590"
  box = tab.bounding_box(board())
  tab.point_at(board(), box.width * 9.5 / 40.0, -20.0)
  expect sizes(tab) == "81, 1500"
  tab.pointer_up()
  drag(tab, at(40, 1), at(1, 40))
  expect sizes(tab) == "81, 680, 780"
}

test "a line follows only its ends, and Escape drops it" {
  tab = open_editor()
  tab.click("Line")
  point_at(tab, at(1, 1))
  tab.pointer_down()
  point_at(tab, at(30, 30))
  point_at(tab, at(5, 1))
  expect sizes(tab) == "1595"
  tab.press("escape")
  tab.pointer_up()
  expect sizes(tab) == "1600" and tab.is_disabled("Undo")
}

test "the keys can draw, erase and undo" {
  tab = open_editor()
  tab.focus(board())
  press_all(tab, "up enter shift+right shift+down shift+left shift+up enter")
  expect sizes(tab) == "1564, 16" and tab.texts(css("output")) == ["ink (21, 21)"]
  press_all(tab, "2 right right enter shift+down enter")
  expect sizes(tab) == "1564, 4, 8"
  press_all(tab, "3 up space space")
  expect sizes(tab) == "1564, 13"
  tab.press("ctrl+z")
  expect sizes(tab) == "1564, 4, 8"
  press_all(tab, "1 right enter tab")
  tab.reload()
  expect sizes(tab) == "1564, 4, 7"
}

test "the draft survives a reload and a visit to the game, which the editor's keys leave alone" {
  tab = open_toadstool()
  pour(tab, in_cap)
  draw_dam(tab, at(2, 2), at(6, 2))
  tab.click("Draw your own")
  press_all(tab, "c ctrl+z")
  draw_box(tab)
  tab.reload()
  expect sizes(tab) == "1500, 64"
  tab.click("Back to the game")
  expect notebook(tab).size == 1 and color_of(tab, at(4, 2)) == amber
  tab.click("Draw your own")
  expect sizes(tab) == "1500, 64"
}

test "two tabs draw on the same draft, and neither undoes the other's strokes" {
  first = open_editor()
  second = open_tab("/")
  second.click("Draw your own")
  drag(first, at(1, 1), at(5, 1))
  drag(second, at(1, 3), at(3, 3))
  wait(1s)
  expect sizes(first) == "1592" and sizes(second) == "1592" and first.is_disabled("Undo")
}

test "drawing goes on when nothing can be saved" {
  tab = open_toadstool()
  tab.set_storage_full(true)
  tab.click("Draw your own")
  draw_box(tab)
  expect sizes(tab) == "1500, 64"
}

test "leaving the board drops a line that the keys have begun, and keeps a pencil's stroke" {
  (nib, left) = each(("Line", "1600"), ("Pencil", "1597"))
  tab = open_editor()
  tab.click(nib)
  tab.focus(board())
  press_all(tab, "up enter right right")
  expect sizes(tab) == "1597" and tab.is_visible("Move with the arrows, and press Enter to finish.")
  tab.press("tab")
  expect sizes(tab) == left
}
