import test_tabs { css, role }
import ./helpers { at }
import ./player { board, cap_leak, notebook, open_toadstool, point_at, press_all, sizes }

with test_tabs

test "a whole game can be played with the keys" {
  tab = open_toadstool()
  tab.focus(board())
  press_all(tab, "up enter")
  expect notebook(tab) == [cap_leak]
  press_all(tab, "shift+up shift+up shift+up up right right 3 space")
  expect tab.texts(css("output")) == ["patch (23, 5)"]
  tab.press_in("Color it in", "enter")
  expect tab.is_visible("Watertight!")
}

test "a dam takes a press at each end, and can be cleared and brought back" {
  tab = open_toadstool()
  tab.focus(board())
  press_all(tab, "2 up enter right right enter right")
  expect sizes(tab).starts_with("692, 278,")
  tab.press("c")
  expect sizes(tab).starts_with("692, 281,")
  tab.press("ctrl+z")
  expect sizes(tab).starts_with("692, 278,")
}

test "Escape, or a change of tool, drops a dam that's being dragged" {
  tab = open_toadstool()
  for key in ["escape", "1"] {
    tab.press("2")
    point_at(tab, at(2, 2))
    tab.pointer_down()
    point_at(tab, at(6, 2))
    expect sizes(tab).starts_with("687,")
    tab.press(key)
    tab.pointer_up()
    expect sizes(tab).starts_with("692,") and notebook(tab).is_empty()
  }
}

test "the help opens and closes" {
  tab = open_toadstool()
  tab.press("?")
  expect tab.is_visible(role(:dialog, "How to play"))
  tab.click("Close")
  expect not tab.is_visible(role(:dialog, "How to play"))
}

test "the help explains drawing, and opens from the editor too" {
  tab = open_toadstool()
  tab.click("Draw your own")
  tab.press("?")
  expect tab.has_text(role(:dialog, "How to play"), "24 characters, 2 to 30 rooms")
}

test "the help explains renaming, and what still takes a copy" {
  tab = open_toadstool()
  tab.press("?")
  help = role(:dialog, "How to play")
  expect tab.has_text(help, "gives any drawn picture a new title of 1 to 24 characters")
  expect tab.has_text(help, "To alter its ink, colors, names or number of gaps, draw from a copy")
}

test "leaving the board drops a dam that the keys have begun" {
  tab = open_toadstool()
  tab.click("Dam")
  tab.focus(board())
  press_all(tab, "up enter right right")
  expect sizes(tab).starts_with("692, 278,")
  tab.press("tab")
  expect sizes(tab).starts_with("692, 281,")
}
