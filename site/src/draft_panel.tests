import test_tabs { css }
import ./player { choose_room, color_of, dot, drag, draw_box, ink, open_editor, rooms }
import ./samples { at }

with test_tabs

const red = "#ff0000"

test "a room's color and name show at once, and go to its parts" {
  tab = open_editor()
  draw_box(tab)
  expect rooms(tab) == ["room 1 1500", "room 2 64"]
  choose_room(tab, at(12, 12))
  tab.type("Color", red)
  tab.type("Name", "hall")
  tab.click("Line")
  drag(tab, at(14, 11), at(14, 20))
  tab.reload()
  expect rooms(tab) == ["room 1 1500", "room 2 16", "hall 40"]
  expect color_of(tab, at(12, 19)) == red and color_of(tab, at(19, 19)) == red
  tab.click(css(".rooms button", showing: "hall"))
  expect tab.value("Name") == "hall" and tab.value("Color") == red
}

test "a name stops at 16 characters, and typing one is a single step to undo" {
  tab = open_editor()
  choose_room(tab, at(1, 1))
  tab.type("Color", red)
  tab.type("Name", "🦉".repeat(16))
  tab.press_in("Name", "3")
  expect tab.value("Name") == "🦉".repeat(16)
  tab.type("Name", "a big hall, with stairs")
  expect tab.value("Name") == "a big hall, with" and rooms(tab) == ["a big hall, with 1600"]
  tab.click("Undo")
  expect rooms(tab) == ["room 1 1600"] and tab.value("Name") == "" and tab.value("Color") == red
}

test "the places are dotted on request, and a thick wall has none" {
  tab = open_editor()
  drag(tab, at(20, 1), at(20, 40))
  expect color_of(tab, at(20, 5)) == ink
  tab.click("Show the places for gaps")
  expect color_of(tab, at(20, 5)) == dot
  drag(tab, at(21, 1), at(21, 40))
  expect color_of(tab, at(20, 5)) == ink and rooms(tab) == ["room 1 760", "room 2 760"]
}

test "a chosen room can be inked over" {
  tab = open_editor()
  choose_room(tab, at(1, 1))
  expect tab.is_visible("Name")
  tab.click("Pencil")
  drag(tab, at(1, 1), at(1, 1))
  expect not tab.is_visible("Name") and rooms(tab) == ["room 1 1599"]
}
