import test_tabs { BrowserTab, css }
import ./helpers { at }
import ./player {
  box_leak, choose_room, color_of, dot, drag, draw_box, ink, notebook, open_editor, pour, rooms,
  scoreboard, shelf_size, sizes, title,
}

with test_tabs

const red = "#ff0000"

test "a room's color and name show at once, and go to its parts" {
  tab = open_editor()
  draw_box(tab)
  expect rooms(tab) == ["room 1 1500", "room 2 64"]
  choose_room(tab, at(12, 12))
  tab.type("Color", red)
  tab.type("Name", "hall")
  tab.click("Line")
  drag(tab, at(14, 11), at(14, 20))
  tab.reload()
  expect rooms(tab) == ["room 1 1500", "room 2 16", "hall 40"]
  expect color_of(tab, at(12, 19)) == red and color_of(tab, at(19, 19)) == red
  tab.click(css(".rooms button", showing: "hall"))
  expect tab.value("Name") == "hall" and tab.value("Color") == red
}

test "a name stops at 16 characters, and typing one is a single step to undo" {
  tab = open_editor()
  choose_room(tab, at(1, 1))
  tab.type("Color", red)
  tab.type("Name", "🦉".repeat(16))
  tab.press_in("Name", "3")
  expect tab.value("Name") == "🦉".repeat(16)
  tab.type("Name", "a big hall, with stairs")
  expect tab.value("Name") == "a big hall, with" and rooms(tab) == ["a big hall, with 1600"]
  tab.click("Undo")
  expect rooms(tab) == ["room 1 1600"] and tab.value("Name") == "" and tab.value("Color") == red
}

test "the places are dotted on request, and a thick wall has none" {
  tab = open_editor()
  drag(tab, at(20, 1), at(20, 40))
  expect color_of(tab, at(20, 5)) == ink
  tab.click("Show the places for gaps")
  expect color_of(tab, at(20, 5)) == dot
  drag(tab, at(21, 1), at(21, 40))
  expect color_of(tab, at(20, 5)) == ink and rooms(tab) == ["room 1 760", "room 2 760"]
}

test "a chosen room can be inked over" {
  tab = open_editor()
  choose_room(tab, at(1, 1))
  expect tab.is_visible("Name")
  tab.click("Pencil")
  drag(tab, at(1, 1), at(1, 1))
  expect not tab.is_visible("Name") and rooms(tab) == ["room 1 1599"]
}

fn faults(tab: BrowserTab) -> Text {
  tab.texts(css(".faults")).join("").strip_prefix("This can't be played yet. ") else ""
}

test "Play it says what's wrong until a box has a title, two rooms and one gap" {
  tab = open_editor()
  draw_box(tab)
  tab.click("Eraser")
  drag(tab, at(15, 11), at(15, 11))
  expect faults(tab) == ""
  tab.click("Play it")
  expect faults(tab) == "It needs a title. It has 1 room, and needs 2 to 30."
  tab.type("Title", "Box")
  tab.click("2 gaps")
  tab.click("Undo")
  tab.click("Play it")
  expect faults(tab) == "At most 1 gap fits." and sizes(tab) == "1500, 64" and shelf_size(tab) == 8
  tab.click("1 gap")
  expect faults(tab) == ""
  tab.click("Play it")
  expect title(tab) == "Box" and scoreboard(tab) == ["1", "0", "5"] and shelf_size(tab) == 9
  pour(tab, at(15, 15))
  expect notebook(tab) == [box_leak]

  // The same picture again is the one on the shelf.
  tab.click("Draw your own")
  tab.click("Play it")
  expect notebook(tab).size == 1 and shelf_size(tab) == 9
}

test "a title stops at 24 characters" {
  tab = open_editor()
  tab.type("Title", "猫".repeat(25))
  tab.reload()
  expect tab.value("Title") == "猫".repeat(24)
}

test "spaces before a title count toward its limit, and are then dropped" {
  tab = open_editor()
  draw_box(tab)
  tab.type("Title", "    abcdefghijklmnopqrstuvwxyz")
  expect tab.value("Title") == "    abcdefghijklmnopqrst"
  tab.click("Play it")
  expect title(tab) == "abcdefghijklmnopqrst"
  tab.click("Rename")
  expect tab.value("Title") == "abcdefghijklmnopqrst"
}
