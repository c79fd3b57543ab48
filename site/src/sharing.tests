// Drawn pictures that come by a link.
import test_tabs { css, open_tab, role, wait }
import ./player { in_cap, notebook, open_toadstool, patch, pour, saves, share, shelf_size, title }
import ./samples { at, box, design_of }

with test_tabs

const unreadable = "That link can't be read. It may have been cut short."
const leak = "1 room 2 64 → 1565 +1501"

fn box_link(name: Str, seed: Int) -> Text { "/?seed={seed}#{design_of(name, 1, box())}" }

test "a link puts its picture on the shelf, where it plays like the eight" {
  tab = open_tab(box_link("Box", 7))
  expect title(tab) == "Box" and shelf_size(tab) == 9 and tab.address() == "/"
  expect tab.texts(css("dd")) == ["1", "0", "5"]
  pour(tab, at(15, 15))
  expect tab.texts(css(".workings li")) == ["1565 = 64 + 1500 (room 1) + 1 gap"]
  expect share(tab) == box_link("Box", 7)
  tab.reload()
  expect title(tab) == "Box" and notebook(tab) == [leak]

  patch(tab, at(20, 17))
  tab.click("Color it in")
  expect tab.is_visible("Watertight!")
  tab.click("New gaps")
  expect notebook(tab).is_empty() and share(tab) != box_link("Box", 7)
  tab.click("Owl")
  tab.reload()
  expect title(tab) == "Owl" and tab.is_visible(role(:img, "3 stars"))
  expect tab.attribute("Box", "data-tip") == "Box: 1 gap, best score 1"
}

test "a link to a picture that's there keeps its game, or asks before it replaces that" {
  tab = open_tab(box_link("Box", 7))
  pour(tab, at(15, 15))
  tab.visit(box_link("Box", 7))
  expect notebook(tab) == [leak] and tab.count(css("dialog")) == 0
  tab.visit(box_link("Box", 8))
  tab.click("Keep playing")
  expect notebook(tab) == [leak] and share(tab) == box_link("Box", 7)
  tab.visit(box_link("Box", 8))
  tab.click("Start over")
  expect notebook(tab).is_empty() and share(tab) == box_link("Box", 8) and shelf_size(tab) == 9
}

test "a link that can't be read says so, and changes nothing" {
  set_time_limit(120s)
  tab = open_toadstool()
  pour(tab, in_cap)
  tab.visit(box_link("Box", 7))
  pour(tab, at(15, 15))
  expect not tab.is_visible(unreadable)
  before = saves(tab)
  link = box_link("Other", 123456)
  for broken in [
    link[..link.size - 1],
    link[..link.size - 10],
    link[..link.size / 2],
    "/?seed=123",
    link.replace("123456", "1000000"),
    "/?picture=zebra&seed=7",
    "/?picture=owl&seed=x",
    "/?picture=owl",
  ] {
    tab.visit(broken)
    expect tab.is_visible(unreadable) and tab.address() == "/"
    expect saves(tab) == before and title(tab) == "Box" and shelf_size(tab) == 9
  }
}

test "two tabs on one drawn picture play the same game" {
  first = open_tab(box_link("Box", 7))
  second = open_tab("/")
  pour(first, at(15, 15))
  pour(second, at(1, 1))
  wait(1s)
  expect notebook(first) == ["2 room 1 1500 → 1565 +65", leak]
  expect notebook(second) == notebook(first)
}
