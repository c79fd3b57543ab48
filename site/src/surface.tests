import test_tabs { BrowserTab }
import ./player { notebook, open_phone, saves, score, sizes, slide, touch }
import ./samples { at }

with test_tabs

fn pinch(tab: BrowserTab, first_to_lift: Int) {
  touch(tab, at(18, 3))
  touch(tab, at(23, 3), finger: 2)
  slide(tab, at(9, 3))
  slide(tab, at(32, 3), finger: 2)
  tab.finger_up(finger: first_to_lift)
  tab.finger_up(finger: 3 - first_to_lift)
}

test "a pinch doesn't pour, dam or patch, and one finger then slides to its pixel" {
  set_time_limit(120s)
  first_to_lift = each(1, 2)
  tab = open_phone(390, 664)
  before = saves(tab)
  for tool in ["Dam", "Patch", "Pour"] {
    tab.tap(tool)
    pinch(tab, first_to_lift)
    expect score(tab) == "0" and notebook(tab).is_empty() and tab.is_disabled("Undo")
    expect saves(tab) == before
  }

  touch(tab, at(3, 3))
  slide(tab, at(21, 25))
  tab.finger_up()
  expect notebook(tab) == ["1 stalk 126 → 126 held"] and score(tab) == "1"
}

test "a pinch doesn't draw" {
  tab = open_phone(390, 664)
  tab.tap("Draw your own")
  pinch(tab, each(1, 2))
  expect sizes(tab) == "1600"
}
