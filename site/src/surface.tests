import random
import test_tabs { BrowserTab, css }
import ./helpers { at }
import ./player {
  board, in_cap, in_sky, in_stalk, notebook, open_phone, open_toadstool, press_all, saves, score,
  sizes, slide, touch,
}

with test_tabs

fn pinch(tab: BrowserTab, first_to_lift: Int) {
  touch(tab, at(18, 3))
  touch(tab, at(23, 3), finger: 2)
  slide(tab, at(9, 3))
  slide(tab, at(32, 3), finger: 2)
  tab.finger_up(finger: first_to_lift)
  tab.finger_up(finger: 3 - first_to_lift)
}

test "a pinch doesn't pour, dam or patch, and one finger then slides to its pixel" {
  set_time_limit(120s)
  first_to_lift = each(1, 2)
  tab = open_phone(390, 664)
  before = saves(tab)
  for tool in ["Dam", "Patch", "Pour"] {
    tab.tap(tool)
    pinch(tab, first_to_lift)
    expect score(tab) == "0" and notebook(tab).is_empty() and tab.is_disabled("Undo")
    expect saves(tab) == before
  }

  touch(tab, at(3, 3))
  slide(tab, at(21, 25))
  tab.finger_up()
  expect notebook(tab) == ["1 stalk 126 → 126 held"] and score(tab) == "1"
}

test "a pinch doesn't draw" {
  tab = open_phone(390, 664)
  tab.tap("Draw your own")
  pinch(tab, each(1, 2))
  expect sizes(tab) == "1600"
}

// Up to three fingers come, slide and go, and the screen is never free of them until the end. There
// are two before any lifts. One in four lands off the board.
fn fumble(tab: BrowserTab, seed: Int) {
  var rng = random.new(seed), down = List<Int>(), landings = 0

  // Fingers off the board can zoom the page, and its box would then be measured zoomed.
  width = tab.bounding_box(board()).width
  while landings < 2 or not down.is_empty() {
    finger = 1 + rng.below(3)
    (x, y) = (rng.float() * width, rng.float() * width)
    if not down.has(finger) {
      if landings == 5 { continue }
      if rng.chance(0.25) {
        tab.finger_down(css("h1"), 30.0 * F64(finger), 10.0, finger: finger)
      } else {
        tab.finger_down(board(), x, y, finger: finger)
      }

      down.push(finger)
      landings += 1
    } else if rng.chance(0.4) {
      tab.finger_move(board(), x, y, finger: finger)
    } else if landings >= 2 {
      tab.finger_up(finger: finger)
      down.retain(it => it != finger)
    }
  }
}

test "no touch with more than one finger changes anything, and the next with one finger does" {
  set_time_limit(10m)
  (in_editor, tool) = each(
    (false, "Pour"),
    (false, "Dam"),
    (false, "Patch"),
    (true, "Pencil"),
    (true, "Line"),
    (true, "Eraser"),
  )
  tab = open_phone(390, 664)
  if in_editor { tab.tap("Draw from a copy") }
  tab.tap(tool)
  before = (saves(tab), sizes(tab))
  for round in 0..6 {
    fumble(tab, 100 * Int(tool[2]) + round)
    expect (saves(tab), sizes(tab)) == before
  }

  tab.hover(css("h1"))
  touch(tab, at(3, 3))
  slide(tab, at(21, 25))
  tab.finger_up()
  expect saves(tab) != before.0
}

test "a pinch adds nothing to a stroke that the keys have begun" {
  tab = open_phone(390, 664)
  tab.tap("Draw your own")
  tab.focus(board())
  press_all(tab, "up enter right")
  pinch(tab, 1)
  expect sizes(tab) == "1598"
}

test "an interrupted touch pours nothing, and nor does one with a second finger" {
  tab = open_toadstool()
  touch(tab, in_cap)
  tab.cancel_touch()
  touch(tab, in_stalk)
  touch(tab, in_sky, finger: 2)
  tab.finger_up(finger: 2)
  tab.finger_up()
  expect notebook(tab).is_empty()
  touch(tab, in_stalk)
  tab.finger_up()
  expect notebook(tab) == ["1 stalk 126 → 126 held"]
}
