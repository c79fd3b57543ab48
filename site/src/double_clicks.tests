import test_tabs { BrowserTab, css, wait }
import ./player { click, draw_box, in_sky, in_stalk, notebook, open_toadstool, pour, shelf_size }

with test_tabs

const held = "1 stalk 126 → 126 held"

fn score(tab: BrowserTab) -> Text { tab.texts(css("dd"))[1] }

// The mouse stays where it is, whatever comes to be under it.
fn click_in_place(tab: BrowserTab) {
  tab.pointer_down()
  tab.pointer_up()
}

fn double_click(tab: BrowserTab, target: Str, pause: Duration) {
  tab.hover(target)
  click_in_place(tab)
  wait(pause)
  click_in_place(tab)
}

test "a double click on Delete it doesn't pour on the picture that comes next" {
  tab = open_toadstool()
  pour(tab, in_stalk)
  tab.click("Draw your own")
  draw_box(tab)
  tab.type("Title", "Box")
  tab.click("Play it")
  tab.click("Delete")
  double_click(tab, "Delete it", 120ms)
  expect shelf_size(tab) == 8 and notebook(tab) == [held] and score(tab) == "1"
}

test "a double click on an answer costs nothing, and a click a second later pours" {
  set_time_limit(120s)
  pause = each(60ms, 120ms, 250ms)
  tab = open_toadstool()
  pour(tab, in_stalk)
  tab.click("Give up")
  double_click(tab, "Keep looking", pause)
  tab.click("New gaps")
  double_click(tab, "Keep playing", pause)
  expect score(tab) == "1"
  wait(1s)
  click(tab, in_sky)
  expect notebook(tab) == ["2 sky 692 → 974 +282", held] and score(tab) == "2"
  tab.click("New gaps")
  double_click(tab, "Start over", pause)
  expect notebook(tab).is_empty() and score(tab) == "0"
}
