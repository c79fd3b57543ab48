import test_tabs { BrowserTab, css, wait }
import ./helpers { at }
import ./player {
  board, click, drag, draw_box, in_sky, in_stalk, notebook, open_link, open_phone, open_toadstool,
  pour, saves, score, shelf_size,
}
import ./samples { box, box_link }

with test_tabs

const held = "1 stalk 126 → 126 held"

// The mouse stays where it is, whatever comes to be under it.
fn click_in_place(tab: BrowserTab) {
  tab.pointer_down()
  tab.pointer_up()
}

fn double_click(tab: BrowserTab, target: Str, pause: Duration) {
  tab.hover(target)
  click_in_place(tab)
  wait(pause)
  click_in_place(tab)
}

test "a double click on Delete it doesn't pour on the picture that comes next" {
  tab = open_toadstool()
  pour(tab, in_stalk)
  tab.click("Draw your own")
  draw_box(tab)
  tab.type("Title", "Box")
  tab.click("Play it")
  tab.click("Delete")
  double_click(tab, "Delete it", 120ms)
  expect shelf_size(tab) == 8 and notebook(tab) == [held] and score(tab) == "1"
}

test "a double click on an answer costs nothing, and a click a second later pours" {
  set_time_limit(120s)
  pause = each(60ms, 120ms, 250ms)
  tab = open_toadstool()
  pour(tab, in_stalk)
  tab.click("Give up")
  double_click(tab, "Keep looking", pause)
  tab.click("New gaps")
  double_click(tab, "Keep playing", pause)
  expect score(tab) == "1"
  wait(1s)
  click(tab, in_sky)
  expect notebook(tab) == ["2 sky 692 → 974 +282", held] and score(tab) == "2"
  tab.click("New gaps")
  double_click(tab, "Start over", pause)
  expect notebook(tab).is_empty() and score(tab) == "0"
}

type Device = mouse | finger

// A game and a draft that both have something to lose. The tools are Patch and the pencil, which
// leave a mark wherever they land.
fn open_work_in_progress(device: Device) -> BrowserTab {
  tab = if device == :finger { open_phone(390, 664, box_link()) } else { open_link(box_link()) }
  tab.click("Draw your own")
  drag(tab, at(1, 1), at(2, 1))
  tab.click("Back to the game")
  tab.click("Patch")
  drag(tab, at(1, 1), at(1, 1))
  tab
}

fn click_at(tab: BrowserTab, device: Device, x: F64, y: F64) {
  front = css(if tab.count(css("dialog")) > 0 { "dialog" } else { "html" })
  frame = tab.bounding_box(front)
  if device == :mouse {
    tab.point_at(front, x - frame.x, y - frame.y)
    click_in_place(tab)
  } else {
    tab.finger_down(front, x - frame.x, y - frame.y)
    tab.finger_up()
  }
}

// The caption is left out, since it follows the pointer.
fn state(tab: BrowserTab) -> (List<Text?>, List<Text>, Text) {
  words = tab.texts(css("header, aside, dialog, [role=menu], .toast, [aria-pressed=true]"))
  (saves(tab), words, tab.name_of(board()))
}

// Clicks a point of the window three times, with an unsteady hand.
fn expect_only_the_first_click_to_count(tab: BrowserTab, device: Device, x: F64, y: F64) {
  before = state(tab)
  click_at(tab, device, x, y)
  wait(300ms)
  after_one = state(tab)
  expect after_one != before
  for drift in [3.0, -3.0] {
    click_at(tab, device, x + drift, y + drift)
    wait(300ms)
    expect state(tab) == after_one
  }
}

test "a double click on any button of a dialog or a menu does just what one click does" {
  set_time_limit(10m)
  device = each(Device.mouse, Device.finger)
  (way, button) = each(
    ("Give up", "Keep looking"),
    ("Give up", "Show me"),
    ("New gaps", "Keep playing"),
    ("New gaps", "Start over"),
    ("Delete", "Keep it"),
    ("Delete", "Delete it"),
    ("Rename", "Cancel"),
    ("Rename", "Rename it"),
    ("How to play", "Close"),
    ("Draw from a copy", "Keep it"),
    ("Draw from a copy", "Replace it"),
    ("Draw your own, Discard", "Keep it"),
    ("Draw your own, Discard", "Discard it"),
    ("Draw your own", "Start from…"),
    ("Draw your own, Start from…", "A blank board"),
    ("Draw your own, Start from…", "A copy of Box"),
    ("Draw your own, Start from…, A copy of Owl", "Replace it"),
  )
  tab = open_work_in_progress(device)
  for step in way.split_text(", ") { tab.click(step) }
  wait(1s)
  tab.hover(button)
  frame = tab.bounding_box(button)
  (x, y) = (frame.x + frame.width / 2.0, frame.y + frame.height / 2.0)
  expect_only_the_first_click_to_count(tab, device, x, y)
}

test "so does one that closes a dialog from outside it" {
  tab = open_work_in_progress(:mouse)
  tab.click("How to play")
  wait(1s)
  frame = tab.bounding_box(board())
  expect_only_the_first_click_to_count(tab, :mouse, frame.x + 20.0, frame.y + 100.0)
}

test "so does one on a picture, which brings a phone's board under the finger" {
  tab = open_work_in_progress(:finger)
  tab.hover("Box")
  frame = tab.bounding_box("Sailboat")
  expect_only_the_first_click_to_count(tab, :finger, frame.x + 30.0, frame.y + 10.0)
  expect tab.bounding_box(board()).overlaps(frame)
}

test "a second click counts once it's over half a second later, or over 30 pixels away" {
  set_time_limit(120s)
  (pause, drift, pours) = each((480ms, 28.0, 0), (520ms, 0.0, 1), (60ms, 32.0, 1))
  tab = open_toadstool()
  tab.click("Give up")
  frame = tab.bounding_box("Keep looking")
  click_at(tab, :mouse, frame.x + 20.0, frame.y + 10.0)
  wait(pause)
  click_at(tab, :mouse, frame.x + 20.0 - drift, frame.y + 10.0)
  expect notebook(tab).size == pours
}

test "a double click leaves the focus where one click would, and the keys go on working" {
  tab = open_toadstool()
  tab.click("Give up")
  double_click(tab, "Keep looking", 120ms)
  expect tab.is_focused("Give up")
  tab.press("enter")
  expect tab.is_visible("Give up?")
}

test "a double click in a dialog's field still selects a word" {
  tab = open_work_in_progress(:mouse)
  tab.click("Rename")
  tab.type("Title", "red box")
  tab.point_at("Title", 20.0, 15.0)
  tab.double_click("Title")
  tab.press("a")
  expect tab.value("Title") == "a box"
}

test "a double click on a message's button doesn't reach a phone's board" {
  tab = open_work_in_progress(:finger)
  tab.visit("/?picture=zebra&seed=7")
  tab.focus("Share")
  tab.press("enter")
  wait(1s)
  frame = tab.bounding_boxes(css(".toast button")).max_by(it => it.y) else panic("there's no toast")
  expect frame.overlaps(tab.bounding_box(board()))
  expect_only_the_first_click_to_count(tab, :finger, frame.x + 10.0, frame.y + frame.height - 6.0)
}
