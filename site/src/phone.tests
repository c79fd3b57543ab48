// What's in sight on a small screen.
import test_tabs { BoundingBox, BrowserTab, css, wait }
import ./helpers { at }
import ./player {
  board, color_of, draw_box, gap, in_sky, ink, open_phone, open_toadstool, paper, pour, refusal,
  score, sizes, title, touch,
}
import ./samples { box, box_link, link_to, with_names }

with test_tabs

data Phone { tab: BrowserTab, width: F64, height: F64 }

fn Phone.new(width: Int, height: Int) -> Phone {
  Phone { tab: open_phone(width, height), width: F64(width), height: F64(height) }
}

fn Phone.shows(self, target: Str) -> Bool {
  BoundingBox { x, y, width, height } = @tab.bounding_box(target)
  x >= 0.0 and y >= 0.0 and x + width <= @width and y + height <= @height
}

fn Phone.expect_in_sight(self, targets: [Text]) {
  expect targets.filter(it => not @shows(it)) == []
  boxes = targets.map(it => @tab.bounding_box(it))
  for later, frame in boxes { expect not boxes[..later].any(it => it.overlaps(frame)) }

  expect not @tab.overflows_horizontally(css("html"))
}

// Swipes up from the bottom right corner, which must be off the board.
fn Phone.swipe_to(self, target: Str) {
  (x, y) = (@width - 40.0, @height - 10.0)
  for _ in 0..20 {
    if @shows(target) { return }
    expect not @tab.bounding_box(board()).overlaps(BoundingBox { x, y, width: 1.0, height: 1.0 })
    top = @tab.bounding_box(css("html")).y
    @tab.finger_down(css("html"), x, y - top)
    @tab.finger_move(css("html"), x, y - top - 120.0)
    @tab.finger_up()
  }

  expect @shows(target)
}

fn game_parts() -> List<Text> { [board(), "Pour", "Dam", "Patch", css(".area strong")] }

fn editor_parts() -> List<Text> {
  [board(), "Pencil", "Line", "Eraser", "Room", "Undo", "Play it"]
}

fn Phone.pour(self) {
  touch(@tab, in_sky)
  @tab.finger_up()
  wait(1500ms)
}

test "a phone shows the board, the tools and the number together, and swipes to the rest" {
  set_time_limit(5m)
  (width, height) =
    each((568, 276), (667, 331), (844, 346), (932, 386), (375, 553), (360, 640), (390, 664))
  phone = Phone(width, height)
  phone.pour()
  expect phone.tab.texts(css(".area strong")) == ["974"]
  phone.expect_in_sight(game_parts())
  for target in [css(".notebook li"), "Give up", "Rocket"] { phone.swipe_to(target) }
  expect score(phone.tab) == "1"
}

test "a phone shows the editor's board with its tools, and then why Play it refused" {
  set_time_limit(120s)
  (width, height) = each((667, 331), (375, 553), (568, 276))
  phone = Phone(width, height)
  phone.tab.tap("Draw your own")
  phone.expect_in_sight(editor_parts())
  draw_box(phone.tab)
  phone.tab.tap("Play it")
  expect phone.tab.has_text(css(".faults"), "It needs a title") and phone.shows(css(".faults"))
}

test "at every size of phone, either way up, it all fits round a board that's as large as can be" {
  set_time_limit(5m)
  is_editing = each(false, true)
  tab = open_phone(390, 664, box_link(title: "W".repeat(24)))
  Phone { tab, width: 390.0, height: 664.0 }.pour()
  if is_editing { tab.tap("Draw your own") }
  for short in [320, 344, 375, 412, 440] {
    for long in [568, 640, 740, 852, 896, 956] {
      // The browser's bars take some of the height.
      for (width, height) in [(short, long - 114), (long, short - 60), (long, short)] {
        tab.resize(width, height)
        phone = Phone { tab, width: F64(width), height: F64(height) }
        phone.expect_in_sight(
          if is_editing { editor_parts() } else { game_parts() + ["Color it in"] }
        )

        // The rest needs about four rows of buttons above and below, or 320 pixels beside.
        space = max(min(width, height - 180), min(height, width - 320))
        expect tab.bounding_box(board()).width >= F64(space - 24)
      }
    }
  }
}

test "sideways, the board stays while the rest scrolls, and a pour brings its number back" {
  phone = Phone(667, 331)
  phone.swipe_to("Rocket")
  expect phone.shows(board()) and not phone.shows("Pour")
  phone.pour()
  phone.expect_in_sight(game_parts())
}

test "choosing a picture at the bottom of the page brings its board and number into sight" {
  set_time_limit(120s)
  (width, height) = each((667, 331), (375, 553))
  phone = Phone(width, height)
  phone.tab.tap("Rocket")
  wait(1s)
  phone.pour()
  phone.expect_in_sight(game_parts())
}

test "on a phone, the page fits, and a loupe shows what's under a finger until it lifts" {
  tab = open_phone(360, 740, has_touch_screen: each(true, false))
  expect not tab.overflows_horizontally(css("html"))
  tab.click("Do the sums for me")
  tab.click("Patch")
  expect color_of(tab, at(8, 8)) == paper
  touch(tab, gap)
  expect color_of(tab, at(8, 8)) == ink
  tab.finger_up()
  expect color_of(tab, at(8, 8)) == paper
}

test "on a phone, the editor fits, and a finger draws" {
  tab = open_phone(320, 640, has_touch_screen: each(true, false))
  tab.click("Draw your own")
  expect not tab.overflows_horizontally(css("html"))
  width = tab.bounding_box(board()).width
  touch(tab, at(1, 3))
  tab.finger_move(board(), width - 1.0, width * 2.5 / 40.0)
  tab.finger_up()
  expect sizes(tab) == "80, 1480"
}

test "a finger can rename on a narrow phone" {
  tab = open_phone(320, 568, box_link())
  expect tab.bounding_box("Draw from a copy").x >= tab.bounding_box(css("aside")).x
  tab.tap("Rename")
  tab.type("Title", "")
  tab.tap("Rename it")
  expect refusal(tab) == "It needs a title." and tab.is_focused("Title")
  tab.type("Title", "W".repeat(24))
  frame = tab.bounding_box(css("dialog"))
  expect frame.x >= 0.0 and frame.x + frame.width <= 320.0
  expect not tab.overflows_horizontally(css("dialog"))
  tab.tap("Rename it")
  expect title(tab) == "W".repeat(24) and not tab.overflows_horizontally(css("html"))
}

test "the widest title and names fit a phone" {
  name = "W".repeat(16)
  link = link_to(with_names("W".repeat(24), 1, box(), [name, name]))
  tab = open_phone(320, 640, link, has_touch_screen: each(true, false))
  pour(tab, at(15, 15))
  expect not tab.overflows_horizontally(css("html"))
  tab.click("Delete")
  expect not tab.overflows_horizontally(css("dialog"))
  tab.click("Keep it")
  tab.click("Draw from a copy")
  expect not tab.overflows_horizontally(css("html"))
}

test "a wide window has the shelf, the board and the panel side by side" {
  set_time_limit(120s)
  (width, height, board_width) = each((1280, 800, 626.0), (1024, 600, 426.0), (1280, 400, 314.0))
  tab = open_toadstool()
  tab.resize(width, height)
  middle = tab.bounding_box(board())
  expect middle.width == board_width
  expect tab.bounding_box(css("nav")).x < middle.x < tab.bounding_box(css("aside")).x
}

type Layout = upright | sideways | wide

fn layout_of(tab: BrowserTab) -> Layout? {
  middle = tab.bounding_box(board())
  (shelf, panel) = (tab.bounding_box(css("nav")), tab.bounding_box(css("aside")))
  if min(shelf.y, panel.y) >= middle.y + middle.height and panel.x < middle.x { return :upright }
  if panel.x < middle.x + middle.width { return none }
  if shelf.x + shelf.width <= middle.x { return :wide }
  if middle.x < 10.0 and shelf.x >= middle.x + middle.width { :sideways } else { none }
}

test "the layout changes at just these sizes" {
  tab = open_toadstool()
  for (width, height, layout) in [
    (768, 1024, Layout.upright),
    (700, 560, Layout.upright),
    (700, 559, Layout.sideways),
    (895, 700, Layout.sideways),
    (991, 479, Layout.sideways),
    (896, 700, Layout.wide),
    (992, 479, Layout.wide),
    (991, 480, Layout.wide),
    (479, 300, Layout.upright),
    (480, 300, Layout.sideways),
  ] {
    tab.resize(width, height)
    expect (width, height, layout_of(tab)) == (width, height, some(layout))
  }
}
