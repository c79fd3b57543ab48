// What the page's tests do with the board.
import json
import test_tabs { BrowserTab, css, open_blank_tab, open_tab, wait }
import ./deal { Shuffle }
import ./gallery { Classic }
import ./grid { Pixel, column, pixel_count, row, side }
import ./helpers { at, attempt_of }
import ./portfolio { Portfolio }
import ./samples { box_called }

// Most tests play the toadstool with its gap in the top of the cap, which is rows 5 and 6 here:
//
//     ................######o#................
//     .............###........###.............
//
// The sky has 692 pixels, the cap 281 and the stalk 126.
pub const gap = at(23, 5)
pub const in_sky = at(3, 3)
pub const in_cap = at(21, 20)
pub const in_stalk = at(21, 25)

// The notebook's line for a first pour in the toadstool's cap, or inside the box.
pub const cap_leak = "1 cap 281 → 974 +693"
pub const box_leak = "1 room 2 64 → 1565 +1501"

pub const album_key = "one-missing-pixel"
pub const portfolio_key = "one-missing-pixel-drawn"
pub const draft_key = "one-missing-pixel-draft"

pub const paper = "#fffdf7"
pub const ink = "#26223d"
pub const dot = "#b9b4d6"
pub const pink = "#f0327f"
pub const green = "#12a06c"
pub const label_gray = "#565073"
pub const amber = "#f2a516"
pub const trial_paint = "#7cc4ff"

pub fn open_toadstool() -> BrowserTab { open_deal(:toadstool, 5) }

pub fn board() -> Text { css("#board") }

// Where the middle of a pixel is on the board.
fn position(tab: BrowserTab, pixel: Pixel) -> (F64, F64) {
  scale = tab.bounding_box(board()).width / F64(side)
  ((F64(column(pixel)) + 0.5) * scale, (F64(row(pixel)) + 0.5) * scale)
}

pub fn color_of(tab: BrowserTab, pixel: Pixel) -> Text {
  (x, y) = position(tab, pixel)
  color_at(tab, x, y)
}

// The color at the middle of each of these pixels.
pub fn colors_of(tab: BrowserTab, pixels: [Pixel]) -> List<Text> {
  scale = tab.bounding_box(board()).width / F64(side)
  pixels.map(it => color_at(tab, (F64(column(it)) + 0.5) * scale, (F64(row(it)) + 0.5) * scale))
}

// This takes some seconds.
pub fn all_colors(tab: BrowserTab) -> List<Text> {
  colors_of(tab, List.filled_by(pixel_count, pixel => pixel))
}

fn color_at(tab: BrowserTab, x: F64, y: F64) -> Text {
  color = tab.color_at(board(), x, y)
  "#{color.r.hex(2)}{color.g.hex(2)}{color.b.hex(2)}"
}

// Whether any of a grid of points within the pixel has this color, as a thin mark would.
pub fn has_speck(tab: BrowserTab, pixel: Pixel, color: Str) -> Bool {
  (x, y) = position(tab, pixel)
  for down in -6..=6 by 2 {
    for across in -6..=6 by 2 {
      if color_at(tab, x + F64(across), y + F64(down)) == color { return true }
    }
  }

  false
}

// Where this color starts and ends along a pixel's row, in the picture's pixels. It's followed each
// way from the pixel's middle, up to a space too wide to be inside a number.
pub fn extent_of(tab: BrowserTab, pixel: Pixel, color: Str) -> (F64, F64) {
  scale = tab.bounding_box(board()).width / F64(side)
  middle = F64(column(pixel)) + 0.5
  ends = [-0.1, 0.1].map(step => {
    var end = middle, x = middle + step
    while 0.0 < x < F64(side) and (x - end).abs() < 0.7 {
      is_marked = [0.25, 0.55, 0.85].any(down => {
        color_at(tab, x * scale, (F64(row(pixel)) + down) * scale) == color
      })

      if is_marked { end = x }
      x += step
    }

    end
  })

  (ends[0], ends[1])
}

// Whether this color runs into the board's left or right edge, anywhere along it.
pub fn is_cut_off(tab: BrowserTab, color: Str) -> Bool {
  width = tab.bounding_box(board()).width
  for y in 0..width.to_int_clamped(0, 2000) by 2 {
    for x in [0.0, width - 0.25] {
      if color_at(tab, x, F64(y)) == color { return true }
    }
  }

  false
}

// Paint spreads in fewer frames here, so that waiting for it is quick.
pub fn open_link(address: Str, browser: Str = "tab") -> BrowserTab {
  tab = open_tab(address, browser: browser)
  tab.set_frame_rate(5)
  tab
}

pub fn open_deal(picture: Classic, seed: Int, browser: Str = "tab") -> BrowserTab {
  open_link("/?picture={picture.name}&seed={seed}", browser: browser)
}

// Without a touch screen, the buttons and the text are smaller.
pub fn open_phone(
  width: Int,
  height: Int,
  address: Str = "/?picture=toadstool&seed=5",
  has_touch_screen: Bool = true,
) -> BrowserTab {
  tab = open_blank_tab()
  if has_touch_screen { tab.add_touch_screen() }
  tab.resize(width, height)
  tab.visit(address)
  tab.set_frame_rate(5)
  tab
}

// Box 1 to Box 24, each with one pour and its number as its best score.
pub fn open_full_shelf() -> BrowserTab {
  var portfolio = Portfolio()
  for number in 1..=24 {
    design = box_called("Box {number}")
    expect portfolio.add(design, Shuffle { seed: number })
    portfolio.keep(design, attempt_of(number, moves: [:pour(at(15, 15))]), number)
  }

  tab = open_toadstool()
  tab.store(:local, portfolio_key, json.encode(portfolio))
  tab.reload()
  tab
}

pub fn point_at(tab: BrowserTab, pixel: Pixel) {
  (x, y) = position(tab, pixel)
  tab.point_at(board(), x, y)
}

pub fn touch(tab: BrowserTab, pixel: Pixel, finger: Int = 1) {
  (x, y) = position(tab, pixel)
  tab.finger_down(board(), x, y, finger: finger)
}

pub fn slide(tab: BrowserTab, pixel: Pixel, finger: Int = 1) {
  (x, y) = position(tab, pixel)
  tab.finger_move(board(), x, y, finger: finger)
}

pub fn drag(tab: BrowserTab, from: Pixel, to: Pixel) {
  point_at(tab, from)
  tab.pointer_down()
  point_at(tab, to)
  tab.pointer_up()
}

// Clicks a pixel, and waits for any paint to spread.
pub fn click(tab: BrowserTab, pixel: Pixel) {
  drag(tab, pixel, pixel)
  wait(1500ms)
}

pub fn notebook(tab: BrowserTab) -> List<Text> { tab.texts(css(".notebook li")) }

pub fn draw_dam(tab: BrowserTab, from: Pixel, to: Pixel) {
  tab.click("Dam")
  drag(tab, from, to)
}

pub fn pour(tab: BrowserTab, spot: Pixel) {
  tab.click("Pour")
  click(tab, spot)
}

pub fn patch(tab: BrowserTab, pixel: Pixel) {
  tab.click("Patch")
  drag(tab, pixel, pixel)
}

pub fn give_up(tab: BrowserTab) {
  tab.click("Give up")
  tab.click("Show me")
}

// Gives up, and says where the gaps were.
pub fn reveal_gaps(tab: BrowserTab) -> Text {
  give_up(tab)
  tab.name_of(board()).cut_text("gaps at ").1 else panic("no gaps are shown")
}

// The sizes that are written on the board.
pub fn sizes(tab: BrowserTab) -> Text { tab.name_of(board()).cut_text("areas of ").1 else "" }

pub fn caption(tab: BrowserTab) -> Text { tab.texts(css(".caption")).join("") }

pub fn title(tab: BrowserTab) -> Text { tab.texts(css("aside header h2")).join("") }

// The number of gaps, the score and par.
pub fn scoreboard(tab: BrowserTab) -> List<Text> { tab.texts(css("dd")) }

pub fn score(tab: BrowserTab) -> Text { scoreboard(tab)[1] }

pub fn shelf_size(tab: BrowserTab) -> Int { tab.count(css("nav canvas")) }

// Everything that the page has saved.
pub fn saves(tab: BrowserTab) -> List<Text?> {
  tab.stored_keys(:local).sorted().map(key => tab.stored(:local, key))
}

// Presses Share, and gives the link without its site.
pub fn share(tab: BrowserTab) -> Text {
  tab.click("Share")
  link = tab.copied() else panic("no link was copied")
  "/?{link.cut('?').1 else panic("the link has no query")}"
}

pub fn press_all(tab: BrowserTab, keys: Str) {
  for key in keys.split(' ') { tab.press(key) }
}

pub fn open_editor() -> BrowserTab {
  tab = open_toadstool()
  tab.click("Draw your own")
  tab
}

// Draws four lines round the square with corners (11, 11) and (20, 20).
pub fn draw_box(tab: BrowserTab) {
  tab.click("Line")
  corners = [at(11, 11), at(20, 11), at(20, 20), at(11, 20)]
  for index, corner in corners { drag(tab, corner, corners[(index + 1) % 4]) }
}

pub fn rooms(tab: BrowserTab) -> List<Text> { tab.texts(css(".rooms li")) }

pub fn choose_room(tab: BrowserTab, pixel: Pixel) {
  tab.click("Room")
  drag(tab, pixel, pixel)
}

pub fn rename(tab: BrowserTab, typed: Str) {
  tab.click("Rename")
  tab.type("Title", typed)
  tab.press("enter")
}

pub fn refusal(tab: BrowserTab) -> Text { tab.texts(css("dialog [role=alert]")).join("") }

// The titles on the shelf, after the eight.
pub fn drawn(tab: BrowserTab) -> List<Text> {
  List.filled_by(shelf_size(tab) - 8, it => tab.name_of(css("nav button:nth-child({it + 9})")))
}
