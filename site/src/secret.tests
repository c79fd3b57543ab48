// Two players make the same moves on different gaps, which give them the same numbers. Whatever
// differs between their pages has given a gap away.
import test_tabs { BrowserTab, css, wait }
import ./gallery { Classic }
import ./grid { Pixel, column, pixel_count, row }
import ./helpers { at, column_and_row }
import ./player {
  all_colors, board, colors_of, drag, draw_dam, notebook, open_deal, patch, point_at, touch,
}

with test_tabs

// Each has a gap in the owl's right eye, one in the moon, and one in a wing. Ann's is in the right
// wing and Bo's in the left, which is the same size.
const ann_gaps = [at(30, 14), at(34, 3), at(31, 31)]
const bo_gaps = [at(22, 14), at(36, 5), at(9, 29)]
const in_head = at(20, 9)
const in_sky = at(3, 3)

type Twins { ann: BrowserTab, bo: BrowserTab }

fn Twins.new() -> Twins {
  Twins { ann: open_deal(:owl, 11, browser: "ann"), bo: open_deal(:owl, 46, browser: "bo") }
}

// Where a leak is likeliest to show: on and round each gap, and in each room.
fn telling_pixels() -> List<Pixel> {
  round_gaps = List.filled_by(pixel_count, pixel => Pixel(pixel)).filter(pixel => {
    (ann_gaps[..] + bo_gaps).any(gap => {
      (column(pixel) - column(gap)).abs() <= 1 and (row(pixel) - row(gap)).abs() <= 1
    })
  })

  round_gaps + Classic.owl.drawing().rooms.members.map(room => room[room.size / 2])
}

fn words(tab: BrowserTab) -> List<Text> {
  [tab.title(), tab.screen(), tab.name_of(board())] + tab.texts(css("body"))
}

// Both take a step, and then read the same words and see the same colors at the telling pixels.
fn Twins.both(self, step: fn(BrowserTab)) {
  step(@ann)
  step(@bo)
  expect words(@ann) == words(@bo)
  expect colors_of(@ann, telling_pixels()) == colors_of(@bo, telling_pixels())
}

// The twins share a clock, so this compares them at each frame as the paint spreads.
fn Twins.watch(self) {
  for _ in 0..6 {
    wait(200ms)
    @both(_ => {})
  }
}

fn Twins.pour(self, spot: Pixel) {
  @both(tab => {
    tab.click("Pour")
    drag(tab, spot, spot)
  })

  @watch()
}

// Each element from this one down, with the attributes that could style it or say something.
fn markup(tab: BrowserTab, path: Str) -> List<Text> {
  var found = List<Text>()
  for name in ["class", "style", "title", "aria-label", "data-tip"] {
    if tab.attribute(css(path), name) is some(value) { found.push("{path} {name}={value}") }
  }

  for child in 1..=tab.count(css("{path} > :not(svg *)")) {
    found.append(markup(tab, "{path} > :nth-child({child})"))
  }

  found
}

// This is slow, so it's kept for the end of each test.
fn Twins.compare_everything(self) {
  expect markup(@ann, "main") == markup(@bo, "main")
  bo_colors = all_colors(@bo)
  for pixel, color in all_colors(@ann) { expect (pixel, color) == (pixel, bo_colors[pixel]) }
}

// The comparison would be worth nothing if they had the same gaps.
fn Twins.expect_their_own_gaps(self) {
  @both(tab => tab.click("Give up"))
  for (tab, gaps) in [(@ann, ann_gaps), (@bo, bo_gaps)] {
    tab.click("Show me")
    written = gaps.map(gap => column_and_row(gap)).map(((x, y)) => "({x}, {y})")
    expect tab.name_of(board()) == "Owl, with gaps at {written.join(" and ")}"
  }
}

test "pours, dams and the sums look the same for any gaps that give the same numbers" {
  set_time_limit(10m)
  twins = Twins()
  twins.pour(in_head)
  twins.pour(in_sky)
  twins.both(tab => draw_dam(tab, at(1, 11), at(9, 11)))
  twins.both(tab => draw_dam(tab, at(20, 1), at(20, 7)))
  twins.pour(in_sky)
  twins.both(tab => tab.click(css(".notebook button", showing: "658")))
  twins.watch()
  expect notebook(twins.ann) == [
    "3 part of the night sky 137 → 137 held",
    "2 night sky 563 → 658 +95",
    "1 head 182 → 217 +35",
  ]
  expect twins.ann.count(css(".workings li")) >= 2

  twins.compare_everything()
  twins.expect_their_own_gaps()
}

test "so do they with the sums turned off, and after a reload" {
  set_time_limit(10m)
  twins = Twins()
  twins.both(tab => tab.click("Do the sums for me"))
  twins.pour(in_sky)
  twins.both(tab => tab.reload())
  twins.pour(in_head)
  expect notebook(twins.ann).size == 2 and twins.ann.count(css(".workings li")) == 0

  twins.compare_everything()
  twins.expect_their_own_gaps()
}

test "pointing, pouring or damming right on a gap doesn't give it away" {
  set_time_limit(10m)
  twins = Twins()
  for gap in ann_gaps {
    twins.both(tab => tab.click("Pour"))
    twins.both(tab => point_at(tab, gap))
    twins.both(tab => drag(tab, gap, gap))
    twins.both(tab => draw_dam(tab, gap, gap))
  }

  expect notebook(twins.ann).is_empty()
  twins.both(tab => touch(tab, bo_gaps[0]))
  twins.compare_everything()
  twins.both(tab => tab.finger_up())
  twins.expect_their_own_gaps()
}

test "a spill doesn't say which patches held, and winning ones look like any others until tried" {
  set_time_limit(10m)
  twins = Twins()
  twins.pour(in_head)
  for gap in ann_gaps[..2] { twins.both(tab => patch(tab, gap)) }
  twins.both(tab => tab.click("Color it in"))
  expect twins.ann.is_visible("Still leaking!")
  twins.watch()
  twins.watch()
  twins.both(tab => patch(tab, ann_gaps[2]))
  twins.compare_everything()

  for tab in [twins.ann, twins.bo] { tab.click("Color it in") }
  expect twins.ann.is_visible("Watertight!") and twins.bo.is_visible("Still leaking!")
}
