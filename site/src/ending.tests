import test_tabs { BrowserTab, css, role, wait }
import ./gallery { Classic }
import ./grid { Pixel, column, row }
import ./helpers { at }
import ./player {
  all_colors, board, caption, click, color_of, dot, drag, draw_dam, gap, give_up, in_cap, in_sky,
  in_stalk, ink, notebook, open_deal, open_toadstool, paper, patch, pour, scoreboard, trial_paint,
}

with test_tabs

const sky_blue = "#cdeaf7"
const cap_red = "#e8483f"

test "patching the gap wins, and the picture colors itself" {
  tab = open_toadstool()
  expect tab.is_disabled("Color it in")
  pour(tab, in_cap)
  patch(tab, gap)
  tab.click("Color it in")
  wait(2s)
  expect tab.has_text(css(".ending"), "You scored 1, which is 6 under par.")
  expect tab.is_visible(role(:img, "3 stars"))
  expect [in_sky, in_cap, gap].map(pixel => color_of(tab, pixel)) == [sky_blue, cap_red, ink]
}

test "a patch beside the gap wins too, and spills and spare patches are counted" {
  tab = open_toadstool()
  patch(tab, at(22, 5))
  tab.click("Color it in")
  wait(2s)
  patch(tab, at(23, 4))
  tab.click("Color it in")
  wait(2s)
  expect tab.is_visible("1 spill + 1 spare patch")
  expect scoreboard(tab) == ["1", "2", "7"]
  expect color_of(tab, gap) == cap_red
}

test "a gap that's patched on both sides isn't left as a hole in the picture" {
  tab = open_toadstool()
  for y in [4, 6] { patch(tab, at(23, y)) }
  tab.click("Color it in")
  wait(2s)
  expect tab.is_visible("Watertight!") and color_of(tab, gap) == sky_blue
}

fn is_under_ring(pixel: Pixel, gap_at: Pixel) -> Bool {
  (column(pixel) - column(gap_at)).abs() <= 1 and (row(pixel) - row(gap_at)).abs() <= 1
}

test "after a win with patches in odd places and a dam left on, each room has its own color" {
  set_time_limit(120s)
  tab = open_deal(:rocket, 0)
  gaps = [at(23, 14), at(15, 26), at(14, 20), at(35, 8)]

  // These are on one gap, beside two, and on both sides of another. The rest cut off a corner.
  patches = [at(23, 14), at(15, 25), at(35, 9), at(13, 20), at(15, 20), at(2, 1), at(1, 2)]
  for pixel in patches { patch(tab, pixel) }
  draw_dam(tab, at(1, 21), at(40, 21))
  tab.click("Color it in")
  wait(2s)
  expect tab.is_visible("Watertight!")

  drawing = Classic.rocket.drawing()
  for pixel, color in all_colors(tab) {
    if gaps.any(it => is_under_ring(pixel, it)) { continue }
    room = if patches.has(pixel) { none } else { drawing.rooms.region_of[pixel] }
    expect (pixel, color) == (pixel, room.map(it => drawing.swatches[it].color) else ink)
  }
}

test "a spill says that it still leaks, shows nothing more, and is only charged once" {
  tab = open_toadstool()
  draw_dam(tab, gap, gap)
  patch(tab, at(22, 5))
  tab.click("Color it in")
  expect tab.is_visible("Still leaking!")
  tab.click("Color it in")
  wait(2s)
  expect not tab.is_visible("Still leaking!") and tab.is_visible("These patches still leak.")
  expect scoreboard(tab) == ["1", "1", "7"] and color_of(tab, in_cap) == paper
  patch(tab, at(22, 5))
  expect not tab.is_visible("These patches still leak.")
}

test "giving up asks first, and then shows the gap and the flood" {
  tab = open_toadstool()
  tab.click("Give up")
  tab.click("Keep looking")
  expect color_of(tab, gap) == dot
  give_up(tab)
  wait(2s)
  expect tab.name_of(board()) == "Toadstool, with gaps at (23, 5)"
  expect color_of(tab, gap) == sky_blue and color_of(tab, in_cap) == sky_blue
  click(tab, in_stalk)
  expect notebook(tab).is_empty()
}

test "afterward, a pour plays back through the real drawing" {
  tab = open_toadstool()
  pour(tab, in_cap)
  patch(tab, gap)
  tab.click("Color it in")
  tab.click(css(".notebook button"))
  wait(3s)
  expect [gap, in_sky, in_stalk].map(it => color_of(tab, it)) == [trial_paint, trial_paint, paper]
  click(tab, in_sky)
  wait(1s)
  expect color_of(tab, in_cap) == cap_red
}

test "a pour plays back with the dams that it had" {
  tab = open_toadstool()
  draw_dam(tab, at(22, 4), at(24, 4))
  pour(tab, in_cap)
  tab.click("Clear dams")
  give_up(tab)
  tab.click(css(".notebook button"))
  wait(3s)
  expect notebook(tab) == ["1 cap 281 → 282 +1"]
  expect color_of(tab, gap) == trial_paint and color_of(tab, in_sky) == paper
}

fn win_with_spare_patches(tab: BrowserTab, count: Int) {
  patch(tab, gap)
  for x in 1..=count { drag(tab, at(x, 1), at(x, 1)) }
  tab.click("Color it in")
}

test "par earns three stars, and a later win with one star leaves them on the shelf" {
  set_time_limit(120s)
  tab = open_toadstool()
  win_with_spare_patches(tab, 7)
  expect tab.has_text(css(".ending"), "You scored 7, which is right on par.")
  expect tab.name_of(css(".ending .stars")) == "3 stars"
  expect caption(tab) == "Each color stays in its own room."
  tab.click("New gaps")
  tab.visit("/?picture=toadstool&seed=5")
  win_with_spare_patches(tab, 15)
  expect tab.has_text(css(".ending"), "You scored 15, which is 8 over par.")
  expect tab.name_of(css(".ending .stars")) == "1 star"
  expect tab.name_of(css("nav .stars")) == "3 stars"
  expect tab.attribute("Toadstool", "data-tip") == "Toadstool: 1 gap, best score 7"
}

test "a win that's over par earns two stars" {
  set_time_limit(120s)
  tab = open_toadstool()
  win_with_spare_patches(tab, 8)
  expect tab.has_text(css(".ending"), "You scored 8, which is 1 over par.")
  expect tab.count(role(:img, "2 stars")) == 2 and tab.count(css(".ending .earned")) == 2
}
