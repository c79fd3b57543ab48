import json
import random
import test_tabs { BrowserTab, css, open_blank_tab }
import ./album { Album }
import ./grid { pixel_count }
import ./helpers { at, attempt_of }
import ./marks { Dam, Marks }
import ./player {
  album_key, color_of, dot, draw_dam, gap, has_speck, in_cap, in_stalk, ink, notebook,
  open_toadstool, patch, pink, pour,
}

with test_tabs

const on_stalk = at(15, 26)
const on_left_of_cap = at(5, 17)

fn tip(tab: BrowserTab) -> Text { tab.texts(css(".coach")).join("") }

test "a room that holds loses the dots on its walls" {
  tab = open_toadstool()
  expect color_of(tab, on_stalk) == dot
  pour(tab, in_stalk)
  expect color_of(tab, on_stalk) == ink and color_of(tab, gap) == dot
  expect tip(tab).starts_with("Only the pixels with a dot")
}

// This is the game that README.md walks through.
test "following the tips goes from a leak to a win" {
  set_time_limit(120s)
  tab = open_toadstool()
  pour(tab, in_cap)
  expect tab.texts(css(".workings li")) == ["974 = 281 + 692 (sky) + 1 gap"]
  expect [gap, on_left_of_cap, on_stalk].map(pixel => color_of(tab, pixel)) == [pink, pink, ink]

  // These leave three pixels of the cap's top open to the pocket between them.
  for x in [20, 24] { draw_dam(tab, at(x, 1), at(x, 5)) }
  pour(tab, at(22, 2))
  expect notebook(tab)[0] == "2 part of the sky 12 → 294 +282"
  expect tip(tab).starts_with("There's a gap among the 3 pink pixels.")
  expect color_of(tab, on_left_of_cap) == ink

  draw_dam(tab, at(21, 5), at(22, 5))
  pour(tab, at(22, 2))
  expect notebook(tab)[0] == "3 part of the sky 12 → 294 +282"
  expect tip(tab).starts_with("You've pinned a gap down to one pixel")
  expect has_speck(tab, at(23, 4), pink)
  patch(tab, gap)
  expect tip(tab) == "Every gap is patched. Color it in!"
  tab.click("Color it in")
  expect tab.is_visible("Watertight!") and tab.is_visible("3 pours")
  expect tab.has_text(css(".ending"), "You scored 3, which is 4 under par.")
}

test "with the sums turned off, there's only the number" {
  tab = open_toadstool()
  pour(tab, in_cap)
  expect tab.count(css(".workings li")) == 1
  tab.click("Do the sums for me")
  expect tab.count(css(".workings li")) == 0 and color_of(tab, gap) == ink
  expect tip(tab).starts_with("What leaked is the size of the rooms")
}

test "a pour that only held because of a patch says so once the patch is off" {
  tab = open_toadstool()
  patch(tab, gap)
  pour(tab, in_cap)
  patch(tab, gap)
  tab.click(css(".notebook button"))
  expect tab.is_visible("The cap holds exactly that, so nothing leaked.")
  expect tab.is_visible("This pour was made with a patch at (23, 5).")
}

test "paint is only shown among other patches than it had if the page says what it had" {
  set_time_limit(120s)
  (had, words) = each(
    (Marks {}, "no patches"),
    (Marks { dams: [Dam { from: at(1, 1), to: at(6, 1) }], patches: [gap] }, "a patch at (23, 5)"),
    (Marks { patches: [at(1, 2), gap] }, "patches at (1, 2), (23, 5)"),
  )
  now = each(Marks {}, Marks { patches: [gap] }, Marks { patches: [at(1, 2), at(2, 2)] })
  var album = Album()
  album.keep(:toadstool, attempt_of(5, moves: [:mark(had), :pour(in_cap), :mark(now)]), none)
  tab = open_blank_tab()
  tab.store(:local, album_key, json.encode(album))
  tab.visit("/")
  tab.click(css(".notebook button"))
  expect tab.texts(css(".other-patches"))
    == if had.patches == now.patches { [] } else { ["This pour was made with {words}."] }
}

// A saved game of the hardest picture, with forty tries at pouring among a dozen dams.
fn long_game() -> Album {
  var attempt = attempt_of(3), rng = random.new(1), album = Album()
  for _ in 0..40 {
    dams = List.filled_by(12, _ => Dam { from: rng.below(pixel_count), to: rng.below(pixel_count) })
    attempt.add(:mark(Marks { dams }))
    attempt.add(:pour(rng.below(pixel_count)))
  }

  attempt.add(:mark(Marks {}))
  album.keep(:rocket, attempt, none)
  album
}

test "a long notebook scrolls, and leaves the panel's buttons on the screen" {
  set_time_limit(120s)
  tab = open_blank_tab()
  tab.store(:local, album_key, json.encode(long_game()))
  tab.visit("/")
  pours = tab.count(css(".notebook li"))
  expect pours > 20
  pour(tab, at(1, 1))
  expect tab.count(css(".notebook li")) == pours + 1
  draw_dam(tab, at(1, 1), at(31, 31))
  expect tab.bounding_box("Give up").y < 780.0
}
