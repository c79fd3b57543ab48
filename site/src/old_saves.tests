// Players have these saves and this link, so their form can't change.
import test_tabs { open_blank_tab, open_tab }
import ./helpers { at, mask_of }
import ./player {
  album_key, box_leak, choose_room, color_of, draft_key, draw_box, notebook, open_toadstool, patch,
  portfolio_key, pour, rename, reveal_gaps, rooms, share, title,
}
import ./samples { box, gray_box_link }

with test_tabs

const crate_code = concat([
  "eyJ0aXRsZSI6IkNyYXRlIiwiZ2FwcyI6MSwiaW5rIjoiQUFBQUFBQUFBQUFBQUFBQUFBQUFBQUFBQUFBQUFBQUFBQU",
  "FBQUFBQUFBQUFBQUFBQUFBQUFBQUFBQUFBQUFBQUFBQUEvQThBQUFBRUNBQUFBQVFJQUFBQUJBZ0FBQUFFQ0FBQUFB",
  "UUlBQUFBQkFnQUFBQUVDQUFBQUFRSUFBQUEvQThBQUFBQUFBQUFBQUFBQUFBQUFBQUFBQUFBQUFBQUFBQUFBQUFBQU",
  "FBQUFBQUFBQUFBQUFBQUFBQUFBQUFBQUFBQUFBQUFBQUFBQUFBQUFBQUFBQUFBQUFBQUFBQUFBQUFBQUFBQUFBQUFB",
  "QUFBQUFBQUFBQUFBQUFBQUFBQUFBQUFBQUFBQUFBPSIsImNvbG9ycyI6WyIjYWFiYmNjIiwiI2FhYmJjYyJdLCJuYW",
  "1lcyI6WyJyb29tIDEiLCJyb29tIDIiXX0",
])

fn crate_link() -> Text { "/?seed=5#3151672843.{crate_code.utf8_lossy()}" }

// An earlier release wrote these, after the steps in the first test.
fn old_saves() -> List<(Text, Text)> {
  album = `{"current":"toadstool","attempts":[["toadstool",{"seed":5,"moves":[{"pour":82}]}]],`
    + `"best_scores":[],"does_sums":true}`
  portfolio = `{"designs":{"CODE":{"attempt":{"seed":5,"former_checksum":3151672843,"moves":[`
    + `{"pour":574},{"mark":{"dams":[],"patches":[771]}},"color_in"]},"best_score":1,`
    + `"id":3151672843}},"current":"CODE"}`
  draft = `{"sketch":{"ink":[INK],"trims":[{"name":""},{"name":"hall","color":"#ff0000"}]},`
    + `"title":"Next","gap_count":1}`
  [
    (album_key, album),
    (portfolio_key, portfolio.replace("CODE", crate_code.utf8_lossy())),
    (draft_key, draft.replace("INK", mask_of(box()).map(it => "{it}").join(","))),
  ]
}

test "the page writes its saves and links as it always has" {
  set_time_limit(120s)
  tab = open_toadstool()
  pour(tab, at(3, 3))
  tab.visit(gray_box_link())
  pour(tab, at(15, 15))
  patch(tab, at(12, 20))
  tab.click("Color it in")
  rename(tab, "Crate")
  expect share(tab) == crate_link()
  tab.click("Draw your own")
  draw_box(tab)
  choose_room(tab, at(15, 15))
  tab.type("Name", "hall")
  tab.type("Color", "#ff0000")
  tab.type("Title", "Next")
  for (key, text) in old_saves() { expect tab.stored(:local, key) == text }
}

test "old saves open with their games and their draft, and share the same link" {
  set_time_limit(120s)
  tab = open_blank_tab()
  for (key, text) in old_saves() { tab.store(:local, key, text) }
  tab.visit("/")
  expect title(tab) == "Crate" and tab.is_visible("Watertight!") and notebook(tab) == [box_leak]
  expect tab.attribute("Crate", "data-tip") == "Crate: 1 gap, best score 1"
  expect share(tab) == crate_link()
  tab.click("Toadstool")
  expect notebook(tab) == ["1 sky 692 → 974 +282"]
  tab.click("Draw your own")
  expect tab.value("Title") == "Next" and rooms(tab) == ["room 1 1500", "hall 64"]
  expect color_of(tab, at(12, 19)) == "#ff0000"

  friend = open_tab(crate_link(), browser: "friend")
  expect title(friend) == "Crate" and reveal_gaps(friend) == "(12, 20)"
}
