import test_tabs { BrowserTab, css, open_tab, role }
import ./player { gap, in_cap, notebook, open_toadstool, patch, pour }

with test_tabs

fn title(tab: BrowserTab) -> Text { tab.texts(css("aside header h2")).join("") }

// Whether the cap is red in the toadstool's thumbnail.
fn is_thumbnail_colored(tab: BrowserTab) -> Bool {
  thumbnail = css("[aria-label=Toadstool] canvas")
  width = tab.bounding_box(thumbnail).width
  tab.color_at(thumbnail, width * 0.5, width * 0.47).g < 128
}

test "each picture keeps its own game" {
  tab = open_toadstool()
  pour(tab, in_cap)
  patch(tab, gap)
  tab.click("Rocket")
  expect title(tab) == "Rocket" and tab.texts(css("dd")) == ["4", "0", "22"]
  expect tab.is_disabled("Undo") and notebook(tab).is_empty()
  tab.reload()
  expect title(tab) == "Rocket"
  tab.click("Toadstool")
  expect notebook(tab) == ["1 cap 281 → 974 +693"] and tab.is_enabled("Color it in")
}

test "a win colors the thumbnail in for good, and leads on to the next picture" {
  tab = open_toadstool()
  expect not is_thumbnail_colored(tab)
  pour(tab, in_cap)
  patch(tab, gap)
  tab.click("Color it in")
  tab.click("Next picture")
  expect title(tab) == "Sailboat"
  tab.click("Toadstool")
  tab.click("New gaps")
  expect is_thumbnail_colored(tab) and tab.is_visible(role(:img, "3 stars"))
  expect tab.attribute("Toadstool", "data-tip") == "Toadstool: 1 gap, best score 1"
}

test "a shared link gives a friend the same gaps" {
  tab = open_tab("/")
  tab.click("Owl")
  tab.click("Share")
  (_, some(query)) = (tab.copied() else "").cut('?') else panic("no link was copied")
  friend = open_tab("/?{query}", browser: "friend")
  for player in [tab, friend] {
    player.click("Give up")
    player.click("Show me")
  }

  expect friend.name_of(css("#board")).starts_with("Owl, with gaps at")
  expect friend.name_of(css("#board")) == tab.name_of(css("#board"))
}
