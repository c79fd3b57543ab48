import test_tabs { BrowserTab, css, role }
import ./player {
  cap_leak, gap, give_up, in_cap, in_stalk, notebook, open_toadstool, patch, pour, scoreboard,
  title,
}

with test_tabs

// Whether the cap is red in the toadstool's thumbnail.
fn is_thumbnail_colored(tab: BrowserTab) -> Bool {
  thumbnail = css("[aria-label=Toadstool] canvas")
  width = tab.bounding_box(thumbnail).width
  tab.color_at(thumbnail, width * 0.5, width * 0.47).g < 128
}

test "each picture keeps its own game" {
  tab = open_toadstool()
  pour(tab, in_cap)
  patch(tab, gap)
  tab.click("Rocket")
  expect title(tab) == "Rocket" and scoreboard(tab) == ["4", "0", "22"]
  expect tab.is_disabled("Undo") and notebook(tab).is_empty()
  tab.reload()
  expect title(tab) == "Rocket"
  tab.click("Toadstool")
  expect notebook(tab) == [cap_leak] and tab.is_enabled("Color it in")
}

test "a win colors the thumbnail in for good, and leads on to the next picture" {
  tab = open_toadstool()
  expect not is_thumbnail_colored(tab)
  pour(tab, in_cap)
  patch(tab, gap)
  tab.click("Color it in")
  tab.click("Next picture")
  expect title(tab) == "Sailboat"
  tab.click("Toadstool")
  tab.click("New gaps")
  expect is_thumbnail_colored(tab) and tab.is_visible(role(:img, "3 stars"))
  expect tab.attribute("Toadstool", "data-tip") == "Toadstool: 1 gap, best score 1"
}

fn tip_of(tab: BrowserTab, picture: Str) -> Text { tab.attribute(picture, "data-tip") else "" }

test "only a win sets a best score, and only for its own picture" {
  tab = open_toadstool()
  patch(tab, gap)
  give_up(tab)
  expect tip_of(tab, "Toadstool") == "Toadstool: 1 gap"

  // The link starts the same gaps again once they've been replaced.
  tab.click("New gaps")
  tab.visit("/?picture=toadstool&seed=5")
  pour(tab, in_cap)
  pour(tab, in_stalk)
  patch(tab, gap)
  tab.click("Color it in")
  tab.click("New gaps")
  tab.click("Sailboat")
  expect tip_of(tab, "Toadstool") == "Toadstool: 1 gap, best score 2"
  expect tip_of(tab, "Sailboat") == "Sailboat: 1 gap"
}
