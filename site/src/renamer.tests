import test_tabs { BrowserTab, css, open_blank_tab, open_tab, role, wait }
import ./grid { coordinates }
import ./helpers { at }
import ./player {
  board, box_leak, draft_key, drag, draw_box, draw_dam, drawn, notebook, open_editor,
  open_full_shelf, open_toadstool, patch, portfolio_key, pour, press_all, refusal, rename,
  reveal_gaps, saves, scoreboard, share, sizes, title,
}
import ./samples { box, box_link }

with test_tabs

const same =
  "That would make it the same as another picture on the shelf. Choose a different title."

fn is_asking(tab: BrowserTab) -> Bool { tab.is_visible(role(:dialog, "Rename this picture")) }

// Plays the square under each of these titles.
fn open_squares(titles: [Str]) -> BrowserTab {
  tab = open_editor()
  draw_box(tab)
  for index, name in titles {
    if index > 0 { tab.click("Draw your own") }
    tab.type("Title", name)
    tab.click("Play it")
  }

  tab
}

test "a mistyped title is put right, for good and in a second tab" {
  set_time_limit(120s)
  tab = open_squares(["Bxo"])
  second = open_tab("/")
  expect title(second) == "Bxo"
  tab.click("Rename")
  expect tab.value("Title") == "Bxo" and tab.is_focused("Title")
  tab.type("Title", "Box")
  tab.press("enter")
  expect not is_asking(tab) and tab.is_focused("Rename")
  for _ in 0..2 {
    expect title(tab) == "Box" and drawn(tab) == ["Box"]
    expect tab.name_of(board()) == "Box, with areas of 1500, 64"
    expect scoreboard(tab) == ["1", "0", "5"]
    expect tab.attribute("Box", "data-tip") == "Box: 1 gap"
    tab.reload()
  }

  expect title(second) == "Box" and drawn(second) == ["Box"]
}

test "a title follows the editor's rules" {
  set_time_limit(120s)
  tab = open_tab(box_link())
  rename(tab, "   ")
  expect refusal(tab) == "It needs a title." and title(tab) == "Box"
  tab.type("Title", "Crate")
  expect refusal(tab) == ""
  tab.press("escape")
  expect not is_asking(tab) and title(tab) == "Box"
  rename(tab, "  <b>Boîte</b> 猫  ")
  expect title(tab) == "<b>Boîte</b> 猫" and drawn(tab) == ["<b>Boîte</b> 猫"]
  tab.click("Rename")
  expect tab.value("Title") == "<b>Boîte</b> 猫"
  tab.type("Title", "abcdefghijklmnopqrstuvwxyz")
  expect tab.value("Title") == "abcdefghijklmnopqrstuvwx"
  tab.click("Rename it")
  expect title(tab) == "abcdefghijklmnopqrstuvwx"
}

test "Escape, Cancel and the same title change nothing, and keys in the field aren't shortcuts" {
  tab = open_tab(box_link())
  draw_dam(tab, at(1, 1), at(5, 1))
  before = saves(tab)
  tab.click("Rename")
  press_all(tab, "c 1 ?")
  expect tab.value("Title") == "c1?"
  tab.press("escape")
  tab.click("Rename")
  expect tab.value("Title") == "Box"
  tab.type("Title", "Crate")
  tab.click("Cancel")
  rename(tab, " Box ")
  expect tab.count(css("dialog")) == 0 and title(tab) == "Box" and saves(tab) == before
}

test "a renamed picture keeps its place, best score and stars, and the rest are left alone" {
  set_time_limit(120s)
  tab = open_squares(["A", "B", "C"])
  tab.click("A")
  pour(tab, at(15, 15))

  // Giving up shows B's gap, and its link then starts the same one again.
  tab.click("B")
  link = share(tab)
  gaps = reveal_gaps(tab)
  gap = box().first_where(it => coordinates(it) == gaps) else panic("the gap isn't on the square")
  tab.click("New gaps")
  tab.visit(link)
  pour(tab, at(15, 15))
  patch(tab, gap)
  tab.click("Color it in")
  tab.click("New gaps")

  draft = tab.stored(:local, draft_key)
  rename(tab, "Z")
  expect drawn(tab) == ["A", "Z", "C"]
    and tab.attribute("Z", "data-tip") == "Z: 1 gap, best score 1"
  expect tab.name_of(css("[aria-label=Z] .stars")) == "3 stars"
  tab.click("A")
  expect notebook(tab) == [box_leak] and tab.stored(:local, draft_key) == draft
  tab.click("Draw your own")
  expect tab.value("Title") == "C"
}

test "a game goes on with the same gap, and with its dams to undo" {
  set_time_limit(120s)
  tab = open_tab(box_link())
  pour(tab, at(15, 15))
  draw_dam(tab, at(1, 1), at(5, 1))
  patch(tab, at(20, 17))
  rename(tab, "Crate")
  expect notebook(tab) == [box_leak] and scoreboard(tab) == ["1", "1", "5"]
  expect tab.is_enabled("Undo")
  tab.click("Color it in")
  expect tab.is_visible("Watertight!")
  rename(tab, "Chest")
  tab.reload()
  expect title(tab) == "Chest" and tab.is_visible("Watertight!") and notebook(tab) == [box_leak]
}

test "two pictures may share a title, but not become the same" {
  set_time_limit(120s)
  tab = open_squares(["A", "B", "C"])
  before = saves(tab)
  rename(tab, "A")
  expect refusal(tab) == same and saves(tab) == before
  tab.click("Cancel")
  expect title(tab) == "C" and drawn(tab) == ["A", "B", "C"]

  tab.click("Draw from a copy")
  tab.click("Line")
  drag(tab, at(14, 11), at(14, 20))
  tab.click("Play it")
  rename(tab, "A")
  expect drawn(tab) == ["A", "B", "C", "A"] and sizes(tab) == "1500, 16, 40"
}

test "the owl can't be renamed, and its copy can't become it" {
  set_time_limit(120s)
  tab = open_toadstool()
  tab.click("Owl")
  expect not tab.is_visible("Rename")
  tab.click("Draw from a copy")
  tab.type("Title", "Hibou")
  tab.click("Play it")
  rename(tab, "Owl")
  expect refusal(tab) == same and drawn(tab) == ["Hibou"]
  tab.type("Title", "Chouette")
  tab.press("enter")
  tab.click("Draw from a copy")
  tab.click("Replace it")
  expect tab.value("Title") == "Chouette" and drawn(tab) == ["Chouette"]
}

test "the first picture on a full shelf is still the first" {
  set_time_limit(120s)
  tab = open_full_shelf()
  tab.click("Box 1")
  rename(tab, "Zebra")
  tab.reload()
  expect drawn(tab) == ["Zebra"] + List.filled_by(23, it => "Box {it + 2}")
  expect title(tab) == "Zebra" and notebook(tab) == [box_leak]
}

test "a friend gets the new title and the same gap, and can rename their own" {
  set_time_limit(120s)
  tab = open_squares(["Bxo"])
  old_friend = open_tab(share(tab), browser: "old friend")
  rename(tab, "Box")
  friend = open_tab(share(tab), browser: "friend")
  expect title(friend) == "Box" and scoreboard(friend) == ["1", "0", "5"]
  rename(friend, "Gift")
  tab.reload()
  expect drawn(friend) == ["Gift"] and drawn(tab) == ["Box"]
  gaps = reveal_gaps(old_friend)
  expect reveal_gaps(tab) == gaps and reveal_gaps(friend) == gaps
}

test "a link from after a rename resumes its game, and one from before adds the old picture" {
  set_time_limit(120s)
  tab = open_tab(box_link())
  pour(tab, at(15, 15))
  rename(tab, "Crate")
  tab.visit(share(tab))
  expect notebook(tab) == [box_leak] and tab.count(css("dialog")) == 0
  rename(tab, "Box")
  tab.visit(box_link())
  expect notebook(tab) == [box_leak] and tab.count(css("dialog")) == 0

  rename(tab, "Crate")
  tab.visit(box_link())
  expect drawn(tab) == ["Crate", "Box"] and notebook(tab).is_empty()
  tab.click("Crate")
  expect notebook(tab) == [box_leak]
}

test "a picture can be renamed when nothing can be saved" {
  tab = open_tab(box_link())
  tab.set_storage_full(true)
  rename(tab, "Crate")
  pour(tab, at(15, 15))
  expect title(tab) == "Crate" and drawn(tab) == ["Crate"] and notebook(tab) == [box_leak]
}

test "a yes still applies to a picture that another tab renamed while the question was open" {
  set_time_limit(240s)
  other_link = box_link(seed: 8)
  ask = each("Give up", "Delete", other_link)
  first = open_tab(box_link())
  pour(first, at(15, 15))
  if ask == other_link { first.visit(ask) } else { first.click(ask) }

  second = open_tab("/")
  rename(second, "Crate")
  match ask {
    "Give up" => {
      first.click("Show me")
      expect second.name_of(board()) == "Crate, with gaps at (20, 17)"
    }
    "Delete" => {
      first.click("Delete it")
      expect drawn(second).is_empty()
    }
    else => {
      first.click("Start over")
      expect drawn(second) == ["Crate"] and notebook(second).is_empty()
      expect reveal_gaps(second) == reveal_gaps(open_tab(other_link, browser: "friend"))
    }
  }
}

test "two tabs can rename one picture at once, and the later title stays" {
  first = open_tab(box_link())
  second = open_tab("/")
  first.click("Rename")
  first.type("Title", "Chest")
  rename(second, "Crate")
  expect title(first) == "Crate" and first.value("Title") == "Chest"
  first.press("enter")
  expect drawn(second) == ["Chest"] and reveal_gaps(second) == "(20, 17)"
}

test "a title or a yes for a picture that another tab deletes doesn't go to its twin" {
  set_time_limit(240s)

  // Crate and Box have the same ink and the same gap.
  first = open_tab(box_link())
  rename(first, "Crate")
  first.visit(box_link())
  ask = each("Rename", "Delete")
  first.click(ask)
  busy = open_blank_tab(browser: "busy")
  busy.store(:local, portfolio_key, first.stored(:local, portfolio_key))
  busy.visit("/")
  busy.click("Delete")
  busy.click("Delete it")
  busy.click("Crate")
  first.store(:local, portfolio_key, busy.stored(:local, portfolio_key))
  if ask == "Delete" { first.click("Delete it") }
  wait(1s)
  expect title(first) == "Crate" and drawn(first) == ["Crate"] and not is_asking(first)
}
