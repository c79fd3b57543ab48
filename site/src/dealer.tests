import test_tabs { css, open_blank_tab, open_tab, wait }
import ./helpers { at }
import ./player {
  album_key, amber, cap_leak, color_of, draw_dam, gap, in_cap, in_stalk, notebook, open_toadstool,
  patch, pour, reveal_gaps, scoreboard, title,
}

with test_tabs

test "a reload keeps the pours, the dams, the patches and the gaps" {
  tab = open_toadstool()
  pour(tab, in_cap)
  draw_dam(tab, at(2, 2), at(6, 2))
  patch(tab, gap)
  tab.click("Do the sums for me")
  tab.reload()
  expect tab.address() == "/" and notebook(tab) == [cap_leak]
  expect color_of(tab, at(4, 2)) == amber and not tab.is_checked("Do the sums for me")
  tab.click("Color it in")
  tab.reload()
  expect tab.is_visible("Watertight!")
}

test "new gaps ask first if there are pours to lose" {
  tab = open_toadstool()
  pour(tab, in_cap)
  tab.click("New gaps")
  tab.click("Keep playing")
  expect notebook(tab) == [cap_leak]
  tab.click("New gaps")
  tab.click("Start over")
  expect notebook(tab).is_empty()
  expect reveal_gaps(tab) != "(23, 5)"
}

test "a link resumes its own game, and asks before it replaces another" {
  tab = open_toadstool()
  pour(tab, in_cap)
  tab.visit("/?picture=toadstool&seed=5")
  expect notebook(tab) == [cap_leak] and tab.count(css("dialog")) == 0
  tab.visit("/?picture=toadstool&seed=6")
  tab.click("Start over")
  expect notebook(tab).is_empty()
}

test "a friend's link doesn't wipe out dams, patches and a spill without asking" {
  tab = open_toadstool()
  draw_dam(tab, at(2, 2), at(6, 2))
  patch(tab, in_stalk)
  tab.click("Color it in")
  tab.visit("/?picture=toadstool&seed=6")
  tab.click("Keep playing")
  expect color_of(tab, at(4, 2)) == amber and scoreboard(tab) == ["1", "1", "7"]
}

test "a broken link or a damaged save gives a new game" {
  tab = open_blank_tab()
  tab.store(:local, album_key, `{"attempts":[["toadstool",{"seed":5,"moves":[{"pour":9999}]}]]}`)
  tab.visit("/?picture=owl&seed=-1")
  expect title(tab) == "Toadstool" and notebook(tab).is_empty()
}

test "giving up doesn't end a game that another tab began while the question was open" {
  first = open_toadstool()
  second = open_tab("/")
  first.click("Give up")
  second.click("New gaps")
  pour(second, in_cap)
  first.click("Show me")
  wait(1s)
  expect second.is_visible("Give up") and notebook(second).size == 1
}

test "a yes only ever applies to the game that was asked about" {
  set_time_limit(180s)
  (ask, yes) = each(
    ("Give up", "Show me"),
    ("New gaps", "Start over"),
    ("/?picture=toadstool&seed=6", "Start over"),
  )
  is_replaced = each(false, true)
  first = open_toadstool()
  pour(first, in_cap)
  if ask.starts_with("/") { first.visit(ask) } else { first.click(ask) }

  second = open_tab("/")
  if is_replaced {
    second.click("New gaps")
    second.click("Start over")
  }

  pour(second, in_stalk)
  theirs = second.stored(:local, album_key)
  first.click(yes)
  wait(1s)
  expect (second.stored(:local, album_key) == theirs) == is_replaced
}

test "the game goes on when nothing can be saved" {
  tab = open_toadstool()
  tab.set_storage_full(true)
  pour(tab, in_cap)
  pour(tab, in_stalk)
  expect notebook(tab).size == 2
}
