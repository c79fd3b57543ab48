// How a tab keeps up with what the others do to its picture and its game.
import test_tabs { css, open_blank_tab, open_tab, wait }
import ./helpers { at }
import ./player {
  box_leak, cap_leak, drawn, in_cap, in_stalk, notebook, open_toadstool, patch, portfolio_key, pour,
  refusal, rename, saves, shelf_size, title,
}
import ./samples { box_link, gray_box_link }

with test_tabs

test "two tabs on one picture play the same game" {
  first = open_toadstool()
  second = open_tab("/")
  pour(first, in_cap)
  pour(second, in_stalk)
  wait(1s)
  expect notebook(first) == ["2 stalk 126 → 126 held", cap_leak]
  expect notebook(second) == notebook(first)
}

test "two tabs on one drawn picture play the same game" {
  first = open_tab(box_link())
  second = open_tab("/")
  pour(first, at(15, 15))
  pour(second, at(1, 1))
  wait(1s)
  expect notebook(first) == ["2 room 1 1500 → 1565 +65", box_leak]
  expect notebook(second) == notebook(first)
}

test "a picture that another tab deletes stays deleted, and a yes about it touches no other" {
  set_time_limit(120s)
  (ask, yes) = each(("Give up", "Show me"), ("Delete", "Delete it"))
  first = open_tab(box_link(title: "Other"))
  first.visit(box_link())
  first.click(ask)
  second = open_tab("/")
  second.click("Delete")
  second.click("Delete it")
  second.click("Other")
  before = saves(second)
  first.click(yes)
  wait(1s)
  expect saves(second) == before and shelf_size(first) == 9 and title(first) != "Box"
}

test "a second tab goes on with the same game under the new title" {
  set_time_limit(120s)
  first = open_tab(box_link())
  second = open_tab("/")
  patch(second, at(20, 17))
  rename(first, "Crate")
  first.click("Owl")
  expect title(second) == "Crate" and second.is_enabled("Undo")
  second.click("Color it in")
  first.click("Crate")
  expect first.is_visible("Watertight!") and drawn(first) == ["Crate"]
}

test "a tab that hears of several changes at once stays with its picture" {
  set_time_limit(120s)
  asleep = open_tab(box_link())
  busy = open_blank_tab(browser: "busy")
  busy.store(:local, portfolio_key, asleep.stored(:local, portfolio_key))
  busy.visit("/")
  rename(busy, "Crate")
  busy.click("New gaps")
  pour(busy, at(15, 15))
  rename(busy, "Chest")
  busy.visit(box_link())
  asleep.store(:local, portfolio_key, busy.stored(:local, portfolio_key))
  wait(1s)
  expect title(asleep) == "Chest" and notebook(asleep) == [box_leak]
  expect drawn(asleep) == ["Chest", "Box"]
}

test "a tab that acts before it has heard of a rename doesn't bring the old title back" {
  set_time_limit(120s)
  late = open_tab(box_link())
  busy = open_tab(box_link(), browser: "busy")
  rename(busy, "Crate")
  late.store(:local, portfolio_key, busy.stored(:local, portfolio_key), is_heard: false)
  if each(true, false) {
    pour(late, at(1, 1))
  } else {
    rename(late, "Chest")
    expect refusal(late) == "Another tab has just changed this picture, so it was left alone."
    late.click("Cancel")
  }

  wait(1s)
  expect title(late) == "Crate" and drawn(late) == ["Crate"]
}

test "a question keeps the title that it was asked with, and its yes deletes the renamed picture" {
  set_time_limit(120s)
  first = open_tab(gray_box_link())
  first.click("Delete")
  second = open_tab("/")
  rename(second, "Crate")
  expect title(first) == "Crate" and first.has_text(css("dialog"), "“Box” will be gone")
  first.click("Delete it")
  expect shelf_size(first) == 8 and shelf_size(second) == 8
}

test "a tab follows a rename of a picture that was deleted and added again behind its back" {
  set_time_limit(120s)

  // Crate has Box's first id, so Box gets another, and has the first again when it comes back.
  asleep = open_tab(box_link())
  rename(asleep, "Crate")
  asleep.visit(box_link())
  busy = open_tab(box_link(), browser: "busy")
  asleep.store(:local, portfolio_key, busy.stored(:local, portfolio_key))
  wait(1s)
  rename(busy, "Chest")
  busy.click("Owl")
  asleep.store(:local, portfolio_key, busy.stored(:local, portfolio_key))
  wait(1s)
  expect title(asleep) == "Chest"
}
