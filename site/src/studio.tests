// Starting a draft afresh, or from a copy.
import test_tabs { BrowserTab, css, open_tab, wait }
import ./helpers { at }
import ./player {
  board, box_leak, choose_room, color_of, colors_of, drag, draw_box, give_up, ink, notebook,
  open_deal, open_editor, pour, rooms, scoreboard, share, shelf_size, sizes, title,
}
import ./samples { box_link, design_of, lattice, link_to }

with test_tabs

fn start_from(tab: BrowserTab, choice: Str) {
  tab.click("Start from…")
  tab.click(choice)
}

test "a draft is only replaced or discarded after a yes" {
  tab = open_editor()
  start_from(tab, "A copy of Toadstool")
  expect tab.count(css("dialog")) == 0 and sizes(tab).starts_with("692, 281")
  drag(tab, at(1, 1), at(2, 1))
  start_from(tab, "A copy of Owl")
  tab.click("Keep it")
  tab.click("Discard")
  tab.click("Keep it")
  tab.click("Back to the game")
  tab.click("Draw from a copy")
  tab.click("Keep it")
  tab.click("Draw your own")
  expect sizes(tab).starts_with("690, 281")
  start_from(tab, "A blank board")
  tab.click("Replace it")
  expect sizes(tab) == "1600" and tab.value("Title") == "" and tab.is_disabled("Undo")
  draw_box(tab)
  tab.click("Discard")
  tab.click("Discard it")
  tab.reload()
  expect sizes(tab) == "1600"
}

test "a yes doesn't discard what another tab has drawn since" {
  first = open_editor()
  drag(first, at(1, 1), at(5, 1))
  first.click("Discard")
  second = open_tab("/")
  second.click("Draw your own")
  drag(second, at(1, 3), at(3, 3))
  first.click("Discard it")
  wait(1s)
  expect sizes(first) == "1592" and sizes(second) == "1592"
}

test "a changed copy is a new picture, and leaves the first one's game as it was" {
  set_time_limit(120s)
  tab = open_tab(box_link())
  pour(tab, at(15, 15))
  first_link = share(tab)
  tab.click("Draw from a copy")
  choose_room(tab, at(15, 15))
  tab.type("Color", "#ff0000")
  tab.type("Name", "hall")
  tab.click("Line")
  drag(tab, at(14, 11), at(14, 20))
  tab.reload()
  expect rooms(tab) == ["room 1 1500", "room 2 16", "hall 40"]
  tab.click("2 gaps")
  tab.click("Play it")
  expect scoreboard(tab) == ["2", "0", "10"] and shelf_size(tab) == 10
  for spot in [at(1, 1), at(12, 12), at(15, 15)] { pour(tab, spot) }
  expect notebook(tab)
    == ["3 hall 40 → 1558 +1518", "2 room 2 16 → 1558 +1542", "1 room 1 1500 → 1558 +58"]
  tab.click(css("[data-tip='Box: 1 gap']"))
  expect notebook(tab) == [box_leak] and share(tab) == first_link
}

test "a copy with a 31st room is refused" {
  tab = open_tab(link_to(design_of("Grid", 4, lattice())))
  expect scoreboard(tab) == ["4", "0", "28"]
  tab.click("Draw from a copy")
  drag(tab, at(2, 1), at(1, 2))
  tab.click("Play it")
  expect tab.has_text(css(".faults"), "It has 31 rooms") and shelf_size(tab) == 9
}

test "a copy of the owl is whole, and a friend gets it with its title and its gaps" {
  set_time_limit(180s)
  tab = open_deal(:owl, 11)
  for spot in [at(20, 9), at(3, 3)] { pour(tab, spot) }
  owl_pours = notebook(tab)
  tab.click("Draw from a copy")
  expect sizes(tab) == "563, 30, 182, 34, 34, 63, 63, 12, 110, 142, 80"

  // These are the gaps in the game, which the copy doesn't have.
  expect colors_of(tab, [at(30, 14), at(34, 3), at(31, 31)]).all(it => it == ink)
  expect rooms(tab)[..3] == ["night sky 563", "moon 30", "head 182"]
  expect color_of(tab, at(1, 1)) == "#5663b8"

  // Unchanged, it's still the owl.
  tab.click("Play it")
  expect notebook(tab) == owl_pours and shelf_size(tab) == 8
  tab.click("Draw from a copy")
  tab.type("Title", "<b>Hibou</b> & 猫")
  tab.click("Play it")
  link = share(tab)
  expect (tab.copied() else "").size < 1000

  friend = open_tab(link, browser: "friend")
  expect title(friend) == "<b>Hibou</b> & 猫" and scoreboard(friend) == ["3", "0", "21"]
  for player in [tab, friend] { pour(player, at(3, 3)) }
  friend.visit(link)
  expect notebook(friend).size == 1
    and notebook(friend) == notebook(tab)
    and shelf_size(friend) == 9
  for player in [tab, friend] { give_up(player) }
  expect friend.name_of(board()) == tab.name_of(board())
  tab.click("Owl")
  expect notebook(tab) == owl_pours and tab.is_visible("Give up")
}

test "a link leaves the draft alone, whether or not it can be read" {
  tab = open_editor()
  draw_box(tab)
  tab.visit("/?picture=zebra&seed=7")
  expect sizes(tab) == "1500, 64"
  tab.visit(link_to(design_of("Grid", 4, lattice())))
  expect title(tab) == "Grid"
  tab.click("Draw your own")
  expect sizes(tab) == "1500, 64"
}

test "random clicks, keys and reloads never break the editor" {
  set_time_limit(180s)
  tab = open_editor()
  start_from(tab, "A copy of Owl")
  tab.run_random_steps(60)
  expect tab.is_visible("One Missing Pixel")
}
