// Sharing a game, and the drawn pictures that come by a link.
import test_tabs { css, open_tab, role }
import ./helpers { at }
import ./player {
  board, box_leak, cap_leak, draw_box, give_up, in_cap, notebook, open_full_shelf, open_toadstool,
  patch, pour, saves, scoreboard, share, shelf_size, sizes, title,
}
import ./samples { box_called, box_link }

with test_tabs

const unreadable = "That link can't be read. It may have been cut short."

test "a link puts its picture on the shelf, where it plays like the eight" {
  tab = open_tab(box_link())
  expect title(tab) == "Box" and shelf_size(tab) == 9 and tab.address() == "/"
  expect scoreboard(tab) == ["1", "0", "5"]
  pour(tab, at(15, 15))
  expect tab.texts(css(".workings li")) == ["1565 = 64 + 1500 (room 1) + 1 gap"]
  expect share(tab) == box_link()
  tab.reload()
  expect title(tab) == "Box" and notebook(tab) == [box_leak]

  patch(tab, at(20, 17))
  tab.click("Color it in")
  expect tab.is_visible("Watertight!")
  tab.click("New gaps")
  expect notebook(tab).is_empty() and share(tab) != box_link()
  tab.click("Owl")
  tab.reload()
  expect title(tab) == "Owl" and tab.is_visible(role(:img, "3 stars"))
  expect tab.attribute("Box", "data-tip") == "Box: 1 gap, best score 1"
}

test "a link to a picture that's there keeps its game, or asks before it replaces that" {
  tab = open_tab(box_link())
  pour(tab, at(15, 15))
  tab.visit(box_link())
  expect notebook(tab) == [box_leak] and tab.count(css("dialog")) == 0
  tab.visit(box_link(seed: 8))
  tab.click("Keep playing")
  expect notebook(tab) == [box_leak] and share(tab) == box_link()
  tab.visit(box_link(seed: 8))
  tab.click("Start over")
  expect notebook(tab).is_empty() and share(tab) == box_link(seed: 8) and shelf_size(tab) == 9
}

test "a link that can't be read says so, and changes nothing" {
  set_time_limit(120s)
  tab = open_toadstool()
  pour(tab, in_cap)
  tab.visit(box_link())
  pour(tab, at(15, 15))
  expect not tab.is_visible(unreadable)
  before = saves(tab)
  link = box_link(title: "Other", seed: 123456)
  for broken in [
    link[..link.size - 1],
    link[..link.size - 10],
    link[..link.size / 2],
    "/?seed=123",
    link.replace("123456", "1000000"),
    "/?picture=zebra&seed=7",
    "/?picture=owl&seed=x",
    "/?picture=owl",
    "/?seed",
    "/?picture=&seed=7#owl",
    "/?seed=7#owl%zz",
  ] {
    tab.visit(broken)
    expect tab.is_visible(unreadable) and tab.address() == "/"
    expect saves(tab) == before and title(tab) == "Box" and shelf_size(tab) == 9
  }
}

test "a drawn picture is deleted after a yes, with its game and score, and the eight can't be" {
  tab = open_toadstool()
  pour(tab, in_cap)
  expect not tab.is_visible("Delete")
  tab.visit(box_link())
  patch(tab, at(20, 17))
  tab.click("Color it in")
  tab.click("Delete")
  tab.click("Keep it")
  expect shelf_size(tab) == 9 and tab.is_visible("Watertight!")
  tab.click("Delete")
  tab.click("Delete it")
  expect shelf_size(tab) == 8 and notebook(tab) == [cap_leak]
  tab.visit(box_link())
  expect tab.attribute("Box", "data-tip") == "Box: 1 gap" and tab.is_visible("Give up")
}

const full = "The shelf is full, with 24 drawn pictures. Delete one to make space."

test "a 25th picture is refused until one is deleted, and the others stay as they were" {
  set_time_limit(240s)
  tab = open_full_shelf()
  before = saves(tab)
  tab.visit(box_link(title: "Box 25"))
  expect tab.is_visible("{full} Then open the link again.") and saves(tab) == before
  tab.visit(box_link(title: "Box 3", seed: 3))
  expect title(tab) == "Box 3" and notebook(tab) == [box_leak]
  tab.click("Delete")
  tab.click("Delete it")
  tab.visit(box_link(title: "Box 25"))
  expect title(tab) == "Box 25" and shelf_size(tab) == 32
  expect tab.bounding_box("Box 25").overlaps(tab.bounding_box(css("nav")))
  expect not tab.bounding_box("Box 25").overlaps(tab.bounding_box("Box 23"))
  for number in 1..=24 {
    if number == 3 { continue }
    tab.click("Box {number}")
    expect notebook(tab) == [box_leak]
      and share(tab) == box_link(title: "Box {number}", seed: number)
    expect tab.attribute("Box {number}", "data-tip") == "Box {number}: 1 gap, best score {number}"
  }
}

test "Play it refuses a 25th picture too, and keeps the draft" {
  set_time_limit(120s)
  tab = open_full_shelf()
  tab.click("Draw your own")
  draw_box(tab)
  tab.type("Title", "Box")
  tab.click("Play it")
  expect tab.is_visible("{full} Your draft is kept.") and shelf_size(tab) == 32
  tab.click("Box 1")
  tab.click("Delete")
  tab.click("Delete it")
  tab.click("Draw your own")
  expect sizes(tab) == "1500, 64"
  tab.click("Play it")
  expect title(tab) == "Box" and shelf_size(tab) == 32
}

test "a drawn picture can be played when nothing can be saved" {
  tab = open_toadstool()
  tab.set_storage_full(true)
  tab.visit(box_link())
  pour(tab, at(15, 15))
  pour(tab, at(1, 1))
  expect title(tab) == "Box" and notebook(tab).size == 2 and shelf_size(tab) == 9
}

test "a shared link gives a friend the same gaps" {
  tab = open_tab("/")
  tab.click("Owl")
  friend = open_tab(share(tab), browser: "friend")
  for player in [tab, friend] { give_up(player) }
  expect friend.name_of(board()).starts_with("Owl, with gaps at")
  expect friend.name_of(board()) == tab.name_of(board())
}

test "a link that's shared before the first move is still your own game after a reload" {
  tab = open_tab("/")
  link = share(tab)
  tab.reload()
  expect share(tab) == link
}

test "a link is still read if it's been escaped, reordered or added to" {
  set_time_limit(120s)
  (code, owl) = ("{box_called("Box")}", "/?picture=owl&seed=7")
  (link, meaning) = each(
    ("/?utm_source=%ff%zz&seed=7&picture=owl#top", owl),
    ("/?%70icture=%6Fwl&seed=%37&seed=8", owl),
    ("/?seed=7#owl", owl),
    ("/?seed=7#%65{code[1..]}", box_link()),
    ("/?picture={code}&seed=7", box_link()),
  )
  expect share(open_tab(link)) == meaning
}

test "an address with no picture or seed in its query isn't taken for a link" {
  address = each("/?utm_source=mail", "/#?seed=7")
  tab = open_tab(address)
  expect tab.address() == address and not tab.is_visible(unreadable)
}
