import test_tabs { BrowserTab, open_tab }
import ./gallery { Classic }
import ./helpers { at, column_and_row, marked, mask_of }
import ./marks { Dam }
import ./player {
  caption, choose_room, draw_dam, extent_of, has_speck, ink, is_cut_off, label_gray, open_deal,
  open_phone, open_toadstool, pink, sizes, slide, touch,
}
import ./samples { design_of, link_to, squares }

test "a label goes in the middle of a room" {
  sketch = """
    .....#
    .....#
    .....#
    ######
    """
  labels = labels_for(Regions(mask_of(marked(sketch, "#"))))
  expect labels[0] == Label { at: at(3, 2), size: 15 }
}

test "every label is inside its own room, even one with holes in it" (picture: Classic) {
  rooms = picture.drawing().rooms
  labels = labels_for(rooms)
  expect labels.size == rooms.count()
  for room, pixels in rooms.members {
    expect labels.any(label => rooms.region_of[label.at] == room and label.size == pixels.size)
  }
}

// Four rooms of 1 and one of 2. The one in the middle meets the others at its corners.
const crowd = """
  .#.##
  #.#..#
  .####
  #
  """

test "where sizes don't all fit, the smaller room's is kept, or else the first in reading order" {
  labels = labels_for(Regions(mask_of(marked(crowd, "#"))))
  expect labels.filter(it => it.size < 10) == [
    Label { at: at(1, 1), size: 1 },
    Label { at: at(3, 1), size: 1 },
    Label { at: at(1, 3), size: 1 },
    Label { at: at(5, 2), size: 2 },
  ]
}

test "a room whose size is left out still gives it, even to a finger on a phone" with test_tabs {
  tab = open_tab(link_to(design_of("Crowd", 1, marked(crowd, "#"))))
  expect sizes(tab) == "1, 1, 1583, 1, 2, 1" and not has_speck(tab, at(2, 2), label_gray)
  tab.click("Draw from a copy")
  choose_room(tab, at(2, 2))
  expect has_speck(tab, at(2, 3), pink)
  tab.resize(390, 664)
  for (button, tip) in [
    ("Back to the game", ""),
    ("Draw your own", "Click a room to name it and color it. "),
  ] {
    tab.click(button)
    touch(tab, at(2, 2))
    expect caption(tab) == "{tip}room 4, 1 (2, 2)"
    tab.cancel_touch()
  }
}

// Reads the canvas. A number that has run into another is too long, and one that's cut is too
// short.
fn expect_sizes_apart(tab: BrowserTab, walls: [Pixel], expected: [Size]) {
  basins = Regions(mask_of(walls))
  labels = labels_for(basins)
  expect labels.map(it => it.size).sorted() == expected.sorted()
  for label in labels {
    (left, right) = extent_of(tab, label.at, label_gray)
    digits = F64("{label.size}".size)
    expect 0.5 * digits < right - left < 0.85 * digits
    (_, y) = column_and_row(label.at)
    middle = at(((left + right) / 2.0 + 1.0).floor().to_int_clamped(1, 40), y)
    expect basins.region_of[middle] == basins.region_of[label.at]
  }
}

test "the sizes of three thin rings are whole and apart, each in its ring" with test_tabs {
  set_time_limit(120s)
  (width, height) = each((1280, 800), (390, 664))
  tab = open_tab(link_to(design_of("Rings", 1, squares())))
  tab.resize(width, height)
  tab.click("Draw from a copy")
  expect_sizes_apart(tab, squares(), [156, 140, 124, 784])
  tab.click("Play it")
  dam = Dam { from: at(1, 20), to: at(6, 20) }
  draw_dam(tab, dam.from, dam.to)
  expect_sizes_apart(tab, squares() + dam.pixels(), [155, 139, 123, 784])
}

test "the loupe never shows or covers just part of a size" with test_tabs {
  set_time_limit(120s)
  tab = open_phone(390, 664)
  (cap, right_spot) = (at(18, 18), at(29, 16))
  expect has_speck(tab, cap, label_gray) and has_speck(tab, right_spot, label_gray)

  // The loupe reaches halfway across the cap's 281, and lies over the top of the right spot's 20.
  touch(tab, at(15, 16))
  expect not has_speck(tab, cap, label_gray) and not has_speck(tab, right_spot, label_gray)

  // Here the left spot's 21 is wholly in the loupe, and clear of the cursor.
  slide(tab, at(12, 14))
  expect has_speck(tab, cap, label_gray) and has_speck(tab, at(33, 12), label_gray)
  tab.cancel_touch()
  expect has_speck(tab, right_spot, label_gray)
}

test "the size of a thin strip at either side of the board isn't cut off" with test_tabs {
  set_time_limit(120s)
  tab = open_toadstool()
  x = each(2, 39)
  draw_dam(tab, at(x, 1), at(x, 40))
  expect sizes(tab).contains("33, ") and not is_cut_off(tab, label_gray)

  // The ground does run off the board.
  expect is_cut_off(tab, ink)
}

test "a size of one, two or three digits is drawn whole at the side of the board" with test_tabs {
  set_time_limit(120s)
  (size, dams) = each(
    (5, [(2, 1, 2, 6), (1, 6, 2, 6)].list()),
    (40, [(2, 1, 2, 40)].list()),
    (102, [(2, 2, 2, 39), (2, 2, 39, 2), (2, 39, 19, 39), (39, 2, 39, 7), (39, 7, 40, 7)].list()),
  )
  tab = open_deal(:rocket, 0)
  for (x, y, to_x, to_y) in dams { draw_dam(tab, at(x, y), at(to_x, to_y)) }
  expect sizes(tab).starts_with("{size}, ") and not is_cut_off(tab, label_gray)
}
