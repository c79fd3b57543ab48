import test_tabs { BrowserTab, open_tab }
import ./gallery { Classic }
import ./grid { pixel_at }
import ./helpers { marked, mask_of }
import ./marks { Dam }
import ./player { draw_dam, extent_of, label_gray }
import ./samples { at, design_of, squares }

test "a label goes in the middle of a room" {
  sketch = """
    .....#
    .....#
    .....#
    ######
    """
  labels = labels_for(Regions(mask_of(marked(sketch, "#"))))
  expect labels[0] == Label { at: pixel_at(2, 1), size: 15 }
}

test "every label is inside its own room, even one with holes in it" (picture: Classic) {
  rooms = picture.drawing().rooms
  for room, label in labels_for(rooms) { expect rooms.region_of[label.at] == room }
}

// Reads the canvas. A number that has run into another is too long, and one that's cut is too
// short.
fn expect_sizes_apart(tab: BrowserTab, walls: [Pixel], sizes: [Size]) {
  basins = Regions(mask_of(walls))
  labels = labels_for(basins)
  expect labels.map(it => it.size).sorted() == sizes.sorted()
  for label in labels {
    (left, right) = extent_of(tab, label.at, label_gray)
    digits = F64("{label.size}".size)
    expect 0.5 * digits < right - left < 0.85 * digits
    middle = pixel_at(((left + right) / 2.0).floor().to_int_clamped(0, 39), row(label.at))
    expect basins.region_of[middle] == basins.region_of[label.at]
  }
}

test "the sizes of three thin rings are whole and apart, each in its ring" with test_tabs {
  set_time_limit(120s)
  (width, height) = each((1280, 800), (390, 664))
  tab = open_tab("/?seed=7#{design_of("Rings", 1, squares())}")
  tab.resize(width, height)
  tab.click("Draw from a copy")
  expect_sizes_apart(tab, squares(), [156, 140, 124, 784])
  tab.click("Play it")
  dam = Dam { from: at(1, 20), to: at(6, 20) }
  draw_dam(tab, dam.from, dam.to)
  expect_sizes_apart(tab, squares() + dam.pixels(), [155, 139, 123, 784])
}
