import ./grid { Coordinate, side }
import ./helpers { at, marked }
import ./regions { Regions }

test "a dam follows the straight line between its ends" {
  sketch = """
    oo.....
    ..ooo..
    .....oo
    """
  expect Dam { from: 0, to: at(7, 3) }.pixels() == marked(sketch, "o")
}

// A saved pour keeps only the ends of its dams, so this choice can't change either.
test "halfway between two pixels, a dam takes the lower one or the one on the right" {
  for (start, end) in [
    (at(1, 1), at(3, 2)), (at(1, 2), at(3, 1)), (at(1, 1), at(2, 3)), (at(2, 1), at(1, 3)),
  ] {
    expect Dam { from: start, to: end }.pixels() == [start, at(2, 2), end]
    expect Dam { from: end, to: start }.pixels() == [end, at(2, 2), start]
  }
}

test "a dam covers both of its ends" (dam: Dam) {
  expect dam.pixels().first() == dam.from and dam.pixels().last() == dam.to
}

test "a dam from side to side holds paint at any angle" (left: Coordinate, right: Coordinate) {
  dam = Dam { from: at(1, left + 1), to: at(side, right + 1) }
  regions = Regions(Marks { dams: [dam] }.mask())
  above = regions.region_of[at(21, 1)]
  expect above is none or above != regions.region_of[at(21, side)]
}

test "a click takes away the newest dam under it, and elsewhere adds a dam of one pixel" {
  across = Dam { from: at(1, 3), to: at(5, 3) }
  down = Dam { from: at(3, 1), to: at(3, 5) }
  var marks = Marks { dams: [across, down] }
  marks.draw_dam(Dam { from: at(3, 3), to: at(3, 3) })
  marks.draw_dam(Dam { from: 0, to: 0 })
  expect marks.dams == [across, Dam { from: 0, to: 0 }]
}

test "patching a pixel twice takes the patch off" {
  var marks = Marks {}
  for pixel in [9, 5, 7, 9] { marks.toggle_patch(pixel) }
  expect marks.patches == [5, 7]
}

test "drawing a dam over itself, from either end, leaves one dam to click away" {
  var marks = Marks {}
  for (from, to) in [(0, 4), (0, 4), (4, 0), (2, 2)] { marks.draw_dam(Dam { from, to }) }
  expect marks.dams.is_empty()
}
