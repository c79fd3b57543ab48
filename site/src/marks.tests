import ./grid { Coordinate, side }
import ./helpers { marked }
import ./regions { Regions }

test "a dam follows the straight line between its ends" {
  sketch = """
    oo.....
    ..ooo..
    .....oo
    """
  expect Dam { from: 0, to: pixel_at(6, 2) }.pixels() == marked(sketch, "o")
}

// A saved pour keeps only the ends of its dams, so this choice can't change either.
test "halfway between two pixels, a dam takes the lower one or the one on the right" {
  for (from, to) in [((0, 0), (2, 1)), ((0, 1), (2, 0)), ((0, 0), (1, 2)), ((1, 0), (0, 2))] {
    (start, end) = (pixel_at(from.0, from.1), pixel_at(to.0, to.1))
    expect Dam { from: start, to: end }.pixels() == [start, pixel_at(1, 1), end]
    expect Dam { from: end, to: start }.pixels() == [end, pixel_at(1, 1), start]
  }
}

test "a dam covers both of its ends" (dam: Dam) {
  expect dam.pixels().first() == dam.from and dam.pixels().last() == dam.to
}

test "a dam from side to side holds paint at any angle" (left: Coordinate, right: Coordinate) {
  dam = Dam { from: pixel_at(0, left), to: pixel_at(side - 1, right) }
  regions = Regions(Marks { dams: [dam] }.mask())
  above = regions.region_of[pixel_at(side / 2, 0)]
  expect above is none or above != regions.region_of[pixel_at(side / 2, side - 1)]
}

test "a click takes away the newest dam under it, and elsewhere adds a dam of one pixel" {
  across = Dam { from: pixel_at(0, 2), to: pixel_at(4, 2) }
  down = Dam { from: pixel_at(2, 0), to: pixel_at(2, 4) }
  var marks = Marks { dams: [across, down] }
  marks.draw_dam(Dam { from: pixel_at(2, 2), to: pixel_at(2, 2) })
  marks.draw_dam(Dam { from: 0, to: 0 })
  expect marks.dams == [across, Dam { from: 0, to: 0 }]
}

test "patching a pixel twice takes the patch off" {
  var marks = Marks {}
  for pixel in [9, 5, 7, 9] { marks.toggle_patch(pixel) }
  expect marks.patches == [5, 7]
}

test "drawing a dam over itself, from either end, leaves one dam to click away" {
  var marks = Marks {}
  for (from, to) in [(0, 4), (0, 4), (4, 0), (2, 2)] { marks.draw_dam(Dam { from, to }) }
  expect marks.dams.is_empty()
}
