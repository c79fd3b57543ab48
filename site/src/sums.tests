import ./grid { pixel_at }
import ./helpers { marked, mask_of }
import ./marks { Dam, Marks }
import ./planting { gap_sites }

// Rooms of 4, 6, 4 and 9 pixels. Paint is poured in the one of 6.
const four_rooms = """
  ..#...#..#
  ..#...#..#
  ##########
  ###...####
  ###...####
  ###...####
  ##########
  """

// Each sum as the sizes of its basins, and its number of gaps.
fn sums_for(area: Size, gap_count: Size, marks: Marks = Marks {}) -> List<(List<Size>, Size)> {
  outline = mask_of(marked(four_rooms, "#"))
  basins = Regions(marks.laid_over(outline))
  pour = Pour { spot: pixel_at(4, 0), marks, area }
  doors = find_doors(basins, pour, gap_sites(Regions(outline)))
  sums = find_sums(basins, doors, pour, gap_count) else panic("it gave up")
  sums.map(sum => (sum.basins.map(basin => basins.size_of(basin)), sum.doors.size))
}

test "a room that fills to its own size needs no gap" { expect sums_for(6, 2) == [([6], 0)] }

test "the gap itself counts as a pixel" {
  expect sums_for(6 + 1 + 9, 1) == [([6, 9], 1)]
  expect sums_for(6 + 9, 1) == []
}

test "two rooms of the same size give two sums" {
  expect sums_for(6 + 1 + 4, 1) == [([6, 4], 1), ([6, 4], 1)]
}

test "a sum can't use more gaps than the picture has" {
  // 16 is both 6 + 1 + 9 and 6 + 1 + 4 + 1 + 4.
  expect sums_for(16, 1) == [([6, 9], 1)]
  expect sums_for(16, 2) == [([6, 4, 4], 2), ([6, 9], 1)]
}

test "a gap with a dam behind it adds only itself" {
  behind = Marks { dams: [Dam { from: pixel_at(3, 3), to: pixel_at(5, 3) }] }
  expect sums_for(6 + 1, 1, marks: behind) == [([6], 1)]
}

test "a gap that's under a dam adds nothing" {
  over = Marks { dams: [Dam { from: pixel_at(3, 2), to: pixel_at(5, 2) }] }
  expect sums_for(6 + 1 + 9, 1, marks: over) == []
}

test "the search gives up, and claims nothing, when there are too many sums to try" {
  basins = Regions(mask_of(marked(four_rooms, "#")))
  dead_ends = List.filled_by(60, pixel => Door { basins: [1], pixels: [pixel] })
  pour = Pour { spot: pixel_at(4, 0), marks: Marks {}, area: 6 + 4 }
  expect find_sums(basins, dead_ends, pour, 4) is none
}
