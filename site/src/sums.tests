import random
import ./helpers { at, marked, mask_of }
import ./marks { Dam, Marks }
import ./planting { gap_places }

// Rooms of 4, 6, 4 and 9 pixels. Paint is poured in the one of 6.
const four_rooms = """
  ..#...#..#
  ..#...#..#
  ##########
  ###...####
  ###...####
  ###...####
  ##########
  """

// Each sum as the sizes of its basins, and its number of gaps.
fn sums_for(area: Size, gap_count: Size, marks: Marks = Marks {}) -> List<(List<Size>, Size)> {
  outline = mask_of(marked(four_rooms, "#"))
  basins = Regions(marks.laid_over(outline))
  pour = Pour { spot: at(5, 1), marks, area }
  doors = find_doors(basins, pour, gap_places(Regions(outline)))
  sums = find_sums(basins, doors, pour, gap_count) else panic("it gave up")
  sums.map(sum => (sum.basins.map(basin => basins.size_of(basin)), sum.doors.size))
}

test "a room that fills to its own size needs no gap" { expect sums_for(6, 2) == [([6], 0)] }

test "the gap itself counts as a pixel" {
  expect sums_for(6 + 1 + 9, 1) == [([6, 9], 1)]
  expect sums_for(6 + 9, 1) == []
}

test "two rooms of the same size give two sums" {
  expect sums_for(6 + 1 + 4, 1) == [([6, 4], 1), ([6, 4], 1)]
}

test "a sum can't use more gaps than the picture has" {
  // 16 is both 6 + 1 + 9 and 6 + 1 + 4 + 1 + 4.
  expect sums_for(16, 1) == [([6, 9], 1)]
  expect sums_for(16, 2) == [([6, 4, 4], 2), ([6, 9], 1)]
}

test "a gap with a dam behind it adds only itself" {
  behind = Marks { dams: [Dam { from: at(4, 4), to: at(6, 4) }] }
  expect sums_for(6 + 1, 1, marks: behind) == [([6], 1)]
}

test "a gap that's under a dam adds nothing" {
  over = Marks { dams: [Dam { from: at(4, 3), to: at(6, 3) }] }
  expect sums_for(6 + 1 + 9, 1, marks: over) == []
}

test "the search gives up, and claims nothing, when there are too many sums to try" {
  basins = Regions(mask_of(marked(four_rooms, "#")))
  dead_ends = List.filled_by(60, pixel => Door { basins: [1], pixels: [pixel] })
  pour = Pour { spot: at(5, 1), marks: Marks {}, area: 6 + 4 }
  expect find_sums(basins, dead_ends, pour, 4) is none
}

test "two gaps can be behind the same door" {
  behind = Marks {
    dams: [Dam { from: at(2, 1), to: at(2, 2) }, Dam { from: at(4, 4), to: at(6, 4) }],
  }

  expect sums_for(6 + 1 + 1, 2, marks: behind) == [([6], 2)]
}

// The area that these gaps would give, or none if paint wouldn't get to them all.
fn slow_total(basins: Regions, doors: [Door], first: Size, chosen: [Size]) -> Int? {
  var wet = Set.of([first])
  for _ in chosen {
    for door in chosen {
      if doors[door].basins.any(basin => wet.has(basin)) {
        for basin in doors[door].basins { _ = wet.add(basin) }
      }
    }
  }

  if not chosen.all(door => doors[door].basins.any(basin => wet.has(basin))) { return none }
  var total: Int = chosen.size
  for basin in wet { total += basins.size_of(basin) }
  total
}

// Every way to put at most this many gaps in the doors, with the doors in order.
fn all_choices(doors: [Door], gap_count: Size) -> List<List<Size>> {
  var choices: List<List<Size>> = [[]]
  for door in 0..doors.size {
    for _ in doors[door].pixels {
      longer = choices.filter(it => it.size < gap_count).map(it => it + [Size(door)])
      choices.append(longer.filter(it => not choices.has(it)))
    }
  }

  choices
}

test "the search finds each sum that trying every choice of doors does, and finds it once" (
  seed: u32,
) {
  set_time_limit(120s)
  basins = Regions(mask_of(marked(four_rooms, "#")))
  small = List.filled_by(basins.count(), it => Size(it)).filter(it => basins.size_of(it) < 10)
  var rng = random.new(seed)
  doors = List.filled_by(6, _ => Door {
    basins: rng.sample(small, 1 + rng.below(3)).sorted(),
    pixels: List.filled(1 + rng.below(2), Pixel(0)),
  })

  gap_count = 1 + rng.below(4)
  choices = all_choices(doors, gap_count)
  for area in 6..=28 {
    pour = Pour { spot: at(5, 1), marks: Marks {}, area }
    sums = find_sums(basins, doors, pour, gap_count) else panic("it gave up")
    expect sums.map(sum => sum.doors.sorted()).sorted()
      == choices.filter(chosen => slow_total(basins, doors, 1, chosen) == area).sorted()
  }
}
