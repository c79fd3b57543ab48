import ./gallery { Classic }
import ./grid { empty_mask }
import ./helpers { at, marked, mask_of, scribble }

fn planted(picture: Classic, seed: Int) -> Puzzle {
  plant(picture.drawing().rooms, picture.gap_count, seed)
    else panic("there was no place for the gaps")
}

test "each gap joins two regions that the other gaps leave apart" (picture: Classic, seed: Int) {
  puzzle = planted(picture, seed)
  real = Regions(puzzle.real_walls(empty_mask()))
  expect real.count() == puzzle.rooms.count() - picture.gap_count
}

// A gap has rooms on two sides, so it's beside at most two places, and a wall with more than two
// for each gap always has a place left. If such walls can join up as many pools as there are gaps,
// then fewer gaps always leave one of them between two pools.
test "every picture has so many long walls that no seed can run out of places" {
  picture = each(Classic.all)
  rooms = picture.drawing().rooms
  var walls = Map<List<Size>, List<Pixel>>()
  for place in gap_places(rooms) { walls.get_or_insert(rooms.beside(place), []).push(place) }

  var opened = copy rooms.walls
  for _, places in walls {
    if places.size > 2 * picture.gap_count { opened[places[places.size / 2]] = false }
  }

  expect Regions(opened).count() <= rooms.count() - picture.gap_count
}

test "a seed decides the gaps" {
  expect planted(:owl, 7).reveal_gaps() == planted(:owl, 7).reveal_gaps()
  expect planted(:owl, 7).reveal_gaps() != planted(:owl, 8).reveal_gaps()
}

test "corners and loose ends can't be gaps" {
  sketch = """
    ..o..#
    ..o...
    oo##..
    """
  expect gap_places(Regions(mask_of(marked(sketch, "#o")))) == marked(sketch, "o")
}

test "two rooms have no place for a second gap" {
  rooms = Regions(mask_of(marked("..#\n..#\n###", "#")))
  expect plant(rooms, 1, 0) is not none
  expect plant(rooms, 2, 0) is none
}

test "a place that would crowd the others out is passed over, whatever the seed" (seed: Int) {
  sketch = """
    .#o.
    x#.o
    ..o.
    """
  rooms = Regions(mask_of(marked(sketch, "#ox")))
  expect gap_places(rooms).size == 5 and most_gaps(rooms, 4) == 2
  expect plant(rooms, 3, seed) is none
  gaps = plant(rooms, 2, seed)?.reveal_gaps() else panic("two gaps fit")
  expect gaps.has(at(1, 2)) and gaps.count(gap => marked(sketch, "o").has(gap)) == 1
}

// Gaps fit if no two share an edge, and each joins rooms that the others leave apart. This tells by
// paint, since each joins two regions just if each leaves one region fewer.
fn fit_by_paint(rooms: Regions, gaps: [Pixel]) -> Bool {
  if gaps.any(a => gaps.any(b => share_edge(a, b))) { return false }
  var walls = copy rooms.walls
  for gap in gaps { walls[gap] = false }
  Regions(walls).count() == rooms.count() - gaps.size
}

// Tries every choice of `places`, and gives the size of the largest that fits, up to 4.
fn most_by_trying(rooms: Regions, chosen: [Pixel], places: [Pixel]) -> Size {
  var most = chosen.size
  for index, place in places {
    if most == 4 { break }
    if fit_by_paint(rooms, chosen + [place]) {
      most = max(most, most_by_trying(rooms, chosen + [place], places[index + 1..]))
    }
  }

  most
}

test "every seed plants as many gaps as any choice of places fits, and no more" (seed: Int) {
  set_time_limit(120s)
  rooms = Regions(scribble(seed, 4))
  most = most_by_trying(rooms, [], gap_places(rooms))
  expect most_gaps(rooms, 4) == most
  for count in 1..=4 {
    for deal in 0..5 {
      gaps = plant(rooms, count, deal)?.reveal_gaps()
      expect (gaps is not none) == (count <= most)
      if gaps is some(found) { expect found.size == count and fit_by_paint(rooms, found) }
    }
  }
}
