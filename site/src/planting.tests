import ./gallery { Picture }
import ./grid { empty_mask }
import ./helpers { marked, mask_of }

fn planted(picture: Picture, seed: Int) -> Puzzle {
  plant(picture.drawing().rooms, picture.gap_count, seed)
    else panic("there was no place for the gaps")
}

test "each gap joins two regions that the other gaps leave apart" (picture: Picture, seed: Int) {
  puzzle = planted(picture, seed)
  real = Regions(puzzle.real_walls(empty_mask()))
  expect real.count() == puzzle.rooms.count() - picture.gap_count
}

// A gap has rooms on two sides, so it's beside at most two sites, and a wall with more than two for
// each gap always has a site left. If such walls can join up as many pools as there are gaps, then
// fewer gaps always leave one of them between two pools.
test "every picture has so many long walls that no seed can run out of places" {
  picture = each(Picture.all)
  rooms = picture.drawing().rooms
  var walls = Map<List<Size>, List<Pixel>>()
  for site in gap_sites(rooms) { walls.get_or_insert(rooms.beside(site), []).push(site) }

  var opened = copy rooms.walls
  for _, sites in walls {
    if sites.size > 2 * picture.gap_count { opened[sites[sites.size / 2]] = false }
  }

  expect Regions(opened).count() <= rooms.count() - picture.gap_count
}

test "a seed decides the gaps" {
  expect planted(:owl, 7).reveal_gaps() == planted(:owl, 7).reveal_gaps()
  expect planted(:owl, 7).reveal_gaps() != planted(:owl, 8).reveal_gaps()
}

test "corners and loose ends can't be gaps" {
  sketch = """
    ..o..#
    ..o...
    oo##..
    """
  expect gap_sites(Regions(mask_of(marked(sketch, "#o")))) == marked(sketch, "o")
}

test "two rooms have no place for a second gap" {
  rooms = Regions(mask_of(marked("..#\n..#\n###", "#")))
  expect plant(rooms, 1, 0) is not none
  expect plant(rooms, 2, 0) is none
}
