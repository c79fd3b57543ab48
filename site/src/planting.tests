import ./gallery { Picture }
import ./grid { empty_mask }
import ./helpers { marked, mask_of }

fn planted(picture: Picture, seed: Int) -> Puzzle {
  plant(picture.drawing().rooms, picture.gap_count, seed)
    else panic("there was no place for the gaps")
}

test "each gap joins two regions that the other gaps leave apart" (picture: Picture, seed: Int) {
  puzzle = planted(picture, seed)
  real = Regions(puzzle.real_walls(empty_mask()))
  expect real.count() == puzzle.rooms.count() - picture.gap_count
}

test "a seed decides the gaps" {
  expect planted(:owl, 7).reveal_gaps() == planted(:owl, 7).reveal_gaps()
  expect planted(:owl, 7).reveal_gaps() != planted(:owl, 8).reveal_gaps()
}

test "corners and loose ends can't be gaps" {
  sketch = """
    ..o..#
    ..o...
    oo##..
    """
  expect gap_sites(Regions(mask_of(marked(sketch, "#o")))) == marked(sketch, "o")
}

test "two rooms have no place for a second gap" {
  rooms = Regions(mask_of(marked("..#\n..#\n###", "#")))
  expect plant(rooms, 1, 0) is not none
  expect plant(rooms, 2, 0) is none
}
