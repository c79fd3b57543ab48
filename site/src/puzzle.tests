import ./grid { pixel_at }
import ./helpers { marked, mask_of }
import ./samples { two_rooms }

fn rooms() -> Regions { Regions(mask_of(marked(two_rooms, "#o"))) }

fn leaky() -> Puzzle {
  Puzzle.of(rooms(), marked(two_rooms, "o")) else panic("it's a gap")
}

test "a pour fills both rooms and the gap between them" {
  expect leaky().measure(empty_mask(), 0) == 9 + 1 + 12
}

test "a dam behind the gap still lets the gap itself fill" {
  expect leaky().measure(mask_of([pixel_at(4, 1)]), 0) == 9 + 1
}

test "a gap has to be a wall between two rooms, and apart from the others" {
  expect Puzzle.of(rooms(), []) is none
  expect Puzzle.of(rooms(), [pixel_at(1, 1)]) is none
  expect Puzzle.of(rooms(), [pixel_at(3, 3)]) is none
  expect Puzzle.of(rooms(), [pixel_at(3, 1), pixel_at(3, 1)]) is none
  expect Puzzle.of(rooms(), [pixel_at(3, 1), pixel_at(3, 2)]) is none
  expect Puzzle.of(rooms(), [pixel_at(3, 0), pixel_at(6, 3)]) is not none
}

test "two gaps can't be between the same rooms" {
  expect Puzzle.of(rooms(), [pixel_at(3, 0), pixel_at(3, 2)]) is none
}

test "a gap can't open onto three rooms" {
  sketch = """
    .#.#
    .o.#
    #.#.
    """
  three_rooms = Regions(mask_of(marked(sketch, "#o")))
  expect three_rooms.is_divided_by(pixel_at(1, 1))
  expect Puzzle.of(three_rooms, marked(sketch, "o")) is none
}

test "a patch seals the rooms from on the gap, or from either side of it" {
  for x in 2..=4 { expect leaky().is_sealed_by(mask_of([pixel_at(x, 1)])) }
}

test "patches that miss the gap don't seal the rooms" {
  expect not leaky().is_sealed_by(empty_mask())
  expect not leaky().is_sealed_by(mask_of([pixel_at(3, 0), pixel_at(3, 2)]))
}

test "a fence that leaves part of a room on the wrong side doesn't seal it" {
  expect not leaky().is_sealed_by(mask_of([pixel_at(1, 0), pixel_at(1, 1), pixel_at(1, 2)]))
}

test "spare patches that cut a room in two do no harm" {
  fence = [pixel_at(1, 0), pixel_at(1, 1), pixel_at(1, 2)]
  expect leaky().is_sealed_by(mask_of(fence + [pixel_at(3, 1)]))
}
