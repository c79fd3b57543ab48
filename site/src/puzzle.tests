import ./helpers { at, marked, mask_of }
import ./samples { two_rooms }

fn rooms() -> Regions { Regions(mask_of(marked(two_rooms, "#o"))) }

fn leaky() -> Puzzle {
  Puzzle.of(rooms(), marked(two_rooms, "o")) else panic("it's a gap")
}

test "a pour fills both rooms and the gap between them" {
  expect leaky().measure(empty_mask(), 0) == 9 + 1 + 12
}

test "a dam behind the gap still lets the gap itself fill" {
  expect leaky().measure(mask_of([at(5, 2)]), 0) == 9 + 1
}

test "a gap has to be a wall between two rooms, and apart from the others" {
  expect Puzzle.of(rooms(), []) is none
  expect Puzzle.of(rooms(), [at(2, 2)]) is none
  expect Puzzle.of(rooms(), [at(4, 4)]) is none
  expect Puzzle.of(rooms(), [at(4, 2), at(4, 2)]) is none
  expect Puzzle.of(rooms(), [at(4, 2), at(4, 3)]) is none
  expect Puzzle.of(rooms(), [at(4, 1), at(7, 4)]) is not none
}

test "two gaps can't be between the same rooms" {
  expect Puzzle.of(rooms(), [at(4, 1), at(4, 3)]) is none
}

test "a gap can't open onto three rooms" {
  sketch = """
    .#.#
    .o.#
    #.#.
    """
  three_rooms = Regions(mask_of(marked(sketch, "#o")))
  expect three_rooms.is_divided_by(at(2, 2))
  expect Puzzle.of(three_rooms, marked(sketch, "o")) is none
}

test "a patch seals the rooms from on the gap, or from either side of it" {
  for x in 3..=5 { expect leaky().is_sealed_by(mask_of([at(x, 2)])) }
}

test "patches that miss the gap don't seal the rooms" {
  expect not leaky().is_sealed_by(empty_mask())
  expect not leaky().is_sealed_by(mask_of([at(4, 1), at(4, 3)]))
}

test "a fence that leaves part of a room on the wrong side doesn't seal it" {
  expect not leaky().is_sealed_by(mask_of([at(2, 1), at(2, 2), at(2, 3)]))
}

test "spare patches that cut a room in two do no harm" {
  fence = [at(2, 1), at(2, 2), at(2, 3)]
  expect leaky().is_sealed_by(mask_of(fence + [at(4, 2)]))
}
