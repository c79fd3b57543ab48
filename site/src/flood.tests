import random
import ./helpers { at, marked, mask_of, slow_area }

const diamond = """
  ..#..
  .#.#.
  o...#
  .#.#.
  ..#..
  """

test "paint doesn't slip between pixels that meet at a corner" {
  expect fill(mask_of(marked(diamond, "#o")), at(3, 3)).size == 5
}

test "one missing pixel lets paint out" {
  // The paint also fills the gap, and the two corners of three pixels on either side of it.
  expect fill(mask_of(marked(diamond, "#")), at(3, 3)).size == pixel_count - 7
}

test "paint doesn't wrap from one end of a row to the start of the next" {
  fence = List.filled_by(40, y => at(4, y + 1))
  expect fill(mask_of(fence), at(1, 6)).size == 3 * 40
}

test "paint that's poured on a wall fills nothing" { expect fill(mask_of([7]), 7).is_empty() }

test "the area matches a slow sweep of the grid" (seed: u32, start: Pixel) {
  var rng = random.new(seed), walls = empty_mask()
  for edit is_wall in walls { is_wall = rng.chance(0.42) }
  expect fill(walls, start).size == slow_area(walls, start)
}
