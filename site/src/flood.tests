import random
import ./grid { pixel_at }
import ./helpers { marked, mask_of, slow_area }

const diamond = """
  ..#..
  .#.#.
  o...#
  .#.#.
  ..#..
  """

test "paint doesn't slip between pixels that meet at a corner" {
  expect fill(mask_of(marked(diamond, "#o")), pixel_at(2, 2)).size == 5
}

test "one missing pixel lets paint out" {
  // The paint also fills the gap, and the two corners of three pixels on either side of it.
  expect fill(mask_of(marked(diamond, "#")), pixel_at(2, 2)).size == pixel_count - 7
}

test "paint doesn't wrap from one end of a row to the start of the next" {
  fence = List.filled_by(40, y => pixel_at(3, y))
  expect fill(mask_of(fence), pixel_at(0, 5)).size == 3 * 40
}

test "paint that's poured on a wall fills nothing" { expect fill(mask_of([7]), 7).is_empty() }

test "the area matches a slow sweep of the grid" (seed: u32, start: Pixel) {
  var rng = random.new(seed), walls = empty_mask()
  for edit is_wall in walls { is_wall = rng.chance(0.42) }
  expect fill(walls, start).size == slow_area(walls, start)
}
