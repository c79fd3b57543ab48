import random
import ./album { Attempt }
import ./deal { Deal, Seed, Shuffle }
import ./game { Move }
import ./grid { Coordinate, Mask, Pixel, column, empty_mask, pixel_at, row, side }
import ./picture { Picture }

// Tests count columns and rows from 1, as the page does, so they use these two and not `pixel_at`.
pub fn at(x: Int, y: Int) -> Pixel { pixel_at(x - 1, y - 1) }

pub fn column_and_row(pixel: Pixel) -> (Int, Int) { (column(pixel) + 1, row(pixel) + 1) }

// Reads a sketch of the grid's top left corner, and gives the pixels that have one of `marks`.
pub fn marked(sketch: Str, marks: Str) -> List<Pixel> {
  var found = List<Pixel>()
  for y, line in sketch.lines() {
    for x in 0..line.size {
      if marks.bytes.has(line[x]) { found.push(at(x + 1, y + 1)) }
    }
  }

  found
}

pub fn mask_of(pixels: [Pixel]) -> Mask {
  var mask = empty_mask()
  for pixel in pixels { mask[pixel] = true }
  mask
}

// Random ink in the top left corner, which makes tiny rooms and crowded walls.
pub fn scribble(seed: Int, width: Coordinate) -> Mask {
  var ink = empty_mask(), rng = random.new(seed)
  for y in 1..=width {
    for x in 1..=width { ink[at(x, y)] = rng.chance(0.55) }
  }

  ink
}

// A slow paint bucket that shares no code with the real one. It sweeps the whole grid until
// nothing more gets wet.
pub fn slow_area(walls: Mask, start: Pixel) -> Int {
  var is_wet = empty_mask(), has_changed = true
  is_wet[start] = not walls[start]
  while has_changed {
    has_changed = false
    for y in 0..side {
      for x in 0..side {
        pixel = y * side + x
        is_beside_paint = (x > 0 and is_wet[pixel - 1])
          or (x < side - 1 and is_wet[pixel + 1])
          or (y > 0 and is_wet[pixel - side])
          or (y < side - 1 and is_wet[pixel + side])
        if is_beside_paint and not walls[pixel] and not is_wet[pixel] {
          is_wet[pixel] = true
          has_changed = true
        }
      }
    }
  }

  is_wet.count(it => it)
}

// A game only shows its gaps once it's over.
pub fn gaps_in(deal: Deal) -> List<Pixel> {
  var game = deal.start()
  game.play(:give_up)
  game.revealed()?.reveal_gaps() else panic("the game isn't over")
}

pub fn dealt(picture: Picture, seed: Seed) -> Deal { Deal { picture, shuffle: Shuffle { seed } } }

pub fn attempt_of(seed: Seed, moves: [Move] = []) -> Attempt {
  Attempt(Shuffle { seed }, moves: moves)
}
