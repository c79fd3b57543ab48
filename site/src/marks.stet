// What the player puts on top of the drawing. Both dams and patches stop trial paint, but only
// patches are there when the picture is colored in.
import json { Json }
import ./grid { Coordinate, Mask, Pixel, column, empty_mask, pixel_at, row, side }

pub data Dam { from: Pixel, to: Pixel }
pub Dam is Json

// The pixels are the same, or meet at an edge or a corner.
spec fn touch(a: Pixel, b: Pixel) -> Bool {
  (column(a) - column(b)).abs() <= 1 and (row(a) - row(b)).abs() <= 1
}

// A straight line, whose pixels meet at least at their corners. That's enough to hold paint.
pub fn Dam.pixels(self) -> List<Pixel> {
  claim never panics
  claim result.first() == @from and result.last() == @to
  claim every later in 1..result.size { touch(result[later - 1], result[later]) }

  steps = max((column(@to) - column(@from)).abs(), (row(@to) - row(@from)).abs())
  if steps == 0 { return [@from] }
  prove every step in 1..=steps {
    touch(@pixel_after(step - 1, steps), @pixel_after(step, steps))
  } by {
    moves_by_one(column(@from), column(@to), step, steps)
    moves_by_one(row(@from), row(@to), step, steps)
  }

  List.filled_by(steps + 1, step => @pixel_after(step, steps))
}

fn Dam.pixel_after(self, step: Int, steps: Int) -> Pixel {
  require 0 <= step <= steps and 0 < steps < side
  claim column(result) == along(column(@from), column(@to), step, steps)
  claim row(result) == along(row(@from), row(@to), step, steps)

  pixel_at(along(column(@from), column(@to), step, steps), along(row(@from), row(@to), step, steps))
}

// The coordinate that's nearest to this fraction of the way.
fn along(from: Coordinate, to: Coordinate, step: Int, steps: Int) -> Coordinate {
  require 0 <= step <= steps and 0 < steps < side
  claim never panics
  claim 2 * ((result - from) * steps - (to - from) * step).abs() <= steps
  claim if step == 0 { result == from }
  claim if step == steps { result == to }

  from + (2 * (to - from) * step + steps).floor_div(2 * steps)
}

proof fn moves_by_one(from: Coordinate, to: Coordinate, step: Int, steps: Int) {
  require 0 < step <= steps < side and (to - from).abs() <= steps
  claim (along(from, to, step, steps) - along(from, to, step - 1, steps)).abs() <= 1
}

pub data Marks { dams: List<Dam> = [], patches: List<Pixel> = [] }
pub Marks is Json

pub fn Marks.patch_mask(self) -> Mask {
  claim every pixel: Pixel { result[pixel] == @patches.has(pixel) }

  var mask = empty_mask()
  for patch in @patches { mask[patch] = true }
  mask
}

pub fn Marks.dam_pixels(self) -> List<Pixel> {
  claim every pixel: Pixel {
    result.has(pixel) == any dam in @dams { dam.pixels().has(pixel) }
  }

  @dams.flat_map(dam => dam.pixels())
}

// Everything here that stops trial paint.
pub fn Marks.mask(self) -> Mask {
  claim every pixel: Pixel {
    result[pixel] == (@dam_pixels().has(pixel) or @patches.has(pixel))
  }

  @laid_over(empty_mask())
}

pub fn Marks.laid_over(self, walls: Mask) -> Mask {
  claim every pixel: Pixel {
    result[pixel] == (walls[pixel] or @dam_pixels().has(pixel) or @patches.has(pixel))
  }

  var mask = walls
  for pixel in @dam_pixels() + @patches { mask[pixel] = true }
  mask
}

spec fn are_in_order(patches: [Pixel]) -> Bool {
  every later in 0..patches.size {
    every earlier in 0..later { patches[earlier] < patches[later] }
  }
}

// The patches are kept in order, so that the same ones always compare as equal.
pub fn Marks.toggle_patch(edit self, pixel: Pixel) {
  claim identical(@dams, old @dams)
  claim every other: Pixel {
    if other != pixel { @patches.has(other) == (old @patches).has(other) }
  }

  claim if not (old @patches).has(pixel) { @patches.has(pixel) }
  claim if are_in_order(old @patches) {
    are_in_order(@patches) and @patches.has(pixel) != (old @patches).has(pixel)
  }

  if @patches.find(pixel) is some(at) {
    _ = @patches.remove(at)
  } else {
    @patches.push(pixel)
    @patches.sort()
  }
}

// A dam of one pixel that lands on another dam takes that one away, which is how a click removes
// it.
pub fn Marks.draw_dam(edit self, dam: Dam) {
  if dam.from == dam.to and @dams.find_last_where(it => it.pixels().has(dam.from)) is some(at) {
    _ = @dams.remove(at)
  } else if not @dams.has(dam) and not @dams.has(Dam { from: dam.to, to: dam.from }) {
    @dams.push(dam)
  }
}
