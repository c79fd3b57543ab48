// What the player puts on top of the drawing. Both dams and patches stop trial paint, but only
// patches are there when the picture is colored in.
import json { Json }
import ./grid { Mask, Pixel, column, empty_mask, pixel_at, row }

pub data Dam { from: Pixel, to: Pixel }
pub Dam is Json

// A straight line, whose pixels meet at least at their corners. That's enough to hold paint.
pub fn Dam.pixels(self) -> List<Pixel> {
  across = column(@to) - column(@from)
  down = row(@to) - row(@from)
  steps = max(across.abs(), down.abs())
  if steps == 0 { return [@from] }
  List.filled_by(steps + 1, step => {
    x = column(@from) + nearest(across * step, steps)
    y = row(@from) + nearest(down * step, steps)
    pixel_at(x, y)
  })
}

// The whole number that's nearest to a fraction.
fn nearest(top: Int, bottom: Int) -> Int { (2 * top + bottom).floor_div(2 * bottom) }

pub data Marks { dams: List<Dam> = [], patches: List<Pixel> = [] }
pub Marks is Json

pub fn Marks.patch_mask(self) -> Mask {
  claim every pixel: Pixel { result[pixel] == @patches.has(pixel) }

  var mask = empty_mask()
  for patch in @patches { mask[patch] = true }
  mask
}

pub fn Marks.dam_pixels(self) -> List<Pixel> { @dams.flat_map(dam => dam.pixels()) }

// Everything here that stops trial paint.
pub fn Marks.mask(self) -> Mask {
  claim every pixel: Pixel {
    result[pixel] == (@dam_pixels().has(pixel) or @patches.has(pixel))
  }

  @laid_over(empty_mask())
}

pub fn Marks.laid_over(self, walls: Mask) -> Mask {
  claim every pixel: Pixel {
    result[pixel] == (walls[pixel] or @dam_pixels().has(pixel) or @patches.has(pixel))
  }

  var mask = walls
  for pixel in @dam_pixels() + @patches { mask[pixel] = true }
  mask
}

// The patches are kept in order, so that the same ones always compare as equal.
pub fn Marks.toggle_patch(edit self, pixel: Pixel) {
  if @patches.find(pixel) is some(at) {
    _ = @patches.remove(at)
  } else {
    @patches.push(pixel)
    @patches.sort()
  }
}

// A dam of one pixel that lands on another dam takes that one away, which is how a click removes
// it.
pub fn Marks.draw_dam(edit self, dam: Dam) {
  if dam.from == dam.to and @dams.find_last_where(it => it.pixels().has(dam.from)) is some(at) {
    _ = @dams.remove(at)
  } else if not @dams.has(dam) {
    @dams.push(dam)
  }
}
