// What the player puts on top of the drawing. Both dams and patches stop trial paint, but only
// patches are there when the picture is colored in.
import json { Json }
import ./grid { Mask, Pixel, empty_mask }
import ./lines { line_between, runs_unbroken }

pub data Dam { from: Pixel, to: Pixel }
pub Dam is Json

pub fn Dam.pixels(self) -> List<Pixel> {
  claim never panics
  claim runs_unbroken(result, @from, @to)

  line_between(@from, @to)
}

pub data Marks { dams: List<Dam> = [], patches: List<Pixel> = [] }
pub Marks is Json

pub fn Marks.patch_mask(self) -> Mask {
  claim every pixel: Pixel { result[pixel] == @patches.has(pixel) }

  var mask = empty_mask()
  for patch in @patches { mask[patch] = true }
  mask
}

pub fn Marks.dam_pixels(self) -> List<Pixel> {
  claim every pixel: Pixel {
    result.has(pixel) == any dam in @dams { dam.pixels().has(pixel) }
  }

  @dams.flat_map(dam => dam.pixels())
}

// Everything here that stops trial paint.
pub fn Marks.mask(self) -> Mask {
  claim every pixel: Pixel {
    result[pixel] == (@dam_pixels().has(pixel) or @patches.has(pixel))
  }

  @laid_over(empty_mask())
}

pub fn Marks.laid_over(self, walls: Mask) -> Mask {
  claim every pixel: Pixel {
    result[pixel] == (walls[pixel] or @dam_pixels().has(pixel) or @patches.has(pixel))
  }

  var mask = walls
  for pixel in @dam_pixels() + @patches { mask[pixel] = true }
  mask
}

spec fn are_in_order(patches: [Pixel]) -> Bool {
  every later in 0..patches.size {
    every earlier in 0..later { patches[earlier] < patches[later] }
  }
}

// The patches are kept in order, so that the same ones always compare as equal.
pub fn Marks.toggle_patch(edit self, pixel: Pixel) {
  claim identical(@dams, old @dams)
  claim every other: Pixel {
    if other != pixel { @patches.has(other) == (old @patches).has(other) }
  }

  claim if not (old @patches).has(pixel) { @patches.has(pixel) }
  claim if are_in_order(old @patches) {
    are_in_order(@patches) and @patches.has(pixel) != (old @patches).has(pixel)
  }

  if @patches.find(pixel) is some(at) {
    _ = @patches.remove(at)
  } else {
    @patches.push(pixel)
    @patches.sort()
  }
}

// A dam of one pixel that lands on another dam takes that one away, which is how a click removes
// it.
pub fn Marks.draw_dam(edit self, dam: Dam) {
  if dam.from == dam.to and @dams.find_last_where(it => it.pixels().has(dam.from)) is some(at) {
    _ = @dams.remove(at)
  } else if not @dams.has(dam) and not @dams.has(Dam { from: dam.to, to: dam.from }) {
    @dams.push(dam)
  }
}
