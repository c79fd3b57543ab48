// Finds a place to write each basin's size.
import ./flood { true_area }
import ./grid { Mask, Pixel, column, neighbors, pixel_count, row, side }
import ./regions { Regions }

pub data Label { at: Pixel, size: Size }

// Lengths here are in hundredths of a pixel. A label is never drawn wider than twice this.
pub table half_width(size: Size) -> Int {
  0..=9     => 33
  10..=99   => 85
  100..=999 => 128
  else      => 170
}

// At the side of the board, a label moves in far enough to be read whole.
pub fn Label.middle(self) -> Int {
  margin = half_width(@size) + 10
  (100 * column(@at) + 50).clamp(margin, 100 * side - margin)
}

spec fn Label.left(self) -> Int { @middle() - half_width(@size) }

spec fn Label.right(self) -> Int { @middle() + half_width(@size) }

spec fn is_whole_and_in_place(label: Label) -> Bool {
  0 < label.left() and label.right() < 100 * side and label.middle() / 100 == column(label.at)
}

// Two numbers read as two if there's an empty row between them, or about a digit's width.
spec fn are_apart(a: Label, b: Label) -> Bool {
  row(a.at) + 1 < row(b.at)
    or row(b.at) + 1 < row(a.at)
    or a.right() + 80 <= b.left()
    or b.right() + 80 <= a.left()
}

pub fn labels_for(basins: Regions) -> List<Label> {
  // Each basin has one label, which is inside it and gives its exact size.
  claim result.size == basins.count()
  claim every basin, label in result {
    basins.region_of[label.at] == basin and label.size == true_area(basins.walls, label.at)
  }

  claim every label in result { is_whole_and_in_place(label) }
  claim every later in 0..result.size {
    every earlier in 0..later { are_apart(result[earlier], result[later]) }
  }

  depths = depths_in(basins.walls)
  basins.members.map(pixels => Label { at: heart_of(pixels, depths), size: pixels.size })
}

// Of the pixels that are furthest from any wall, the one that's nearest to the middle.
fn heart_of(pixels: [Pixel], depths: [Int]) -> Pixel {
  claim pixels.has(result)

  (total_x, total_y) = (pixels.sum(it => Int(column(it))), pixels.sum(it => Int(row(it))))
  best = pixels.min_by(pixel => {
    off_x = column(pixel) * pixels.size - total_x
    off_y = row(pixel) * pixels.size - total_y
    (-depths[pixel], off_x * off_x + off_y * off_y)
  })

  best else panic("a basin has no pixels")
}

// A label needs no more space than this, so deeper pixels are no better.
const enough_depth = 4

// How many steps each pixel is from a wall or the edge of the grid. Each pass peels off a layer.
fn depths_in(walls: Mask) -> List<Int> {
  var depths = walls.map(is_wall => if is_wall { 0 } else { 1 })
  for depth in 1..enough_depth {
    for pixel in 0..pixel_count {
      if depths[pixel] < depth { continue }
      around = neighbors(pixel)
      if around.size == 4 and around.all(next => depths[next] >= depth) { depths[pixel] += 1 }
    }
  }

  depths
}
