// Finds where to write each basin's size.
import ./flood { true_area }
import ./grid { Mask, Pixel, column, neighbors, pixel_count, row, side }
import ./regions { Regions }

pub data Label { at: Pixel, size: Size }

// Lengths here are in hundredths of a pixel. A label is never drawn wider than twice this.
pub table half_width(size: Size) -> Int {
  0..=9     => 33
  10..=99   => 85
  100..=999 => 128
  else      => 170
}

// At the side of the board, a label moves in far enough to be read whole.
pub fn Label.middle(self) -> Int {
  margin = half_width(@size) + 10
  (100 * column(@at) + 50).clamp(margin, 100 * side - margin)
}

spec fn Label.left(self) -> Int { @middle() - half_width(@size) }

spec fn Label.right(self) -> Int { @middle() + half_width(@size) }

spec fn is_whole_and_centered(label: Label) -> Bool {
  0 < label.left() and label.right() < 100 * side and label.middle() / 100 == column(label.at)
}

// Two numbers read as two if there's an empty row between them, or about a digit's width.
spec fn are_apart(a: Label, b: Label) -> Bool {
  row(a.at) + 1 < row(b.at)
    or row(b.at) + 1 < row(a.at)
    or a.right() + 80 <= b.left()
    or b.right() + 80 <= a.left()
}

// No two labels run together, or are in the same basin.
spec fn are_all_apart(basins: Regions, labels: [Label]) -> Bool {
  every later in 0..labels.size {
    every earlier in 0..later {
      are_apart(labels[earlier], labels[later])
        and basins.region_of[labels[earlier].at] != basins.region_of[labels[later].at]
    }
  }
}

// A basin only goes without if each of its pixels is too near the side of the board, or the label
// of one that's no larger.
spec fn is_labeled_or_crowded(basins: Regions, basin: Size, labels: [Label]) -> Bool {
  size = basins.size_of(basin)
  (any label in labels { basins.region_of[label.at] == basin })
    or every at in basins.members[basin] {
      not is_whole_and_centered(Label { at, size }) or any other in labels {
        other.size <= size and not are_apart(other, Label { at, size })
      }
    }
}

// Small basins have the fewest pixels to choose from, so they choose first.
pub fn labels_for(basins: Regions) -> List<Label> {
  // A label is inside the basin whose exact size it gives.
  claim every label in result {
    not basins.walls[label.at] and label.size == true_area(basins.walls, label.at)
  }

  claim every label in result { is_whole_and_centered(label) }
  claim are_all_apart(basins, result)
  claim every basin in 0..basins.count() { is_labeled_or_crowded(basins, basin, result) }

  depths = depths_in(basins.walls)
  smallest_first = List.filled_by(basins.count(), it => it).sorted_by(it => basins.size_of(it))
  var labels = List<Label>()
  for done, basin in smallest_first {
    invariant are_all_apart(basins, labels)
    invariant every label in labels {
      any i in 0..done {
        basins.region_of[label.at] == smallest_first[i]
          and label.size == basins.size_of(smallest_first[i])
      }
    }

    invariant every i in 0..done { is_labeled_or_crowded(basins, smallest_first[i], labels) }

    pixels = basins.members[basin]
    candidates = pixels.filter(at => has_space(Label { at, size: pixels.size }, labels))
    if heart_of(pixels, candidates, depths) is some(at) {
      labels.push(Label { at, size: pixels.size })
    }
  }

  labels
}

fn has_space(label: Label, others: [Label]) -> Bool {
  claim result
    == (is_whole_and_centered(label) and every other in others { are_apart(other, label) })

  middle = label.middle()
  middle / 100 == column(label.at) and others.all(other => {
    (row(label.at) - row(other.at)).abs() >= 2
      or (middle - other.middle()).abs() >= half_width(label.size) + half_width(other.size) + 80
  })
}

// A pixel in the middle of each basin, whether or not it has a label.
pub fn hearts_of(basins: Regions) -> List<Pixel> {
  claim result.size == basins.count()
  claim every basin, heart in result { basins.region_of[heart] == basin }

  depths = depths_in(basins.walls)
  basins.members.map(pixels => heart_of(pixels, pixels, depths) else panic("a basin has no pixels"))
}

// Of the candidates that are furthest from any wall, the one that's nearest to the middle of
// `pixels`.
fn heart_of(pixels: [Pixel], candidates: [Pixel], depths: [Int]) -> Pixel? {
  claim if result is some(heart) { candidates.has(heart) } else { candidates.is_empty() }

  (total_x, total_y) = (pixels.sum(it => Int(column(it))), pixels.sum(it => Int(row(it))))
  candidates.min_by(pixel => {
    off_x = column(pixel) * pixels.size - total_x
    off_y = row(pixel) * pixels.size - total_y
    (-depths[pixel], off_x * off_x + off_y * off_y)
  })
}

// A label needs no more space than this, so deeper pixels are no better.
const enough_depth = 4

// How many steps each pixel is from a wall or the edge of the grid. Each pass peels off a layer.
fn depths_in(walls: Mask) -> List<Int> {
  var depths = walls.map(is_wall => if is_wall { 0 } else { 1 })
  for depth in 1..enough_depth {
    for pixel in 0..pixel_count {
      if depths[pixel] < depth { continue }
      around = neighbors(pixel)
      if around.size == 4 and around.all(next => depths[next] >= depth) { depths[pixel] += 1 }
    }
  }

  depths
}
