// Finds where to write each basin's size.
import ./flood { true_area }
import ./grid { Pixel, column, row, side }
import ./hearts { depths_in, heart_of }
import ./regions { Regions }

pub data Label { at: Pixel, size: Size }

// Lengths here are whole numbers of units, so that the claims about them are exact.
const units_a_pixel = 100

// Two sizes in the same or neighboring rows keep this far apart, which is about a digit's width.
const spacing = 80

// A size keeps this far from the sides of the board.
const side_margin = 10

pub fn in_pixels(units: Int) -> F64 { F64(units) / F64(units_a_pixel) }

// A label is never drawn wider than twice this.
pub table half_width(size: Size) -> Int {
  0..=9     => 33
  10..=99   => 85
  100..=999 => 128
  else      => 170
}

// At the side of the board, a label moves in far enough to be read whole.
pub fn Label.middle(self) -> Int {
  margin = half_width(@size) + side_margin
  (units_a_pixel * column(@at) + units_a_pixel / 2).clamp(margin, units_a_pixel * side - margin)
}

// The claims have numbers of their own, so that a slip in the code's can't change them too.
const claimed_pixel = 100
const claimed_spacing = 80

spec fn Label.left(self) -> Int { @middle() - half_width(@size) }

spec fn Label.right(self) -> Int { @middle() + half_width(@size) }

spec fn is_whole_and_centered(label: Label) -> Bool {
  0 < label.left()
    and label.right() < claimed_pixel * side
    and label.middle() / claimed_pixel == column(label.at)
}

// Two numbers read as two if there's an empty row between them, or about a digit's width.
spec fn are_apart(a: Label, b: Label) -> Bool {
  row(a.at) + 1 < row(b.at)
    or row(b.at) + 1 < row(a.at)
    or a.right() + claimed_spacing <= b.left()
    or b.right() + claimed_spacing <= a.left()
}

// No two labels run together, or are in the same basin.
spec fn are_all_apart(basins: Regions, labels: [Label]) -> Bool {
  every later in 0..labels.size {
    every earlier in 0..later {
      are_apart(labels[earlier], labels[later])
        and basins.region_of[labels[earlier].at] != basins.region_of[labels[later].at]
    }
  }
}

// A basin only goes without if each of its pixels is too near the side of the board, or the label
// of one that's no larger.
spec fn is_labeled_or_crowded(basins: Regions, basin: Size, labels: [Label]) -> Bool {
  size = basins.size_of(basin)
  (any label in labels { basins.region_of[label.at] == basin })
    or every at in basins.members[basin] {
      not is_whole_and_centered(Label { at, size }) or any other in labels {
        other.size <= size and not are_apart(other, Label { at, size })
      }
    }
}

// Small basins have the fewest pixels to choose from, so they choose first.
pub fn labels_for(basins: Regions) -> List<Label> {
  // A label is inside the basin whose exact size it gives.
  claim every label in result {
    not basins.walls[label.at] and label.size == true_area(basins.walls, label.at)
  }

  claim every label in result { is_whole_and_centered(label) }
  claim are_all_apart(basins, result)
  claim every basin in 0..basins.count() { is_labeled_or_crowded(basins, basin, result) }

  depths = depths_in(basins.walls)
  smallest_first = List.filled_by(basins.count(), it => it).sorted_by(it => basins.size_of(it))
  var labels = List<Label>()
  for done, basin in smallest_first {
    invariant are_all_apart(basins, labels)
    invariant every label in labels {
      any i in 0..done {
        basins.region_of[label.at] == smallest_first[i]
          and label.size == basins.size_of(smallest_first[i])
      }
    }

    invariant every i in 0..done { is_labeled_or_crowded(basins, smallest_first[i], labels) }

    pixels = basins.members[basin]
    candidates = pixels.filter(at => has_space(Label { at, size: pixels.size }, labels))
    if heart_of(pixels, candidates, depths) is some(at) {
      labels.push(Label { at, size: pixels.size })
    }
  }

  labels
}

fn has_space(label: Label, others: [Label]) -> Bool {
  claim result
    == (is_whole_and_centered(label) and every other in others { are_apart(other, label) })

  middle = label.middle()
  middle / units_a_pixel == column(label.at) and others.all(other => {
    (row(label.at) - row(other.at)).abs() >= 2
      or (middle - other.middle()).abs()
        >= half_width(label.size) + half_width(other.size) + spacing
  })
}
