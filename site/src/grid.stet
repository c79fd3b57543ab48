// The square of pixels that every picture is drawn on.

pub const side = 40
pub const pixel_count = side * side

pub type Coordinate = Int where 0 <= it < side

// Pixels are numbered in reading order, from the top left corner.
pub type Pixel = Int where 0 <= it < pixel_count

// A set of pixels, such as those that stop paint.
pub type Mask = [Bool; pixel_count]

pub fn empty_mask() -> Mask { [false; pixel_count] }

pub fn pixel_at(x: Coordinate, y: Coordinate) -> Pixel {
  claim column(result) == x and row(result) == y

  y * side + x
}

pub fn column(pixel: Pixel) -> Coordinate { pixel % side }

pub fn row(pixel: Pixel) -> Coordinate { pixel / side }

// The page counts columns and rows from 1, as in "(23, 5)".
pub fn coordinates(pixel: Pixel) -> Text { "({column(pixel) + 1}, {row(pixel) + 1})" }

// Pixels that only meet at a corner don't share an edge, and nor do the two ends of a row.
pub fn share_edge(a: Pixel, b: Pixel) -> Bool {
  (column(a) - column(b)).abs() + (row(a) - row(b)).abs() == 1
}

pub fn neighbors(pixel: Pixel) -> List<Pixel> {
  claim every other: Pixel { result.has(other) == share_edge(pixel, other) }

  var found = List<Pixel>()
  if row(pixel) > 0 { found.push(pixel - side) }
  if column(pixel) > 0 { found.push(pixel - 1) }
  if column(pixel) < side - 1 { found.push(pixel + 1) }
  if row(pixel) < side - 1 { found.push(pixel + side) }
  found
}

pub fn pixels_in(mask: Mask) -> List<Pixel> {
  var found = List<Pixel>()
  for pixel in 0..pixel_count {
    if mask[pixel] { found.push(pixel) }
  }

  found
}
