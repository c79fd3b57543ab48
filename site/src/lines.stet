// Straight lines of pixels, for dams and for ink.
import ./grid { Coordinate, Pixel, column, pixel_at, row, side }

// The pixels are the same, or meet at an edge or a corner.
spec fn touch(a: Pixel, b: Pixel) -> Bool {
  (column(a) - column(b)).abs() <= 1 and (row(a) - row(b)).abs() <= 1
}

pub spec fn runs_unbroken(pixels: [Pixel], from: Pixel, to: Pixel) -> Bool {
  pixels.first() == from
    and pixels.last() == to
    and every later in 1..pixels.size { touch(pixels[later - 1], pixels[later]) }
}

// A straight line, whose pixels meet at least at their corners. That's enough to hold paint.
pub fn line_between(from: Pixel, to: Pixel) -> List<Pixel> {
  claim never panics
  claim runs_unbroken(result, from, to)

  steps = max((column(to) - column(from)).abs(), (row(to) - row(from)).abs())
  if steps == 0 { return [from] }
  prove every step in 1..=steps {
    touch(pixel_after(from, to, step - 1, steps), pixel_after(from, to, step, steps))
  } by {
    moves_by_one(column(from), column(to), step, steps)
    moves_by_one(row(from), row(to), step, steps)
  }

  List.filled_by(steps + 1, step => pixel_after(from, to, step, steps))
}

fn pixel_after(from: Pixel, to: Pixel, step: Int, steps: Int) -> Pixel {
  require 0 <= step <= steps and 0 < steps < side
  claim column(result) == along(column(from), column(to), step, steps)
  claim row(result) == along(row(from), row(to), step, steps)

  pixel_at(along(column(from), column(to), step, steps), along(row(from), row(to), step, steps))
}

// The coordinate that's nearest to this fraction of the way.
fn along(from: Coordinate, to: Coordinate, step: Int, steps: Int) -> Coordinate {
  require 0 <= step <= steps and 0 < steps < side
  claim never panics
  claim 2 * ((result - from) * steps - (to - from) * step).abs() <= steps
  claim if step == 0 { result == from }
  claim if step == steps { result == to }

  from + (2 * (to - from) * step + steps).floor_div(2 * steps)
}

proof fn moves_by_one(from: Coordinate, to: Coordinate, step: Int, steps: Int) {
  require 0 < step <= steps < side and (to - from).abs() <= steps
  claim (along(from, to, step, steps) - along(from, to, step - 1, steps)).abs() <= 1
}
