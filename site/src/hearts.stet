// Finds the middle of a basin, which is where its size is written and its color is poured.
import ./grid { Mask, Pixel, column, neighbors, pixel_count, row }
import ./regions { Regions }

// A pixel in the middle of each basin.
pub fn hearts_of(basins: Regions) -> List<Pixel> {
  claim result.size == basins.count()
  claim every basin, heart in result { basins.region_of[heart] == basin }

  depths = depths_in(basins.walls)
  basins.members.map(pixels => heart_of(pixels, pixels, depths) else panic("a basin has no pixels"))
}

// Of the candidates that are furthest from any wall, the one that's nearest to the middle of
// `pixels`.
pub fn heart_of(pixels: [Pixel], candidates: [Pixel], depths: [Int]) -> Pixel? {
  claim if result is some(heart) { candidates.has(heart) } else { candidates.is_empty() }

  (total_x, total_y) = (pixels.sum(it => Int(column(it))), pixels.sum(it => Int(row(it))))
  candidates.min_by(pixel => {
    off_x = column(pixel) * pixels.size - total_x
    off_y = row(pixel) * pixels.size - total_y
    (-depths[pixel], off_x * off_x + off_y * off_y)
  })
}

// A label needs no more space than this, so deeper pixels are no better.
const enough_depth = 4

// How many steps each pixel is from a wall or the edge of the grid. Each pass peels off a layer.
pub fn depths_in(walls: Mask) -> List<Int> {
  var depths = walls.map(is_wall => if is_wall { 0 } else { 1 })
  for depth in 1..enough_depth {
    for pixel in 0..pixel_count {
      if depths[pixel] < depth { continue }
      around = neighbors(pixel)
      if around.size == 4 and around.all(next => depths[next] >= depth) { depths[pixel] += 1 }
    }
  }

  depths
}
