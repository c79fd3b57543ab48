// Chooses which pixels a drawing secretly lacks.
import random
import ./grid { Pixel, pixel_count, share_edge }
import ./puzzle { Puzzle, could_be_gaps }
import ./regions { Regions }

// The pixels of the outline that could be gaps, which are those with a room on each side.
pub fn gap_sites(rooms: Regions) -> List<Pixel> {
  claim every pixel: Pixel {
    result.has(pixel) == (rooms.walls[pixel] and rooms.beside(pixel).size == 2)
  }

  var sites = List<Pixel>()
  for pixel in 0..pixel_count {
    if rooms.walls[pixel] and rooms.beside(pixel).size == 2 { sites.push(pixel) }
  }

  sites
}

// The same seed always gives the same gaps. Returns none if the drawing has no place for so many.
pub fn plant(rooms: Regions, count: Size, seed: Int) -> Puzzle? {
  claim if result is some(puzzle) {
    puzzle.gap_count() == count and identical(puzzle.rooms, rooms)
  }

  gaps = choose_gaps(rooms, count, seed)
  if gaps.size < count { return none }
  Puzzle.of(rooms, gaps)
}

// Gives fewer than `count` if it runs out of places.
fn choose_gaps(rooms: Regions, count: Size, seed: Int) -> List<Pixel> {
  claim result.size <= count and could_be_gaps(rooms, result)

  var sites = gap_sites(rooms), rng = random.new(seed), gaps = List<Pixel>()
  rng.shuffle(edit sites)

  // Rooms that already leak into each other are in the same pool. A gap always joins two pools, so
  // that none is hidden behind a leak that another one makes.
  var pool_of = List.filled_by(rooms.count(), room => room)
  for site in sites {
    // A gap's rooms are in one pool, so no other site between them is ever taken.
    invariant every gap in gaps {
      pool_of[rooms.beside(gap)[0]] == pool_of[rooms.beside(gap)[1]]
    }

    if gaps.size == count { break }
    [first, second] = rooms.beside(site).map(room => pool_of[room]) else continue
    if first == second or gaps.any(gap => share_edge(gap, site)) { continue }
    pool_of = pool_of.map(pool => if pool == second { first } else { pool })
    proof regions.a_wall_with_two_sides_divides(rooms, site)
    gaps.push(site)
  }

  gaps
}
