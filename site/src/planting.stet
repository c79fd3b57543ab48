// Chooses which pixels a drawing secretly lacks.
import random
import ./grid { Pixel, pixel_count, share_edge }
import ./puzzle { Puzzle, could_be_gaps }
import ./regions { Regions }

// The pixels of the outline that could be gaps, which are those with a room on each side.
pub fn gap_sites(rooms: Regions) -> List<Pixel> {
  claim every pixel: Pixel {
    result.has(pixel) == (rooms.walls[pixel] and rooms.beside(pixel).size == 2)
  }

  var sites = List<Pixel>()
  for pixel in 0..pixel_count {
    if rooms.walls[pixel] and rooms.beside(pixel).size == 2 { sites.push(pixel) }
  }

  sites
}

// The same seed always gives the same gaps. Returns none if no choice of sites fits so many.
pub fn plant(rooms: Regions, count: Size, seed: Int) -> Puzzle? {
  claim if result is some(puzzle) {
    puzzle.gap_count() == count and identical(puzzle.rooms, rooms)
  }

  var sites = gap_sites(rooms), rng = random.new(seed)
  rng.shuffle(edit sites)
  Puzzle.of(rooms, try choose_gaps(rooms, sites, first_pools(rooms), count))
}

// The most gaps that the drawing has a place for, up to `wanted`.
pub fn most_gaps(rooms: Regions, wanted: Size) -> Size {
  sites = gap_sites(rooms)
  for count in reverse 1..=wanted {
    if choose_gaps(rooms, sites, first_pools(rooms), count) is not none { return count }
  }

  0
}

// Rooms that already leak into each other are in the same pool. A gap always joins two pools, so
// that none is hidden behind a leak that another one makes.
fn first_pools(rooms: Regions) -> List<Int> { List.filled_by(rooms.count(), room => room) }

fn joins_two_pools(rooms: Regions, pool_of: [Int], site: Pixel) -> Bool {
  sides = rooms.beside(site)
  pool_of[sides[0]] != pool_of[sides[1]]
}

fn pools_after(rooms: Regions, pool_of: [Int], gap: Pixel) -> List<Int> {
  sides = rooms.beside(gap)
  pool_of.map(pool => if pool == pool_of[sides[1]] { pool_of[sides[0]] } else { pool })
}

// Takes the first site that will do for each gap, unless that leaves no place for the others. Then
// it only has to try that site's neighbors, since any choice that has none of those would still
// work with the first site swapped in. So it tries at most three sites for each gap.
fn choose_gaps(rooms: Regions, sites: [Pixel], pool_of: [Int], count: Size) -> List<Pixel>? {
  claim if result is some(gaps) { gaps.size == count and could_be_gaps(rooms, gaps) }

  if count == 0 { return [] }
  useful = sites.filter(site => joins_two_pools(rooms, pool_of, site))
  first = try useful.first()
  for site in useful {
    if site != first and not share_edge(site, first) { continue }
    others = useful.filter(other => not share_edge(other, site))
    if choose_gaps(rooms, others, pools_after(rooms, pool_of, site), count - 1) is some(rest) {
      return [site] + rest
    }
  }

  none
}
