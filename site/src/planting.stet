// Chooses which pixels a drawing secretly lacks.
import random
import ./grid { Pixel, pixel_count, share_edge }
import ./puzzle { Puzzle, could_be_gaps }
import ./regions { Regions }

part proofs/planting

// The pixels of the outline that could be gaps, which are those with a room on each side.
pub fn gap_sites(rooms: Regions) -> List<Pixel> {
  claim every pixel: Pixel {
    result.has(pixel) == (rooms.walls[pixel] and rooms.beside(pixel).size == 2)
  }

  var sites = List<Pixel>()
  for pixel in 0..pixel_count {
    if rooms.walls[pixel] and rooms.beside(pixel).size == 2 { sites.push(pixel) }
  }

  sites
}

// Some choice of so many sites has no two that share an edge, and none between rooms that the
// others join already.
pub spec fn has_places_for(rooms: Regions, count: Int) -> Bool {
  has_choice(rooms, gap_sites(rooms), range_list(0, rooms.count()), count)
}

// The same seed always gives the same gaps. Returns none if no choice of sites fits so many.
pub fn plant(rooms: Regions, count: Size, seed: Int) -> Puzzle? {
  claim (result is not none) == (count >= 1 and has_places_for(rooms, count))
  claim if result is some(puzzle) {
    puzzle.gap_count() == count and identical(puzzle.rooms, rooms)
  }

  var sites = gap_sites(rooms), rng = random.new(seed)
  rng.shuffle(edit sites)
  gaps = try choose_gaps(rooms, sites, first_pools(rooms), count)
  proof a_choice_could_be_gaps(rooms, sites, gaps)
  Puzzle.of(rooms, gaps)
}

// The most gaps that the drawing has a place for, up to `wanted`.
pub fn most_gaps(rooms: Regions, wanted: Size) -> Size {
  claim result <= wanted and (result == 0 or has_places_for(rooms, result))
  claim every count in result + 1..=wanted { not has_places_for(rooms, count) }

  sites = gap_sites(rooms)
  for count in reverse 1..=wanted {
    if choose_gaps(rooms, sites, first_pools(rooms), count) is not none { return count }
  }

  0
}

// Rooms that already leak into each other are in the same pool. A gap always joins two pools, so
// that none is hidden behind a leak that another one makes.
fn first_pools(rooms: Regions) -> List<Int> {
  claim result == range_list(0, rooms.count())

  List.filled_by(rooms.count(), room => room)
}

fn joins_two_pools(rooms: Regions, pool_of: [Int], site: Pixel) -> Bool {
  claim result == is_between_pools(rooms, pool_of, site)

  sides = rooms.beside(site)
  pool_of[sides[0]] != pool_of[sides[1]]
}

fn pools_after(rooms: Regions, pool_of: [Int], gap: Pixel) -> List<Int> {
  claim result == merged(rooms, pool_of, gap)

  sides = rooms.beside(gap)
  pool_of.map(pool => if pool == pool_of[sides[1]] { pool_of[sides[0]] } else { pool })
}

// Takes the first site that will do for each gap, unless that leaves no place for the others. Then
// it only has to try that site's neighbors, since any choice that has none of those would still
// work with the first site swapped in. So it tries at most three sites for each gap.
fn choose_gaps(rooms: Regions, sites: [Pixel], pool_of: [Int], count: Size) -> List<Pixel>? {
  proved require pool_of.size == rooms.count() and are_sites(rooms, sites)
  claim if result is some(gaps) {
    gaps.size == count and is_choice(rooms, sites, pool_of, gaps)
  } else {
    not has_choice(rooms, sites, pool_of, count)
  }

  if count == 0 { return [] }
  useful = sites.filter(site => joins_two_pools(rooms, pool_of, site))
  prove every gaps: List<Pixel> {
    if gaps.size == count and is_choice(rooms, sites, pool_of, gaps) {
      any site in useful {
        (site == useful[0] or share_edge(site, useful[0]))
          and can_go_on(rooms, useful, pool_of, site, count - 1)
      }
    }
  } by {
    the_first_or_a_neighbor_will_do(rooms, sites, pool_of, gaps)
  }

  first = try useful.first()
  for at, site in useful {
    invariant every tried in useful[..at] {
      if tried == first or share_edge(tried, first) {
        not can_go_on(rooms, useful, pool_of, tried, count - 1)
      }
    }

    if site != first and not share_edge(site, first) { continue }
    others = useful.filter(other => not share_edge(other, site))
    if choose_gaps(rooms, others, pools_after(rooms, pool_of, site), count - 1) is some(rest) {
      return [site] + rest
    }
  }

  none
}
