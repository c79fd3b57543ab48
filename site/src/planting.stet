// Chooses which pixels a drawing secretly lacks.
import random
import ./grid { Pixel, pixel_count, share_edge }
import ./puzzle { Puzzle, could_be_gaps }
import ./regions { Regions }

part proofs/planting

// A place is a pixel of the outline that could be a gap, since it has a room on each side.
pub fn gap_places(rooms: Regions) -> List<Pixel> {
  claim every pixel: Pixel {
    result.has(pixel) == (rooms.walls[pixel] and rooms.beside(pixel).size == 2)
  }

  var places = List<Pixel>()
  for pixel in 0..pixel_count {
    if rooms.walls[pixel] and rooms.beside(pixel).size == 2 { places.push(pixel) }
  }

  places
}

// Some choice of so many places has no two that share an edge, and none between rooms that the
// others join already.
pub spec fn has_places_for(rooms: Regions, count: Int) -> Bool {
  has_choice(rooms, gap_places(rooms), range_list(0, rooms.count()), count)
}

// The same seed always gives the same gaps. Returns none if no choice of places fits so many.
pub fn plant(rooms: Regions, count: Size, seed: Int) -> Puzzle? {
  claim (result is not none) == (count >= 1 and has_places_for(rooms, count))
  claim if result is some(puzzle) {
    puzzle.gap_count() == count and identical(puzzle.rooms, rooms)
  }

  var places = gap_places(rooms), rng = random.new(seed)
  rng.shuffle(edit places)
  gaps = try choose_gaps(rooms, places, first_pools(rooms), count)
  proof a_choice_could_be_gaps(rooms, places, gaps)
  Puzzle.of(rooms, gaps)
}

// The most gaps that the drawing has a place for, up to `wanted`.
pub fn most_gaps(rooms: Regions, wanted: Size) -> Size {
  claim result <= wanted and (result == 0 or has_places_for(rooms, result))
  claim every count in result + 1..=wanted { not has_places_for(rooms, count) }

  places = gap_places(rooms)
  for count in reverse 1..=wanted {
    if choose_gaps(rooms, places, first_pools(rooms), count) is not none { return count }
  }

  0
}

// Rooms that already leak into each other are in the same pool. A gap always joins two pools, so
// that none is hidden behind a leak that another one makes.
fn first_pools(rooms: Regions) -> List<Int> {
  claim result == range_list(0, rooms.count())

  List.filled_by(rooms.count(), room => room)
}

fn joins_two_pools(rooms: Regions, pool_of: [Int], place: Pixel) -> Bool {
  claim result == is_between_pools(rooms, pool_of, place)

  sides = rooms.beside(place)
  pool_of[sides[0]] != pool_of[sides[1]]
}

fn pools_after(rooms: Regions, pool_of: [Int], gap: Pixel) -> List<Int> {
  claim result == merged(rooms, pool_of, gap)

  sides = rooms.beside(gap)
  pool_of.map(pool => if pool == pool_of[sides[1]] { pool_of[sides[0]] } else { pool })
}

// Takes the first place that will do for each gap, unless that leaves none for the others. Then
// it only has to try that place's neighbors, since any choice that has none of those would still
// work with the first place swapped in. So it tries at most three places for each gap.
fn choose_gaps(rooms: Regions, places: [Pixel], pool_of: [Int], count: Size) -> List<Pixel>? {
  proved require pool_of.size == rooms.count() and are_places(rooms, places)
  claim if result is some(gaps) {
    gaps.size == count and is_choice(rooms, places, pool_of, gaps)
  } else {
    not has_choice(rooms, places, pool_of, count)
  }

  if count == 0 { return [] }
  useful = places.filter(place => joins_two_pools(rooms, pool_of, place))
  prove every gaps: List<Pixel> {
    if gaps.size == count and is_choice(rooms, places, pool_of, gaps) {
      any place in useful {
        (place == useful[0] or share_edge(place, useful[0]))
          and can_go_on(rooms, useful, pool_of, place, count - 1)
      }
    }
  } by {
    the_first_or_a_neighbor_will_do(rooms, places, pool_of, gaps)
  }

  first = try useful.first()
  for at, place in useful {
    invariant every tried in useful[..at] {
      if tried == first or share_edge(tried, first) {
        not can_go_on(rooms, useful, pool_of, tried, count - 1)
      }
    }

    if place != first and not share_edge(place, first) { continue }
    others = useful.filter(other => not share_edge(other, place))
    if choose_gaps(rooms, others, pools_after(rooms, pool_of, place), count - 1) is some(rest) {
      return [place] + rest
    }
  }

  none
}
