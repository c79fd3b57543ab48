part of planting

spec fn are_places(rooms: Regions, pixels: [Pixel]) -> Bool {
  every pixel in pixels { rooms.walls[pixel] and rooms.beside(pixel).size == 2 }
}

// The pool of a place's first room, or of its second.
spec fn pool_beside(rooms: Regions, pool_of: [Int], place: Pixel, side: Int) -> Int {
  pool_of.get(rooms.beside(place).get(side) else 0) else 0
}

spec fn is_between_pools(rooms: Regions, pool_of: [Int], place: Pixel) -> Bool {
  pool_beside(rooms, pool_of, place, 0) != pool_beside(rooms, pool_of, place, 1)
}

spec fn merged(rooms: Regions, pool_of: [Int], gap: Pixel) -> [Int] {
  (kept, lost) = (pool_beside(rooms, pool_of, gap, 0), pool_beside(rooms, pool_of, gap, 1))
  pool_of.map(pool => if pool == lost { kept } else { pool })
}

proof fn sides_are_rooms(rooms: Regions, place: Pixel) {
  require rooms.beside(place).size == 2
  claim rooms.beside(place)[0] < rooms.count() and rooms.beside(place)[1] < rooms.count()
}

// Each gap joins two pools that the gaps before it have left apart.
spec fn join_in_turn(rooms: Regions, pool_of: [Int], gaps: [Pixel]) -> Bool {
  gap = gaps.first() else return true
  is_between_pools(rooms, pool_of, gap)
    and join_in_turn(rooms, merged(rooms, pool_of, gap), gaps[1..])
}

spec fn is_choice(rooms: Regions, places: [Pixel], pool_of: [Int], gaps: [Pixel]) -> Bool {
  (every gap in gaps { places.has(gap) })
    and (every a in gaps {
      every b in gaps { not share_edge(a, b) }
    })
    and join_in_turn(rooms, pool_of, gaps)
}

spec fn has_choice(rooms: Regions, places: [Pixel], pool_of: [Int], count: Int) -> Bool {
  any gaps: List<Pixel> {
    gaps.size == count and is_choice(rooms, places, pool_of, gaps)
  }
}

// Rooms that are pooled in `few` are pooled in `many` too.
spec fn pools_no_more(few: [Int], many: [Int]) -> Bool {
  few.size == many.size and every a in 0..few.size {
    every b in 0..few.size {
      if few[a] == few[b] { many[a] == many[b] }
    }
  }
}

proof fn fewer_leaks_do_no_harm(rooms: Regions, few: [Int], many: [Int], gaps: [Pixel]) {
  require many.size == rooms.count() and are_places(rooms, gaps)
  require pools_no_more(few, many) and join_in_turn(rooms, many, gaps)
  claim join_in_turn(rooms, few, gaps)
  decreases gaps.size

  gap = gaps.first() else return
  fewer_leaks_do_no_harm(rooms, merged(rooms, few, gap), merged(rooms, many, gap), gaps[1..])
}

proof fn each_is_between_pools(rooms: Regions, pool_of: [Int], gaps: [Pixel]) {
  require pool_of.size == rooms.count() and are_places(rooms, gaps)
  require join_in_turn(rooms, pool_of, gaps)
  claim every gap in gaps { is_between_pools(rooms, pool_of, gap) }
  claim every j in 0..gaps.size {
    every i in 0..j { rooms.beside(gaps[i]) != rooms.beside(gaps[j]) }
  }

  decreases gaps.size

  gap = gaps.first() else return
  sides_are_rooms(rooms, gap)
  each_is_between_pools(rooms, merged(rooms, pool_of, gap), gaps[1..])
}

// The gaps without one of them, to make way for `place`. That's the one which would close a ring
// with it, or else the last.
spec fn make_way(rooms: Regions, pool_of: [Int], gaps: [Pixel], place: Pixel) -> [Pixel] {
  if gaps.size <= 1 { return [] }
  after = merged(rooms, pool_of, gaps[0])
  if not is_between_pools(rooms, after, place) { return gaps[1..] }
  [gaps[0]] + make_way(rooms, after, gaps[1..], place)
}

proof fn any_place_can_be_swapped_in(rooms: Regions, pool_of: [Int], gaps: [Pixel], place: Pixel) {
  require pool_of.size == rooms.count() and are_places(rooms, gaps) and not gaps.is_empty()
  require rooms.walls[place] and rooms.beside(place).size == 2
  require join_in_turn(rooms, pool_of, gaps) and is_between_pools(rooms, pool_of, place)

  spec rest = make_way(rooms, pool_of, gaps, place)
  claim rest.size == gaps.size - 1 and every gap in rest { gaps.has(gap) }
  claim join_in_turn(rooms, merged(rooms, pool_of, place), rest)

  decreases gaps.size

  if gaps.size == 1 { return }
  sides_are_rooms(rooms, gaps[0])
  sides_are_rooms(rooms, place)
  (after_gap, after_place) = (merged(rooms, pool_of, gaps[0]), merged(rooms, pool_of, place))
  if is_between_pools(rooms, after_gap, place) {
    any_place_can_be_swapped_in(rooms, after_gap, gaps[1..], place)
    later = make_way(rooms, after_gap, gaps[1..], place)
    fewer_leaks_do_no_harm(
      rooms,
      merged(rooms, after_place, gaps[0]),
      merged(rooms, after_gap, place),
      later,
    )
  } else {
    fewer_leaks_do_no_harm(rooms, after_place, after_gap, gaps[1..])
  }
}

// A choice can be made to begin with any place that it has, or that's beside none of its gaps.
proof fn can_begin_with(
  rooms: Regions,
  places: [Pixel],
  pool_of: [Int],
  gaps: [Pixel],
  place: Pixel,
) {
  require pool_of.size == rooms.count() and are_places(rooms, places) and not gaps.is_empty()
  require is_choice(rooms, places, pool_of, gaps)
  require places.has(place) and is_between_pools(rooms, pool_of, place)
  require every gap in gaps { not share_edge(gap, place) }
  claim can_go_on(rooms, places, pool_of, place, gaps.size - 1)

  any_place_can_be_swapped_in(rooms, pool_of, gaps, place)
  prove is_choice(
    rooms,
    places.filter(other => not share_edge(other, place)),
    merged(rooms, pool_of, place),
    make_way(rooms, pool_of, gaps, place),
  )
}

spec fn can_go_on(
  rooms: Regions,
  places: [Pixel],
  pool_of: [Int],
  place: Pixel,
  count: Int,
) -> Bool {
  others = places.filter(other => not share_edge(other, place))
  has_choice(rooms, others, merged(rooms, pool_of, place), count)
}

// If any choice fits, so does one that begins with the first useful place or a neighbor of that.
proof fn the_first_or_a_neighbor_will_do(
  rooms: Regions,
  places: [Pixel],
  pool_of: [Int],
  gaps: [Pixel],
) {
  require pool_of.size == rooms.count() and are_places(rooms, places) and not gaps.is_empty()
  require is_choice(rooms, places, pool_of, gaps)

  spec useful = places.filter(place => is_between_pools(rooms, pool_of, place))
  claim any place in useful {
    (place == useful[0] or share_edge(place, useful[0]))
      and can_go_on(rooms, useful, pool_of, place, gaps.size - 1)
  }

  each_is_between_pools(rooms, pool_of, gaps)
  prove useful.has(gaps[0])
  place = gaps.first_where(gap => share_edge(gap, useful[0])) else useful[0]
  can_begin_with(rooms, useful, pool_of, gaps, place)
}

proof fn a_choice_could_be_gaps(rooms: Regions, places: [Pixel], gaps: [Pixel]) {
  require are_places(rooms, places) and is_choice(rooms, places, range_list(0, rooms.count()), gaps)
  claim could_be_gaps(rooms, gaps)

  each_is_between_pools(rooms, range_list(0, rooms.count()), gaps)
  prove every gap in gaps { regions.divides(rooms.walls, gap) } by {
    regions.a_wall_with_two_sides_divides(rooms, gap)
  }
}
