part of planting

spec fn are_sites(rooms: Regions, pixels: [Pixel]) -> Bool {
  every pixel in pixels { rooms.walls[pixel] and rooms.beside(pixel).size == 2 }
}

// The pool of a site's first room, or of its second.
spec fn pool_beside(rooms: Regions, pool_of: [Int], site: Pixel, side: Int) -> Int {
  pool_of.get(rooms.beside(site).get(side) else 0) else 0
}

spec fn is_between_pools(rooms: Regions, pool_of: [Int], site: Pixel) -> Bool {
  pool_beside(rooms, pool_of, site, 0) != pool_beside(rooms, pool_of, site, 1)
}

spec fn merged(rooms: Regions, pool_of: [Int], gap: Pixel) -> [Int] {
  (kept, lost) = (pool_beside(rooms, pool_of, gap, 0), pool_beside(rooms, pool_of, gap, 1))
  pool_of.map(pool => if pool == lost { kept } else { pool })
}

proof fn sides_are_rooms(rooms: Regions, site: Pixel) {
  require rooms.beside(site).size == 2
  claim rooms.beside(site)[0] < rooms.count() and rooms.beside(site)[1] < rooms.count()
}

// Each gap joins two pools that the gaps before it have left apart.
spec fn join_in_turn(rooms: Regions, pool_of: [Int], gaps: [Pixel]) -> Bool {
  gap = gaps.first() else return true
  is_between_pools(rooms, pool_of, gap)
    and join_in_turn(rooms, merged(rooms, pool_of, gap), gaps[1..])
}

spec fn is_choice(rooms: Regions, sites: [Pixel], pool_of: [Int], gaps: [Pixel]) -> Bool {
  (every gap in gaps { sites.has(gap) })
    and (every a in gaps {
      every b in gaps { not share_edge(a, b) }
    })
    and join_in_turn(rooms, pool_of, gaps)
}

spec fn has_choice(rooms: Regions, sites: [Pixel], pool_of: [Int], count: Int) -> Bool {
  any gaps: List<Pixel> {
    gaps.size == count and is_choice(rooms, sites, pool_of, gaps)
  }
}

// Rooms that are pooled in `few` are pooled in `many` too.
spec fn pools_no_more(few: [Int], many: [Int]) -> Bool {
  few.size == many.size and every a in 0..few.size {
    every b in 0..few.size {
      if few[a] == few[b] { many[a] == many[b] }
    }
  }
}

proof fn fewer_leaks_do_no_harm(rooms: Regions, few: [Int], many: [Int], gaps: [Pixel]) {
  require many.size == rooms.count() and are_sites(rooms, gaps)
  require pools_no_more(few, many) and join_in_turn(rooms, many, gaps)
  claim join_in_turn(rooms, few, gaps)
  decreases gaps.size

  gap = gaps.first() else return
  fewer_leaks_do_no_harm(rooms, merged(rooms, few, gap), merged(rooms, many, gap), gaps[1..])
}

proof fn each_is_between_pools(rooms: Regions, pool_of: [Int], gaps: [Pixel]) {
  require pool_of.size == rooms.count() and are_sites(rooms, gaps)
  require join_in_turn(rooms, pool_of, gaps)
  claim every gap in gaps { is_between_pools(rooms, pool_of, gap) }
  claim every j in 0..gaps.size {
    every i in 0..j { rooms.beside(gaps[i]) != rooms.beside(gaps[j]) }
  }

  decreases gaps.size

  gap = gaps.first() else return
  sides_are_rooms(rooms, gap)
  each_is_between_pools(rooms, merged(rooms, pool_of, gap), gaps[1..])
}

// The gaps without one of them, to make way for `site`. That's the one which would close a ring
// with it, or else the last.
spec fn make_way(rooms: Regions, pool_of: [Int], gaps: [Pixel], site: Pixel) -> [Pixel] {
  if gaps.size <= 1 { return [] }
  after = merged(rooms, pool_of, gaps[0])
  if not is_between_pools(rooms, after, site) { return gaps[1..] }
  [gaps[0]] + make_way(rooms, after, gaps[1..], site)
}

proof fn any_site_can_be_swapped_in(rooms: Regions, pool_of: [Int], gaps: [Pixel], site: Pixel) {
  require pool_of.size == rooms.count() and are_sites(rooms, gaps) and not gaps.is_empty()
  require rooms.walls[site] and rooms.beside(site).size == 2
  require join_in_turn(rooms, pool_of, gaps) and is_between_pools(rooms, pool_of, site)

  spec rest = make_way(rooms, pool_of, gaps, site)
  claim rest.size == gaps.size - 1 and every gap in rest { gaps.has(gap) }
  claim join_in_turn(rooms, merged(rooms, pool_of, site), rest)

  decreases gaps.size

  if gaps.size == 1 { return }
  sides_are_rooms(rooms, gaps[0])
  sides_are_rooms(rooms, site)
  (after_gap, after_site) = (merged(rooms, pool_of, gaps[0]), merged(rooms, pool_of, site))
  if is_between_pools(rooms, after_gap, site) {
    any_site_can_be_swapped_in(rooms, after_gap, gaps[1..], site)
    later = make_way(rooms, after_gap, gaps[1..], site)
    fewer_leaks_do_no_harm(
      rooms,
      merged(rooms, after_site, gaps[0]),
      merged(rooms, after_gap, site),
      later,
    )
  } else {
    fewer_leaks_do_no_harm(rooms, after_site, after_gap, gaps[1..])
  }
}

// A choice can be made to begin with any site that it has, or that's beside none of its gaps.
proof fn can_begin_with(
  rooms: Regions,
  sites: [Pixel],
  pool_of: [Int],
  gaps: [Pixel],
  site: Pixel,
) {
  require pool_of.size == rooms.count() and are_sites(rooms, sites) and not gaps.is_empty()
  require is_choice(rooms, sites, pool_of, gaps)
  require sites.has(site) and is_between_pools(rooms, pool_of, site)
  require every gap in gaps { not share_edge(gap, site) }
  claim can_go_on(rooms, sites, pool_of, site, gaps.size - 1)

  any_site_can_be_swapped_in(rooms, pool_of, gaps, site)
  prove is_choice(
    rooms,
    sites.filter(other => not share_edge(other, site)),
    merged(rooms, pool_of, site),
    make_way(rooms, pool_of, gaps, site),
  )
}

spec fn can_go_on(rooms: Regions, sites: [Pixel], pool_of: [Int], site: Pixel, count: Int) -> Bool {
  others = sites.filter(other => not share_edge(other, site))
  has_choice(rooms, others, merged(rooms, pool_of, site), count)
}

// If any choice fits, so does one that begins with the first useful site or a neighbor of that.
proof fn the_first_or_a_neighbor_will_do(
  rooms: Regions,
  sites: [Pixel],
  pool_of: [Int],
  gaps: [Pixel],
) {
  require pool_of.size == rooms.count() and are_sites(rooms, sites) and not gaps.is_empty()
  require is_choice(rooms, sites, pool_of, gaps)

  spec useful = sites.filter(site => is_between_pools(rooms, pool_of, site))
  claim any site in useful {
    (site == useful[0] or share_edge(site, useful[0]))
      and can_go_on(rooms, useful, pool_of, site, gaps.size - 1)
  }

  each_is_between_pools(rooms, pool_of, gaps)
  prove useful.has(gaps[0])
  site = gaps.first_where(gap => share_edge(gap, useful[0])) else useful[0]
  can_begin_with(rooms, useful, pool_of, gaps, site)
}

proof fn a_choice_could_be_gaps(rooms: Regions, sites: [Pixel], gaps: [Pixel]) {
  require are_sites(rooms, sites) and is_choice(rooms, sites, range_list(0, rooms.count()), gaps)
  claim could_be_gaps(rooms, gaps)

  each_is_between_pools(rooms, range_list(0, rooms.count()), gaps)
  prove every gap in gaps { regions.divides(rooms.walls, gap) } by {
    regions.a_wall_with_two_sides_divides(rooms, gap)
  }
}
