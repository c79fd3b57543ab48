part of puzzle

// Each gap is a real leak. Unless it or a pixel beside it is patched, paint gets from one room to
// another, whatever else is patched.
pub proof fn every_gap_leaks(puzzle: Puzzle, patches: Mask, gap: Pixel) {
  require puzzle.gaps.has(gap) and not patches[gap]
  require every next: Pixel {
    if share_edge(gap, next) { not patches[next] }
  }

  claim not puzzle.is_sealed_by(patches)

  outline = puzzle.rooms.walls
  walls = puzzle.real_walls(patches)
  prove every a: Pixel {
    every b: Pixel {
      if share_edge(gap, a) and share_edge(gap, b) and not outline[a] and not outline[b] {
        is_joined(walls, a, b)
      }
    }
  } by {
    // Paint steps from one side into the gap, and from there to the other side.
    flood.joins_next(walls, a, a, gap)
    flood.joins_next(walls, a, gap, b)
  }
}

// Every puzzle can be won. Patching the gaps does it, whatever else is patched too.
pub proof fn patching_the_gaps_wins(puzzle: Puzzle, patches: Mask) {
  require every gap in puzzle.gaps { patches[gap] }
  claim puzzle.is_sealed_by(patches)

  flood.more_walls_join_less(puzzle.rooms.walls, puzzle.real_walls(patches))
}

// Paint gets from this pixel to one that's beside the gap, without crossing the outline.
spec fn is_room_of(outline: Mask, pixel: Pixel, gap: Pixel) -> Bool {
  any next: Pixel { share_edge(gap, next) and is_joined(outline, pixel, next) }
}

// No two gaps are between the same rooms. This says so by where paint goes, and not by how the code
// numbers the rooms.
pub proof fn no_wall_has_two_gaps(puzzle: Puzzle, first: Size, second: Size, a: Pixel, b: Pixel) {
  require first < second < puzzle.gaps.size
  require every gap in [puzzle.gaps[first], puzzle.gaps[second]] {
    is_room_of(puzzle.rooms.walls, a, gap) and is_room_of(puzzle.rooms.walls, b, gap)
  }

  require not puzzle.rooms.walls[a] and not puzzle.rooms.walls[b]
  claim is_joined(puzzle.rooms.walls, a, b)

  rooms = puzzle.rooms
  (one, other) = (rooms.beside(puzzle.gaps[first]), rooms.beside(puzzle.gaps[second]))
  (some(room_a), some(room_b)) = (rooms.region_of[a], rooms.region_of[b]) else return
  prove one.has(room_a) and one.has(room_b) and other.has(room_a) and other.has(room_b)
  prove one.size == 2 and other.size == 2 and one != other
  prove one[0] < one[1] and other[0] < other[1]
  prove room_a == room_b
}
