part of puzzle

// Each gap is a real leak. Unless it or a pixel beside it is patched, paint gets from one room to
// another, whatever else is patched.
pub proof fn every_gap_leaks(puzzle: Puzzle, patches: Mask, gap: Pixel) {
  require puzzle.gaps.has(gap) and not patches[gap]
  require every next: Pixel {
    if share_edge(gap, next) { not patches[next] }
  }

  claim not puzzle.is_sealed_by(patches)

  outline = puzzle.rooms.walls
  walls = puzzle.real_walls(patches)
  prove every a: Pixel {
    every b: Pixel {
      if share_edge(gap, a) and share_edge(gap, b) and not outline[a] and not outline[b] {
        is_joined(walls, a, b)
      }
    }
  } by {
    // Paint steps from one side into the gap, and from there to the other side.
    flood.joins_next(walls, a, a, gap)
    flood.joins_next(walls, a, gap, b)
  }
}

// Every puzzle can be won. Patching the gaps does it, whatever else is patched too.
pub proof fn patching_the_gaps_wins(puzzle: Puzzle, patches: Mask) {
  require every gap in puzzle.gaps { patches[gap] }
  claim puzzle.is_sealed_by(patches)

  flood.more_walls_join_less(puzzle.rooms.walls, puzzle.real_walls(patches))
}
