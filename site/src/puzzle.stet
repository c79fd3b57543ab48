// The hidden drawing. Nothing can change a Puzzle once it's made, and only this file can see where
// its gaps are.
import ./flood { fill, is_joined, true_area }
import ./grid { Mask, Pixel, empty_mask, pixel_count, share_edge }
import ./regions { Regions, divides }

part proofs/puzzle

// `rooms` is the drawing as it was meant, and its walls are the outline that the player sees.
pub type Puzzle { pub readonly rooms: Regions, gaps: List<Pixel> }
  claim @gaps.size >= 1
  claim every gap in @gaps { divides(@rooms.walls, gap) }
  claim are_apart(@gaps)
  claim are_in_different_walls(@rooms, @gaps)

// Gaps are single pixels, so no two are the same or share an edge.
spec fn are_apart(gaps: [Pixel]) -> Bool {
  every j in 0..gaps.size {
    every i in 0..j { gaps[i] != gaps[j] and not share_edge(gaps[i], gaps[j]) }
  }
}

// Each gap is between just two rooms, and no two are between the same ones. The player is told
// this, and the dots and the pink rest on it.
pub spec fn are_in_different_walls(rooms: Regions, gaps: [Pixel]) -> Bool {
  every j in 0..gaps.size {
    rooms.beside(gaps[j]).size == 2
      and every i in 0..j { rooms.beside(gaps[i]) != rooms.beside(gaps[j]) }
  }
}

pub spec fn could_be_gaps(rooms: Regions, gaps: [Pixel]) -> Bool {
  are_apart(gaps)
    and are_in_different_walls(rooms, gaps)
    and every gap in gaps { divides(rooms.walls, gap) }
}

// Returns none unless each of these pixels would really be a leak, in a wall of its own.
pub fn Puzzle.of(rooms: Regions, gaps: [Pixel]) -> Puzzle? {
  claim (result is not none) == (gaps.size >= 1 and could_be_gaps(rooms, gaps))
  claim if result is some(puzzle) { identical(puzzle.rooms, rooms) and puzzle.gaps == gaps }

  if gaps.is_empty() { return none }
  for at, gap in gaps {
    sides = rooms.beside(gap)
    if not rooms.is_divided_by(gap) or sides.size != 2 { return none }
    if gaps[..at].any(other => rooms.beside(other) == sides) { return none }
    if gaps[..at].any(other => other == gap or share_edge(other, gap)) { return none }
  }

  Puzzle { rooms, gaps }
}

pub fn Puzzle.gap_count(self) -> Size { @gaps.size }

// What really stops paint: the outline without its gaps, and whatever the player has added.
pub fn Puzzle.real_walls(self, added: Mask) -> Mask {
  claim every pixel: Pixel {
    result[pixel] == (added[pixel] or (@rooms.walls[pixel] and not @gaps.has(pixel)))
  }

  var walls = added
  for pixel in 0..pixel_count {
    if @rooms.walls[pixel] and not @gaps.has(pixel) { walls[pixel] = true }
  }

  walls
}

// How many pixels a pour really fills.
pub fn Puzzle.measure(self, added: Mask, spot: Pixel) -> Size {
  claim result == true_area(@real_walls(added), spot)

  fill(@real_walls(added), spot).size
}

// Paint can't get from any room to another. This says nothing about where the patches are.
pub spec fn separates(outline: Mask, walls: Mask) -> Bool {
  every a: Pixel {
    every b: Pixel {
      if not outline[a] and not outline[b] and is_joined(walls, a, b) { is_joined(outline, a, b) }
    }
  }
}

pub fn Puzzle.is_sealed_by(self, patches: Mask) -> Bool {
  claim result == separates(@rooms.walls, @real_walls(patches))

  keeps_apart(@rooms, Regions(@real_walls(patches)))
}

// Whether each of the real regions has pixels of only one room.
fn keeps_apart(rooms: Regions, real: Regions) -> Bool {
  claim result == separates(rooms.walls, real.walls)

  var first_seen: List<Pixel?> = List.filled(real.count(), none)
  for pixel in 0..pixel_count {
    invariant every region, seen in first_seen {
      if seen is some(first) { not rooms.walls[first] and real.region_of[first] == region }
    }

    invariant every earlier in 0..pixel {
      if not rooms.walls[earlier] and real.region_of[earlier] is some(region) {
        first_seen[region] is some(first) and rooms.region_of[first] == rooms.region_of[earlier]
      }
    }

    region = real.region_of[pixel] else continue
    if rooms.walls[pixel] { continue }
    first = first_seen[region] else pixel
    if rooms.region_of[first] != rooms.region_of[pixel] { return false }
    first_seen[region] = first
  }

  prove every a: Pixel {
    every b: Pixel {
      if not rooms.walls[a] and not rooms.walls[b] and is_joined(real.walls, a, b) {
        is_joined(rooms.walls, a, b)
      }
    }
  } by {
    flood.is_one_region(real.walls, a)
  }

  true
}

// This gives the secret away, so it's for a game that's over.
pub fn Puzzle.reveal_gaps(self) -> List<Pixel> { @gaps }
