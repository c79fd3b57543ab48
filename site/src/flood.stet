// The paint bucket.
import ./grid { Mask, Pixel, empty_mask, neighbors, pixel_count, share_edge }

part proofs/flood

// Whether paint gets from one pixel to another in at most this many steps. Each step crosses a
// shared edge, and none lands on a wall.
spec fn reaches(walls: Mask, from: Pixel, to: Pixel, steps: Int) -> Bool {
  decreases max(steps, 0)

  if walls[to] { return false }
  if from == to { return true }
  steps > 0 and any last: Pixel {
    share_edge(last, to) and reaches(walls, from, last, steps - 1)
  }
}

spec data Steps { count: Int }

// Whether paint ever gets from one pixel to another. Every rule of the game is stated with this.
pub spec fn is_joined(walls: Mask, from: Pixel, to: Pixel) -> Bool {
  opaque

  any steps: Steps { reaches(walls, from, to, steps.count) }
}

// How many pixels paint gets to from `start`.
pub spec fn true_area(walls: Mask, start: Pixel) -> Int {
  range_list(0, pixel_count)
    .count(pixel => 0 <= pixel < pixel_count and is_joined(walls, start, pixel))
}

// The pixels that paint fills when it's poured at `start`, nearest first.
pub fn fill(walls: Mask, start: Pixel) -> List<Pixel> {
  claim every pixel: Pixel { result.has(pixel) == is_joined(walls, start, pixel) }
  claim result.size == true_area(walls, start)

  var filled = List<Pixel>(), is_wet = empty_mask(), done: Size = 0
  if not walls[start] {
    is_wet[start] = true
    filled.push(start)
  }

  while done < filled.size {
    // Paint only gets where it should, and has gone on from each pixel that's done.
    invariant every pixel in filled { is_joined(walls, start, pixel) }
    invariant every i in 0..done { has_spread(walls, is_wet, filled[i]) }

    from = filled[done]
    around = neighbors(from)
    for at, next in around {
      invariant lists_each_once(filled, is_wet)
      invariant every pixel in filled { is_joined(walls, start, pixel) }
      invariant every i in 0..done { has_spread(walls, is_wet, filled[i]) }
      invariant every i in 0..at { walls[around[i]] or is_wet[around[i]] }

      if walls[next] or is_wet[next] { continue }
      proof joins_next(walls, start, from, next)
      is_wet[next] = true
      filled.push(next)
    }

    done += 1
  }

  proof settled_paint_is_complete(walls, start, is_wet)
  filled
}
