part of flood

// Paint has gone from this pixel to all of its open neighbors.
spec fn has_spread(walls: Mask, is_wet: Mask, pixel: Pixel) -> Bool {
  every next: Pixel {
    if share_edge(pixel, next) { walls[next] or is_wet[next] }
  }
}

spec fn lists_each_once(filled: [Pixel], is_wet: Mask) -> Bool {
  filled.size == is_wet.count(it => it)
    and every pixel: Pixel { is_wet[pixel] == filled.has(pixel) }
}

pub proof fn joins_itself(walls: Mask, pixel: Pixel) {
  claim is_joined(walls, pixel, pixel) == not walls[pixel]

  prove walls[pixel] or reaches(walls, pixel, pixel, Steps { count: 0 }.count)
}

pub proof fn joins_next(walls: Mask, from: Pixel, last: Pixel, to: Pixel) {
  require is_joined(walls, from, last) and share_edge(last, to) and not walls[to]
  claim is_joined(walls, from, to)

  prove every steps: Steps {
    if reaches(walls, from, last, steps.count) { is_joined(walls, from, to) }
  } by {
    joins_in(walls, from, to, Steps { count: max(steps.count, 0) + 1 })
  }
}

proof fn joins_in(walls: Mask, from: Pixel, to: Pixel, steps: Steps) {
  require reaches(walls, from, to, steps.count)
  claim is_joined(walls, from, to)
}

// Once paint can spread no further, it's everywhere that it could ever get to.
proof fn settled_paint_is_complete(walls: Mask, start: Pixel, is_wet: Mask) {
  require walls[start] or is_wet[start]
  require every pixel: Pixel {
    if is_wet[pixel] { has_spread(walls, is_wet, pixel) }
  }

  claim every pixel: Pixel {
    if is_joined(walls, start, pixel) { is_wet[pixel] }
  }

  prove every steps: Steps {
    every pixel: Pixel {
      if reaches(walls, start, pixel, steps.count) { is_wet[pixel] }
    }
  } by {
    is_complete_within(walls, start, is_wet, steps.count)
  }
}

proof fn is_complete_within(walls: Mask, start: Pixel, is_wet: Mask, steps: Int) {
  require walls[start] or is_wet[start]
  require every pixel: Pixel {
    if is_wet[pixel] { has_spread(walls, is_wet, pixel) }
  }

  claim every pixel: Pixel {
    if reaches(walls, start, pixel, steps) { is_wet[pixel] }
  }

  decreases max(steps, 0)

  if steps > 0 {
    is_complete_within(walls, start, is_wet, steps - 1)
    prove every to: Pixel {
      every last: Pixel {
        if share_edge(last, to) and reaches(walls, start, last, steps - 1) {
          walls[to] or is_wet[to]
        }
      }
    } by {
      prove has_spread(walls, is_wet, last)
    }
  }
}

proof fn counts_the_area(walls: Mask, start: Pixel, filled: [Pixel], is_wet: Mask) {
  require lists_each_once(filled, is_wet)
  require every pixel: Pixel { is_wet[pixel] == is_joined(walls, start, pixel) }
  claim filled.size == true_area(walls, start)
}
