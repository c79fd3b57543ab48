part of flood

// Paint has gone from this pixel to all of its open neighbors.
spec fn has_spread(walls: Mask, is_wet: Mask, pixel: Pixel) -> Bool {
  every next: Pixel {
    if share_edge(pixel, next) { walls[next] or is_wet[next] }
  }
}

spec fn lists_each_once(filled: [Pixel], is_wet: Mask) -> Bool {
  filled.size == is_wet.count(it => it)
    and every pixel: Pixel { is_wet[pixel] == filled.has(pixel) }
}

pub proof fn joins_itself(walls: Mask, pixel: Pixel) {
  claim is_joined(walls, pixel, pixel) == not walls[pixel]
}

pub proof fn joins_next(walls: Mask, from: Pixel, last: Pixel, to: Pixel) {
  require is_joined(walls, from, last) and share_edge(last, to) and not walls[to]
  claim is_joined(walls, from, to)

  prove every steps: Steps {
    if reaches(walls, from, last, steps.count) { is_joined(walls, from, to) }
  } by {
    joins_in(walls, from, to, Steps { count: max(steps.count, 0) + 1 })
  }
}

proof fn joins_in(walls: Mask, from: Pixel, to: Pixel, steps: Steps) {
  require reaches(walls, from, to, steps.count)
  claim is_joined(walls, from, to)
}

// Once paint can spread no further, it's everywhere that it could ever get to.
proof fn settled_paint_is_complete(walls: Mask, start: Pixel, is_wet: Mask) {
  require walls[start] or is_wet[start]
  require every pixel: Pixel {
    if is_wet[pixel] { has_spread(walls, is_wet, pixel) }
  }

  claim every pixel: Pixel {
    if is_joined(walls, start, pixel) { is_wet[pixel] }
  }

  prove every steps: Steps {
    every pixel: Pixel {
      if reaches(walls, start, pixel, steps.count) { is_wet[pixel] }
    }
  } by {
    is_complete_within(walls, start, is_wet, steps.count)
  }
}

proof fn is_complete_within(walls: Mask, start: Pixel, is_wet: Mask, steps: Int) {
  require walls[start] or is_wet[start]
  require every pixel: Pixel {
    if is_wet[pixel] { has_spread(walls, is_wet, pixel) }
  }

  claim every pixel: Pixel {
    if reaches(walls, start, pixel, steps) { is_wet[pixel] }
  }

  decreases max(steps, 0)

  if steps > 0 {
    is_complete_within(walls, start, is_wet, steps - 1)
    prove every to: Pixel {
      every last: Pixel {
        if share_edge(last, to) and reaches(walls, start, last, steps - 1) {
          walls[to] or is_wet[to]
        }
      }
    }
  }
}

// All that's joined to `start` is open, is joined to the same pixels, and fills the same area.
pub proof fn is_one_region(walls: Mask, start: Pixel) {
  claim every a: Pixel {
    if is_joined(walls, start, a) {
      not walls[a] and is_joined(walls, a, start) and true_area(walls, a) == true_area(walls, start)
    }
  }

  claim every a: Pixel {
    every b: Pixel {
      if is_joined(walls, start, a) {
        is_joined(walls, a, b) == is_joined(walls, start, b)
          and is_joined(walls, b, a) == is_joined(walls, start, b)
      }
    }
  }

  prove every a: Pixel {
    every b: Pixel { is_joined(walls, a, b) == is_joined(walls, b, a) }
  } by {
    joins_back(walls, a, b)
  }

  prove every a: Pixel {
    every b: Pixel {
      if is_joined(walls, start, a) { is_joined(walls, a, b) == is_joined(walls, start, b) }
    }
  } by {
    joins_through(walls, start, a, b)
  }
}

pub proof fn joins_through(walls: Mask, a: Pixel, b: Pixel, c: Pixel) {
  claim if is_joined(walls, a, b) and is_joined(walls, b, c) { is_joined(walls, a, c) }

  prove every steps: Steps {
    if is_joined(walls, a, b) and reaches(walls, b, c, steps.count) { is_joined(walls, a, c) }
  } by {
    joins_through_within(walls, a, b, c, steps.count)
  }
}

proof fn joins_through_within(walls: Mask, a: Pixel, b: Pixel, c: Pixel, steps: Int) {
  require is_joined(walls, a, b) and reaches(walls, b, c, steps)
  claim is_joined(walls, a, c)
  decreases max(steps, 0)

  if b == c { return }
  prove every last: Pixel {
    if share_edge(last, c) and reaches(walls, b, last, steps - 1) { is_joined(walls, a, c) }
  } by {
    joins_through_within(walls, a, b, last, steps - 1)
    joins_next(walls, a, last, c)
  }
}

proof fn joins_back(walls: Mask, a: Pixel, b: Pixel) {
  claim if is_joined(walls, a, b) { is_joined(walls, b, a) }

  prove every steps: Steps {
    if reaches(walls, a, b, steps.count) { is_joined(walls, b, a) }
  } by {
    joins_back_within(walls, a, b, steps.count)
  }
}

proof fn joins_back_within(walls: Mask, a: Pixel, b: Pixel, steps: Int) {
  require reaches(walls, a, b, steps)
  claim is_joined(walls, b, a)
  decreases max(steps, 0)

  if a == b { return }
  prove every last: Pixel {
    if share_edge(last, b) and reaches(walls, a, last, steps - 1) { is_joined(walls, b, a) }
  } by {
    joins_back_within(walls, a, last, steps - 1)
    joins_through(walls, b, last, a)
  }
}

// Adding walls never lets paint go anywhere new.
pub proof fn more_walls_join_less(fewer: Mask, more: Mask) {
  require every pixel: Pixel {
    if fewer[pixel] { more[pixel] }
  }

  claim every a: Pixel {
    every b: Pixel {
      if is_joined(more, a, b) { is_joined(fewer, a, b) }
    }
  }

  prove every steps: Steps {
    every a: Pixel {
      every b: Pixel {
        if reaches(more, a, b, steps.count) { is_joined(fewer, a, b) }
      }
    }
  } by {
    joins_less_within(fewer, more, a, b, steps.count)
  }
}

proof fn joins_less_within(fewer: Mask, more: Mask, a: Pixel, b: Pixel, steps: Int) {
  require every pixel: Pixel {
    if fewer[pixel] { more[pixel] }
  }

  require reaches(more, a, b, steps)
  claim is_joined(fewer, a, b)
  decreases max(steps, 0)

  if a == b { return }
  prove every last: Pixel {
    if share_edge(last, b) and reaches(more, a, last, steps - 1) { is_joined(fewer, a, b) }
  } by {
    joins_less_within(fewer, more, a, last, steps - 1)
    joins_next(fewer, a, last, b)
  }
}
