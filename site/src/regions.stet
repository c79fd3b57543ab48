// Divides the open pixels into the regions that paint can't get out of.
import ./flood { fill, is_joined, true_area }
import ./grid { Mask, Pixel, neighbors, pixel_count, share_edge }

// Regions are numbered from 0, in the order of their first pixels.
pub type Regions {
  pub readonly walls: Mask,
  pub readonly region_of: [Size?; pixel_count],
  pub readonly members: List<List<Pixel>>,
}
  claim every pixel: Pixel { (@region_of[pixel] is none) == @walls[pixel] }
  claim agrees_with_paint(@walls, @region_of)
  claim has_true_sizes(@walls, @region_of, @members)
  claim has_true_members(@region_of, @members)

// Two pixels have the same number just if paint gets from one to the other.
pub spec fn agrees_with_paint(walls: Mask, region_of: [Size?; pixel_count]) -> Bool {
  every a: Pixel {
    every b: Pixel {
      if region_of[a] is not none { (region_of[a] == region_of[b]) == is_joined(walls, a, b) }
    }
  }
}

pub spec fn has_true_sizes(
  walls: Mask,
  region_of: [Size?; pixel_count],
  members: [List<Pixel>],
) -> Bool {
  every pixel: Pixel {
    if region_of[pixel] is some(region) {
      region < members.size and members[region].size == true_area(walls, pixel)
    }
  }
}

// Each region lists just the pixels that have its number.
pub spec fn has_true_members(region_of: [Size?; pixel_count], members: [List<Pixel>]) -> Bool {
  every region, pixels in members {
    not pixels.is_empty()
      and every pixel: Pixel { pixels.has(pixel) == (region_of[pixel] == region) }
  }
}

pub fn Regions.new(walls: Mask) -> Regions {
  claim result.walls == walls

  var region_of: [Size?; pixel_count] = [none; pixel_count], members = List<List<Pixel>>()
  for start in 0..pixel_count {
    // Each region is numbered whole, so the numbers that have been given are already right.
    invariant agrees_with_paint(walls, region_of)
    invariant has_true_sizes(walls, region_of, members)

    if walls[start] or region_of[start] is not none { continue }
    filled = fill(walls, start)
    proof flood.joins_itself(walls, start)
    proof flood.is_one_region(walls, start)
    number(edit region_of, filled, members.size)
    members.push(filled)
  }

  Regions { walls, region_of, members }
}

fn number(edit region_of: [Size?; pixel_count], pixels: [Pixel], region: Size) {
  claim every pixel: Pixel {
    region_of[pixel] == if pixels.has(pixel) { some(region) } else { (old region_of)[pixel] }
  }

  for pixel in pixels { region_of[pixel] = region }
}

pub fn Regions.count(self) -> Size { @members.size }

pub fn Regions.size_of(self, region: Size) -> Size { @members[region].size }

// Every size in order, as in "1500, 64".
pub fn Regions.sizes_in_words(self) -> Text { @members.map(it => "{it.size}").join(", ") }

// The regions that share an edge with a pixel, in order and once each.
pub fn Regions.beside(self, pixel: Pixel) -> List<Size> {
  claim every region: Size {
    result.has(region) == any next: Pixel { share_edge(pixel, next) and @region_of[next] == region }
  }

  claim every later in 1..result.size { result[later - 1] < result[later] }

  var found = List<Size>()
  around = neighbors(pixel)
  for at, next in around {
    invariant every region: Size {
      found.has(region) == any i in 0..at { @region_of[around[i]] == region }
    }

    invariant every j in 0..found.size {
      every i in 0..j { found[i] != found[j] }
    }

    if @region_of[next] is some(region) and not found.has(region) { found.push(region) }
  }

  found.sort()
  found
}

// Whether this is a wall with two different regions along its edges, so that it could be a gap.
pub fn Regions.is_divided_by(self, pixel: Pixel) -> Bool {
  claim result == divides(@walls, pixel)

  open = neighbors(pixel).filter(next => not @walls[next])
  @walls[pixel] and open.any(a => open.any(b => @region_of[a] != @region_of[b]))
}

pub spec fn divides(walls: Mask, pixel: Pixel) -> Bool {
  if not walls[pixel] { return false }
  any a: Pixel {
    any b: Pixel {
      share_edge(pixel, a)
        and share_edge(pixel, b)
        and not walls[a]
        and not walls[b]
        and not is_joined(walls, a, b)
    }
  }
}

pub proof fn a_wall_with_two_sides_divides(regions: Regions, pixel: Pixel) {
  require regions.walls[pixel] and regions.beside(pixel).size == 2
  claim divides(regions.walls, pixel)

  sides = regions.beside(pixel)
  prove sides.has(sides[0]) and sides.has(sides[1]) and sides[0] != sides[1]
}
