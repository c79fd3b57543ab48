// Finds the ways in which one pour could have come to its number. A basin is a region that the
// player can see, which is a room, or the part of one that dams have cut off.
import ./game { Pour }
import ./grid { Pixel }
import ./regions { Regions }

// A maze of dams can allow millions of sums, so the search gives up after this many tries.
const max_tries = 100_000

// A door is all the pixels where a gap would open onto the same basins. The pour can't tell those
// apart. A door with only one basin is a dead end, where just the gap itself would fill.
pub data Door { basins: List<Size>, pixels: List<Pixel> }

// The basins that got wet, from the first on, and the door of each gap that did.
pub data Sum { basins: List<Size>, doors: List<Size> }

// Groups the pixels that may be gaps into doors, leaving out those that the pour had covered.
pub fn find_doors(basins: Regions, pour: Pour, places: [Pixel]) -> List<Door> {
  is_covered = pour.marks.mask()
  var groups = Map<List<Size>, List<Pixel>>()
  for place in places {
    if not is_covered[place] { groups.get_or_insert(basins.beside(place), []).push(place) }
  }

  groups.map((sides, pixels) => Door { basins: sides, pixels })
}

// Every sum that gives the pour's area with at most `gap_count` gaps, or none if there were too
// many to try.
pub fn find_sums(basins: Regions, doors: [Door], pour: Pour, gap_count: Size) -> List<Sum>? {
  first = basins.region_of[pour.spot] else panic("paint was poured on a wall")
  var search = Search { sizes: basins.members.map(it => it.size), doors, gap_count }
  search.extend(
    Sum { basins: [first], doors: [] },
    search.doors_reached([first], []),
    pour.area - basins.size_of(first),
  )
  if search.tries > max_tries { none } else { search.found }
}

type Search {
  sizes: List<Size>,
  doors: [Door],
  gap_count: Size,
  found: List<Sum> = [],
  tries: Int = 0,
}

// Tries each of the `choices` as the next gap, while `rest` pixels are still unexplained. A door
// that has been passed over is never chosen later, so no sum is found twice.
fn Search.extend(edit self, sum: Sum, choices: [Size], rest: Int) {
  if rest == 0 { return @found.push(sum) }
  if sum.doors.size == @gap_count { return }

  for at, door in choices {
    @tries += 1
    if @tries > max_tries { return }
    if sum.doors.count(it => it == door) == @doors[door].pixels.size { continue }

    opened = @doors[door].basins.filter(basin => not sum.basins.has(basin))
    filled = 1 + opened.sum(basin => @sizes[basin])
    if filled > rest { continue }
    longer = Sum { basins: copy sum.basins + opened, doors: copy sum.doors + [door] }
    @extend(longer, choices[at..] + @doors_reached(opened, sum.basins), rest - filled)
  }
}

// The doors that paint first comes to when it goes on from the `wet` basins to the `opened` ones.
fn Search.doors_reached(self, opened: [Size], wet: [Size]) -> List<Size> {
  var reached = List<Size>()
  for at, door in @doors {
    if door.opens_onto(opened) and not door.opens_onto(wet) { reached.push(at) }
  }

  reached
}

pub fn Door.opens_onto(self, basins: [Size]) -> Bool { @basins.any(basin => basins.has(basin)) }
