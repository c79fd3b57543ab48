import random
import ./deal { Seed }
import ./gallery { Classic }
import ./grid { neighbors, pixel_count }
import ./helpers { at, mask_of }
import ./planting { plant }

test "a whole outline gives each room its own color" (picture: Classic) {
  drawing = picture.drawing()
  washes = color_in(drawing, drawing.rooms.walls)
  for room, pixels in drawing.rooms.members {
    expect washes.any(
      it => it.pixels.sorted() == pixels.sorted() and it.color == drawing.swatches[room].color
    )
  }
}

test "a room that patches have cut in two is colored on both sides" {
  drawing = Classic.toadstool.drawing()
  var walls = copy drawing.rooms.walls
  for x in 16..=25 { walls[at(x, 25)] = true }
  stalk = color_in(drawing, walls).filter(wash => wash.color == "#fbeed2")
  expect stalk.map(wash => wash.pixels.size).sorted() == [10, 106]
}

test "after any winning patches, each open pixel is painted once, in the color of its room" (
  classic: Classic,
  seed: Seed,
) {
  set_time_limit(120s)
  drawing = classic.drawing()
  puzzle = plant(drawing.rooms, classic.gap_count, seed) else panic("no gaps")

  // Each gap is shut off from one room or both, among enough spare patches to cut the rooms up.
  var rng = random.new(seed)
  var patches: List<Pixel> = List.filled_by(rng.below(700), _ => rng.below(pixel_count))
  for gap in puzzle.reveal_gaps() {
    for shut in rng.sample(drawing.rooms.beside(gap), 1 + rng.below(2)) {
      patches.extend(neighbors(gap).filter(pixel => drawing.rooms.region_of[pixel] == shut))
    }
  }

  expect puzzle.is_sealed_by(mask_of(patches))
  var coats = List.filled(pixel_count, List<Text>())
  for wash in color_in(drawing, puzzle.real_walls(mask_of(patches))) {
    for pixel in wash.pixels { coats[pixel].push(wash.color) }
  }

  for room, pixels in drawing.rooms.members {
    for pixel in pixels {
      expect coats[pixel] == if patches.has(pixel) { [] } else { [drawing.swatches[room].color] }
    }
  }

  for gap in puzzle.reveal_gaps().filter(it => not patches.has(it)) {
    expect drawing.rooms.beside(gap).any(room => coats[gap] == [drawing.swatches[room].color])
  }
}
