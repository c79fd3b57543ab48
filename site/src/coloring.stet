// Colors a picture in, with the same paint bucket as the trial pours.
import ./drawing { Drawing }
import ./flood { fill }
import ./grid { Mask, Pixel, empty_mask }
import ./hearts { hearts_of }
import ./planting { gap_places }
import ./puzzle { separates }
import ./regions { Regions }
import ./scene { Wash }

part proofs/coloring

// Paint of some color is on this pixel.
spec fn is_painted(washes: [Wash], pixel: Pixel) -> Bool {
  any wash in washes { wash.pixels.has(pixel) }
}

// No paint is in a room whose color is different.
spec fn keeps_to_its_rooms(drawing: Drawing, wash: Wash) -> Bool {
  every pixel in wash.pixels {
    if drawing.rooms.region_of[pixel] is some(room) { wash.color == drawing.swatches[room].color }
  }
}

// Pours each room's color at its middle, starting with the largest. Where `walls` has a leak, that
// color floods the other room too.
pub fn color_in(drawing: Drawing, walls: Mask) -> List<Wash> {
  // No open pixel is left blank, in a room or in a gap between two, and no wall is painted.
  claim every pixel: Pixel {
    if not walls[pixel] and not drawing.rooms.walls[pixel] { is_painted(result, pixel) }
  }

  claim every pixel: Pixel {
    if not walls[pixel] and drawing.rooms.beside(pixel).size == 2 { is_painted(result, pixel) }
  }

  claim every wash in result {
    every pixel in wash.pixels { not walls[pixel] }
  }

  // With any walls that win the game, each room gets its own color and no other.
  claim if separates(drawing.rooms.walls, walls) {
    every wash in result { keeps_to_its_rooms(drawing, wash) }
  }

  rooms = drawing.rooms
  hearts = hearts_of(rooms)
  var washes = List<Wash>(), is_wet = empty_mask()
  order = List.filled_by(rooms.count(), it => it).sorted_by(it => -rooms.size_of(it))
  for done, room in order {
    invariant is_sound_so_far(drawing, walls, washes, is_wet)
    invariant are_all_done(rooms, order[..done], walls, is_wet)

    // Spare patches may have cut the room into pieces, and each needs a pour of its own.
    spots = [hearts[room]] + rooms.members[room]
    for at, spot in spots {
      invariant is_sound_so_far(drawing, walls, washes, is_wet)
      invariant are_all_done(rooms, order[..done], walls, is_wet)
      invariant every i in 0..at { walls[spots[i]] or is_wet[spots[i]] }

      if walls[spot] or is_wet[spot] { continue }
      pixels = fill(walls, spot)
      proof flood.joins_itself(walls, spot)
      proof flood.is_one_region(walls, spot)
      prove rooms.region_of[spot] == room
      wet(edit is_wet, pixels)
      washes.push(Wash { color: drawing.swatches[room].color, pixels })
    }
  }

  proof every_room_is_done(rooms, order, walls, is_wet)

  // No pour gets to a gap that's patched all round, so it's given the color of one of its rooms.
  places = gap_places(rooms)
  for at, place in places {
    invariant is_sound_so_far(drawing, walls, washes, is_wet)
    invariant every pixel: Pixel { rooms.walls[pixel] or walls[pixel] or is_wet[pixel] }
    invariant every i in 0..at { walls[places[i]] or is_wet[places[i]] }

    if walls[place] or is_wet[place] { continue }
    is_wet[place] = true
    washes.push(Wash { color: drawing.swatches[rooms.beside(place)[0]].color, pixels: [place] })
  }

  washes
}

fn wet(edit is_wet: Mask, pixels: [Pixel]) {
  claim every pixel: Pixel { is_wet[pixel] == (pixels.has(pixel) or (old is_wet)[pixel]) }

  for pixel in pixels { is_wet[pixel] = true }
}
