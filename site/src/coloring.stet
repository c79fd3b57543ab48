// Colors a picture in, with the same paint bucket as the trial pours.
import ./drawing { Drawing }
import ./flood { fill }
import ./grid { Mask, empty_mask }
import ./labels { labels_for }
import ./scene { Wash }

// Pours each room's color at its middle, starting with the largest. Where `walls` has a leak, that
// color floods the other room too.
pub fn color_in(drawing: Drawing, walls: Mask) -> List<Wash> {
  rooms = drawing.rooms
  labels = labels_for(rooms)
  var washes = List<Wash>(), is_wet = empty_mask()
  for room in List.filled_by(rooms.count(), it => it).sorted_by(it => -rooms.size_of(it)) {
    // Spare patches may have cut the room into pieces, and each needs a pour of its own.
    for spot in [labels[room].at] + rooms.members[room] {
      if walls[spot] or is_wet[spot] { continue }
      pixels = fill(walls, spot)
      for pixel in pixels { is_wet[pixel] = true }
      washes.push(Wash { color: drawing.swatches[room].color, pixels })
    }
  }

  washes
}
