// The board, while it's being drawn on.
import ./grid { Pixel, coordinates, pixels_in }
import ./labels { labels_for }
import ./pen
import ./planting { gap_places }
import ./scene { Scene, Wash }
import ./studio
import ./surface { Caption, Surface }
import ./wording { isolate }

live drawing = pen.sketch.drawing()
live labels = labels_for(@drawing.rooms)

live settled = Scene {
  washes: List.filled_by(@drawing.rooms.count(), room => {
    Wash { color: @drawing.swatches[room].color, pixels: @drawing.rooms.members[room] }
  }),
  ink: pixels_in(@drawing.rooms.walls),
  places: if studio.shows_places { gap_places(@drawing.rooms) } else { [] },
  labels: @labels,
  rings: ring_on_chosen_room(),
}

live scene = Scene { ..@settled, cursor: pen.cursor }
live description = "Your draft, with areas of {@drawing.rooms.sizes_in_words()}"
live whereabouts = pen.cursor.map(pixel => describe(pixel)) else ""

fn ring_on_chosen_room() -> List<Pixel> {
  chosen = studio.chosen_pixel else return []
  room = @drawing.rooms.region_of[chosen] else return []
  [@labels.first_where(label => @drawing.rooms.region_of[label.at] == room)?.at else chosen]
}

fn describe(pixel: Pixel) -> Text {
  room = @drawing.rooms.region_of[pixel] else return "ink {coordinates(pixel)}"
  "{isolate(@drawing.swatches[room].name)}, {@drawing.rooms.size_of(room)} {coordinates(pixel)}"
}

pub view Editor() {
  <Surface scene={@scene} description={@description} on.gesture={pen.follow(value)}></Surface>
  <Caption>
    <span>
      if pen.is_held_by_key {
        "Move with the arrows, and press Enter to finish."
      } else {
        "{pen.nib.tip}"
      }
    </span>
    <output>{@whereabouts}</output>
  </Caption>
}
