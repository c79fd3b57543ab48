// The ink in the editor, and what each of its rooms has been given.
import json { Json }
import ./design { is_color, max_name }
import ./drawing { Drawing, Swatch, plain_name }
import ./flood
import ./grid { Mask, Pixel, empty_mask }
import ./regions { Regions }
import ./wording { clip, tidy }

pub type Color = Text where is_color(it)

// A room's name and color, so far as they've been chosen.
pub data Trim { name: Text = "", color: Color? = none }
pub Trim is Json

// `trims` has one item for each of the rooms, in reading order.
pub type Sketch { pub readonly ink: Mask, pub readonly trims: List<Trim> }
  claim @trims.size == Regions(@ink).count()

pub Sketch is Json

pub fn Sketch.new() -> Sketch {
  Sketch { ink: empty_mask(), trims: List.filled(Regions(empty_mask()).count(), Trim {}) }
}

// A name or a color that the room would have anyway counts as not chosen, so a copy goes on just as
// its draft would have.
pub fn Sketch.copy_of(drawing: Drawing) -> Sketch {
  trims = List.filled_by(Regions(drawing.rooms.walls).count(), room => {
    Swatch { name, color } = drawing.swatches[room]
    Trim {
      name: if name == plain_name(room) { "" } else { name },
      color: if color == plain_color(room) { none } else { Color(color) },
    }
  })

  Sketch { ink: drawing.rooms.walls, trims }
}

pub fn Sketch.drawing(self) -> Drawing {
  swatches = List.filled_by(@trims.size, room => {
    name = tidy(@trims[room].name, max_name)
    Swatch { name: if name.is_empty() { plain_name(room) } else { name }, color: @color_of(room) }
  })

  Drawing.of(Regions(@ink), swatches) else panic("a room has no trim")
}

pub fn Sketch.color_of(self, room: Size) -> Text { @trims[room].color else plain_color(room) }

// A pale color, whose hue is about a golden angle on from the last room's, so that none comes round
// again for 360 rooms.
fn plain_color(room: Size) -> Text {
  hue = 200 + room * 137
  depth = 70 + room % 3 * 25
  channels = [0, 240, 120].map(turn => {
    strength = (((hue + turn) % 360 - 180).abs() - 60).clamp(0, 60)
    (250 - depth + depth * strength / 60).hex(2)
  })

  "#{channels.join("")}"
}

pub fn Sketch.name_room(edit self, room: Size, typed: Str) {
  @trims[room].name = clip(typed, max_name)
}

pub fn Sketch.color_room(edit self, room: Size, color: Color) { @trims[room].color = color }

spec fn Sketch.color_at(self, pixel: Pixel) -> Color? {
  @trims.get(try Regions(@ink).region_of[pixel])?.color
}

// Inks these pixels or erases them. Ink only splits rooms, and erasing only joins them.
pub fn Sketch.stroke(edit self, pixels: [Pixel], is_ink: Bool) {
  claim every pixel: Pixel {
    @ink[pixel] == if pixels.has(pixel) { is_ink } else { (old @ink)[pixel] }
  }

  // Drawing never changes the color that was chosen for what it leaves open.
  claim if is_ink {
    every pixel: Pixel {
      if not @ink[pixel] { @color_at(pixel) == (old self).color_at(pixel) }
    }
  }

  var ink = copy @ink
  for pixel in pixels { ink[pixel] = is_ink }
  if is_ink {
    proof flood.more_walls_join_less(@ink, ink)
  }

  self = Sketch { ink, trims: handed_down(@trims, Regions(@ink), Regions(ink)) }
}

// Each room takes after the largest that it overlaps, and gets the name if it's the largest heir.
fn handed_down(trims: [Trim], before: Regions, after: Regions) -> List<Trim> {
  claim result.size == after.count()
  claim every room, trim in result {
    trim.color
      == if largest_on(before, after.members[room]) is some(parent) {
        trims[parent].color
      } else {
        none
      }
  }

  heirs = before.members.map(pixels => largest_on(after, pixels))
  List.filled_by(after.count(), room => {
    parent = largest_on(before, after.members[room]) else return Trim {}
    if heirs[parent] == room { trims[parent] } else { Trim { color: trims[parent].color } }
  })
}

// Of the rooms that have any of these pixels, the largest, or the first of those that tie.
fn largest_on(rooms: Regions, pixels: [Pixel]) -> Size? {
  claim if result is some(room) {
    any pixel in pixels { rooms.region_of[pixel] == room }
  } else {
    every pixel in pixels { rooms.region_of[pixel] is none }
  }

  pixels.filter_map(pixel => rooms.region_of[pixel]).min_by(room => (-rooms.size_of(room), room))
}
