// What to call a basin, which is a room or the part of one that dams have cut off.
import ./drawing { Drawing, plain_name }
import ./grid { Pixel }
import ./wording { isolate }

// The eight's names were written to follow "the". A drawn picture's could be anything.
pub data Naming { drawing: Drawing, uses_the: Bool }

pub fn Naming.name_of(self, basin: [Pixel]) -> Text {
  room = @room_of(basin)
  name = isolate(@drawing.swatches[room].name)
  if basin.size == @drawing.rooms.size_of(room) { return name }
  if @uses_the { "part of the {name}" } else { "part of {name}" }
}

// The same, to begin a sentence with.
pub fn Naming.subject_for(self, basin: [Pixel]) -> Text {
  room = @room_of(basin)
  name = @name_of(basin)
  if basin.size < @drawing.rooms.size_of(room) { return "That {name}" }
  if @uses_the { return "The {name}" }
  if name == plain_name(room) { "Room {room + 1}" } else { name }
}

fn Naming.room_of(self, basin: [Pixel]) -> Size {
  @drawing.rooms.region_of[basin[0]] else panic("a basin is on the outline")
}
