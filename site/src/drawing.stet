// A picture as it was meant to be: its outline, and a name and a color for each room.
import ./grid { empty_mask, pixel_at, side }
import ./regions { Regions }

pub data Swatch { name: Text, color: Text }

// `swatches` has one item for each of the rooms, in the same order.
pub type Drawing { pub readonly rooms: Regions, pub readonly swatches: List<Swatch> }
  claim @swatches.size == @rooms.count()

pub fn Drawing.of(rooms: Regions, swatches: [Swatch]) -> Drawing? {
  if swatches.size == rooms.count() { Drawing { rooms, swatches } } else { none }
}

// What a room is called if nobody has named it.
pub fn plain_name(room: Size) -> Text { "room {room + 1}" }

// Reads a file from pictures/. That has a square of characters, where # is ink and each room holds
// one letter. After a blank line comes a legend, with lines such as "a #cdeaf7 sky".
pub fn Drawing.parse(text: Str) -> Drawing? {
  (square, some(legend)) = text.cut_text("\n\n") else return none
  rows = square.lines()
  if rows.size != side or rows.any(row => row.size != side) { return none }

  var outline = empty_mask()
  for y in 0..side {
    for x in 0..side { outline[pixel_at(x, y)] = rows[y][x] == '#' }
  }

  rooms = Regions(outline)
  marks = rows.join("")
  var swatches = List<Swatch>()
  for room in rooms.members {
    [letter] = room.map(pixel => marks[pixel]).filter(mark => mark != '.') else return none
    swatches.push(try find_swatch(legend, letter))
  }

  Drawing { rooms, swatches }
}

fn find_swatch(legend: Str, letter: u8) -> Swatch? {
  line = try legend.lines().first_where(it => it.bytes.first() == letter)
  (_, some(entry)) = line.cut(' ') else return none
  (color, some(name)) = entry.cut(' ') else return none
  Swatch { name, color }
}
