import random
import ./flood { fill }
import ./gallery { Classic }
import ./grid { pixel_count, pixels_in }
import ./helpers { at, scribble }
import ./lines { line_between }
import ./samples { box, lattice, stripes }

const red = "#ff0000"
const blue = "#0000ff"

fn inked(pixels: [Pixel]) -> Sketch {
  var sketch = Sketch()
  sketch.stroke(pixels, true)
  sketch
}

fn Sketch.give(edit self, room: Size, name: Str, color: Color) {
  @name_room(room, name)
  @color_room(room, color)
}

fn Sketch.names(self) -> List<Text> { @drawing().swatches.map(it => it.name) }

test "the parts of a split room keep its color, and the largest its name" {
  var sketch = inked(box())
  sketch.give(1, "hall", red)
  sketch.stroke(line_between(at(14, 11), at(14, 20)), true)
  expect sketch.drawing().rooms.members.map(it => it.size) == [1500, 16, 40]
  expect sketch.names() == ["room 1", "room 2", "hall"]
  expect sketch.color_of(1) == red and sketch.color_of(2) == red and sketch.color_of(0) != red
}

test "joined rooms take both from the largest, even if it has neither" {
  var sketch = inked(box())
  sketch.give(1, "hall", red)
  sketch.stroke([at(15, 11)], false)
  expect sketch.trims == [Trim {}]
}

test "ties go to the first in reading order" {
  var sketch = Sketch()
  sketch.give(0, "sky", blue)
  sketch.stroke(stripes([20, 21], []), true)
  expect sketch.names() == ["sky", "room 2"]
  sketch.give(1, "sea", red)
  sketch.stroke([at(20, 40), at(21, 40)], false)
  expect sketch.trims == [Trim { name: "sky", color: blue }]
}

// The rooms in reading order, each as its pixels in order.
fn slow_rooms(ink: Mask) -> List<List<Pixel>> {
  var rooms = List<List<Pixel>>(), is_done = ink
  for start in 0..pixel_count {
    if is_done[start] { continue }
    rooms.push(fill(ink, start).sorted())
    for pixel in rooms[rooms.size - 1] { is_done[pixel] = true }
  }

  rooms
}

// The first of the largest of the `rooms` that `fits`.
fn slow_largest(rooms: [List<Pixel>], fits: fn([Pixel]) -> Bool) -> Size? {
  var best: Size? = none
  for index, room in rooms {
    if fits(room) and room.size > (best.map(it => rooms[it].size) else 0) { best = index }
  }

  best
}

test "any stroke hands names and colors down as a slow model does" (seed: Int, is_ink: Bool) {
  set_time_limit(120s)
  var sketch = inked(pixels_in(scribble(seed, 7))), rng = random.new(seed)
  for room in 0..sketch.trims.size { sketch.give(room, "name {room}", "#{room.hex(6)}") }
  (had, before) = (copy sketch.trims, slow_rooms(sketch.ink))
  sketch.stroke(List.filled_by(6, _ => at(1 + rng.below(8), 1 + rng.below(8))), is_ink)
  after = slow_rooms(sketch.ink)
  expect sketch.trims.size == after.size
  for index, room in after {
    if is_ink {
      whole = before.find_where(it => it.has(room[0])) else panic("ink made a room")
      is_largest = slow_largest(after, part => before[whole].has(part[0])) == index
      expect sketch.trims[index]
        == Trim { name: if is_largest { had[whole].name } else { "" }, color: had[whole].color }
    } else {
      largest = slow_largest(before, part => room.has(part[0]))
      expect sketch.trims[index] == (largest.map(it => had[it]) else Trim {})
    }
  }
}

test "thirty uncolored rooms get thirty colors" {
  colors = inked(lattice()).drawing().swatches.map(it => it.color)
  expect Set.of(colors).size == 30 and colors.all(it => is_color(it))
}

test "a copy is the picture as it was meant to be" {
  drawing = each(Classic.all).drawing()
  expect Sketch.copy_of(drawing).drawing() == drawing
}

test "rooms that had no name or color have none in a copy" {
  var sketch = inked(lattice())
  sketch.give(4, "hall", red)
  expect Sketch.copy_of(sketch.drawing()) == sketch
}

test "a saved sketch reads back, unless it has lost a room" {
  expect json.try_decode<Sketch>(json.encode(inked(box()))) == inked(box())
  expect json.try_decode<Sketch>(json.encode(inked(box())).replace(`{"name":""},`, "")) is none
}
