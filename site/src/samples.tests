// The pictures that tests share, and links to them.
import ./design { Design, GapCount }
import ./draft { Draft }
import ./drawing { Drawing, Swatch, plain_name }
import ./gallery { Classic }
import ./grid { Pixel, pixel_count }
import ./helpers { column_and_row, mask_of }
import ./regions { Regions }
import ./sketch { Sketch }

fn pixels_where(is_ink: fn(Int, Int) -> Bool) -> List<Pixel> {
  List.filled_by(pixel_count, it => Pixel(it)).filter(pixel => {
    (x, y) = column_and_row(pixel)
    is_ink(x, y)
  })
}

// The outline with corners (from, from) and (to, to).
pub fn square(from: Int, to: Int) -> List<Pixel> {
  pixels_where(
    (x, y) => min(x, y) >= from and max(x, y) <= to and (min(x, y) == from or max(x, y) == to)
  )
}

pub fn box() -> List<Pixel> { square(11, 20) }

// These leave three rings, each one pixel thick.
pub fn squares() -> List<Pixel> { square(2, 39) + square(4, 37) + square(6, 35) }

pub fn stripes(columns: [Int], rows: [Int]) -> List<Pixel> {
  pixels_where((x, y) => columns.has(x) or rows.has(y))
}

// This has 30 rooms.
pub fn lattice() -> List<Pixel> { stripes([7, 14, 21, 28, 35], [8, 16, 24, 32]) }

// The left room has 9 pixels and the right one 12. The gap is at the o.
pub const two_rooms = """
  ...#....#
  ...o....#
  ...#....#
  #########
  """

pub fn drawing_of(ink: [Pixel], color: Str = "#ffcc00") -> Drawing {
  rooms = Regions(mask_of(ink))
  swatches = List.filled_by(rooms.count(), it => Swatch { name: plain_name(it), color })
  Drawing.of(rooms, swatches) else panic("each room has a swatch")
}

pub fn design_of(title: Str, gap_count: GapCount, ink: [Pixel]) -> Design {
  Design.of(title, gap_count, drawing_of(ink)) else panic("{title} is refused")
}

pub fn box_called(title: Str) -> Design { design_of(title, 1, box()) }

pub fn owl_called(title: Str) -> Design {
  Design.of(title, 3, Classic.owl.drawing()) else panic("the owl is refused")
}

// A picture as the editor would make it, with these names for its rooms.
pub fn with_names(title: Str, gap_count: GapCount, ink: [Pixel], names: [Str]) -> Design {
  var sketch = Sketch()
  sketch.stroke(ink, true)
  for room, name in names { sketch.name_room(room, name) }
  Draft { sketch, title, gap_count }.finish() else panic("{title} is refused")
}

// This doesn't ask the page's code to write the link, so that it notices if the form changes.
pub fn link_to(design: Design, seed: Int = 7) -> Text { "/?seed={seed}#{design}" }

// With this title and seed, the gap is at (20, 17).
pub fn box_link(title: Str = "Box", seed: Int = 7) -> Text {
  link_to(box_called(title), seed: seed)
}

// Its color is part of its checksum, so this box has its gap at (12, 20).
pub fn gray_box_link() -> Text {
  design = Design.of("Box", 1, drawing_of(box(), color: "#aabbcc")) else panic("Box is refused")
  link_to(design, seed: 5)
}
