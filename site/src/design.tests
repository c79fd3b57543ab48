import ./gallery { Classic }
import ./grid { Pixel, pixel_count }
import ./helpers { at, marked, mask_of }
import ./lines { line_between }
import ./samples { box, drawing_of, lattice, stripes }

fn faults_with(gap_count: GapCount, ink: [Pixel]) -> List<Text> {
  faults_of("Title", gap_count, drawing_of(ink).rooms).map(fault => fault.in_words())
}

fn par_of(gap_count: GapCount, ink: [Pixel]) -> Int? {
  Design.of("Title", gap_count, drawing_of(ink))?.par()
}

test "a box has a place for one gap" {
  expect gap_places(drawing_of(box()).rooms).size == 32
  expect faults_with(2, box()) == ["At most 1 gap fits."] and par_of(2, box()) is none
  expect par_of(1, box()) == 5
}

test "a box with a wall across it has places for two" {
  ink = box() + line_between(at(14, 11), at(14, 20))
  expect gap_places(drawing_of(ink).rooms).size == 38 and par_of(2, ink) == 10
}

test "five crowded places fit two gaps" {
  ink = marked(".##.\n##.#\n..#.", "#")
  expect drawing_of(ink).rooms.members.map(it => it.size) == [1, 1592, 1]
  expect faults_with(3, ink) == ["At most 2 gaps fit."] and par_of(2, ink) == 4
}

test "a wall that's two pixels thick has no places" {
  rooms = drawing_of(stripes([20, 21], [])).rooms
  expect rooms.members.map(it => it.size) == [760, 760]
  expect faults_of("", 1, rooms) == [:no_title, :too_many_gaps(0)]
}

test "a picture has 2 to 30 rooms" {
  expect par_of(4, lattice()) == 28
  expect faults_with(4, lattice() + [at(2, 1), at(1, 2)]) == ["It has 31 rooms, and needs 2 to 30."]
  expect faults_with(1, []) == ["It has 1 room, and needs 2 to 30."]
  expect faults_with(1, List.filled_by(pixel_count, it => it))
    == ["It has 0 rooms, and needs 2 to 30."]
}

test par_for {
  1, 1  => 1
  1, 2  => 1
  1, 3  => 2
  1, 32 => 5
  1, 33 => 6
  2, 38 => 10
  4, 4  => 4
}

test "each of the eight could have been drawn" {
  picture = each(Classic.all)
  expect Design.of(picture.title, picture.gap_count, picture.drawing()) is not none
}

test "a title, a name or a color that the editor couldn't make is refused" {
  rooms = Regions(mask_of(marked(".#\n#.", "#")))
  (title, name, color, is_accepted) = each(
    ("猫".repeat(24), "猫".repeat(16), "#09afaf", true),
    ("猫".repeat(25), "hall", "#09afaf", false),
    (" Box", "hall", "#09afaf", false),
    ("Box", "猫".repeat(17), "#09afaf", false),
    ("Box", "", "#09afaf", false),
    ("Box", "a\nb", "#09afaf", false),
    ("Box", "hall", "#09AFAF", false),
    ("Box", "hall", "red", false),
  )
  drawing = Drawing.of(rooms, List.filled(2, Swatch { name, color })) else panic("two rooms")
  expect (Design.of(title, 1, drawing) is not none) == is_accepted
}

test "a new title changes nothing else, and follows the editor's rules" {
  design = Design.of("Bxo", 1, drawing_of(box())) else panic("the box is refused")
  expect design.retitled("Box") == Design.of("Box", 1, drawing_of(box()))
  for title in ["", " Box", "猫".repeat(25)] { expect design.retitled(title) is none }
}
