// A picture that someone has drawn, and that can be played. Nothing can change one once it's made.
import crc
import ./drawing { Drawing, Swatch }
import ./packing { Packed, pack_ink, unpack_ink }
import ./planting { gap_places, has_places_for, most_gaps, plant }
import ./regions { Regions }
import ./wording { is_tidy }

pub const max_title = 24
pub const max_name = 16
pub const min_rooms = 2
pub const max_rooms = 30
pub const max_gaps = 4

pub type GapCount = Int where 1 <= it <= max_gaps

pub type Design {
  pub readonly title: Text,
  pub readonly gap_count: GapCount,
  pub readonly drawing: Drawing,
}
  claim can_be_played(@title, @gap_count, @drawing.rooms)
  // These are what it takes to come back from a link as it was.
  claim is_tidy(@title, max_title) and @drawing.swatches.all(is_proper)
  claim identical(@drawing.rooms, Regions(@drawing.rooms.walls))

pub spec fn can_be_played(title: Str, gap_count: Int, rooms: Regions) -> Bool {
  title.size > 0 and 2 <= rooms.count() <= 30 and has_places_for(rooms, gap_count)
}

// Whatever the seed, a picture that was accepted gets all of its gaps.
pub proof fn every_seed_plants_its_gaps(design: Design, seed: Int) {
  claim if plant(design.drawing.rooms, design.gap_count, seed) returns planted {
    planted is some(puzzle) and puzzle.gap_count() == design.gap_count
  }
}

// Returns none for anything that the editor would refuse, or could never make.
pub fn Design.of(title: Str, gap_count: GapCount, drawing: Drawing) -> Design? {
  proved require identical(drawing.rooms, Regions(drawing.rooms.walls))

  if not faults_of(title, gap_count, drawing.rooms).is_empty() { return none }
  if not is_tidy(title, max_title) or not drawing.swatches.all(is_proper) { return none }
  Design { title, gap_count, drawing }
}

// The same picture under another title. Returns none for one that the editor couldn't give it.
pub fn Design.retitled(self, title: Str) -> Design? {
  if is_tidy(title, max_title) { Design { ..self, title } } else { none }
}

fn is_proper(swatch: Swatch) -> Bool { is_tidy(swatch.name, max_name) and is_color(swatch.color) }

// A color as a browser's picker gives it, such as "#e8483f".
pub fn is_color(text: Str) -> Bool {
  text.size == 7 and text[0] == '#' and text.bytes[1..].all(it => it is '0'..='9' | 'a'..='f')
}

pub Design is Shown {
  fn text(self) -> Text { @packed().code() }
}

pub Design is FromText {
  fn read(text: Str) -> Design? { unpack(try Packed.parse(text)) }
}

// Gaps depend on this, so it doesn't go by the code, whose JSON could be spelled in other ways.
pub fn Design.checksum(self) -> u32 {
  Packed { title, gaps, ink, colors, names } = @packed()
  crc.crc32(crc.crc32(0, ink), "{title}\n{gaps}\n{colors.join("")}\n{names.join("\n")}")
}

fn Design.packed(self) -> Packed {
  Packed {
    title: @title,
    gaps: @gap_count,
    ink: pack_ink(@drawing.rooms.walls),
    colors: @drawing.swatches.map(swatch => swatch.color),
    names: @drawing.swatches.map(swatch => swatch.name),
  }
}

fn unpack(packed: Packed) -> Design? {
  drawing = try Drawing.of(Regions(try unpack_ink(packed.ink)), try swatches_in(packed))
  Design.of(packed.title, try GapCount.of(packed.gaps), drawing)
}

fn swatches_in(packed: Packed) -> List<Swatch>? {
  Packed { colors, names, .. } = packed
  if names.size != colors.size { return none }
  List.filled_by(names.size, room => Swatch { name: names[room], color: colors[room] })
}

pub proof fn reads_back(design: Design) {
  claim if Design.read(design.packed().code()) returns found { found == design }

  packing.reads_back(design.packed())
  packing.ink_reads_back(design.drawing.rooms.walls)
  prove swatches_in(design.packed()) == design.drawing.swatches
}

pub type Fault = no_title | room_count(Size) | too_many_gaps(most: Size)

// All that keeps a picture from being played.
pub fn faults_of(title: Str, gap_count: GapCount, rooms: Regions) -> List<Fault> {
  claim result.is_empty() == can_be_played(title, gap_count, rooms)
  claim every fault in result {
    match fault {
      :no_title => title.size == 0
      :room_count(count) => count == rooms.count() and not 2 <= count <= 30
      :too_many_gaps(most) => most < gap_count
        and (most == 0 or has_places_for(rooms, most))
        and every more in most + 1..=gap_count { not has_places_for(rooms, more) }
    }
  }

  var faults = List<Fault>()
  if title.is_empty() { faults.push(:no_title) }
  if min_rooms <= rooms.count() <= max_rooms {
    most = most_gaps(rooms, gap_count)
    if most < gap_count { faults.push(:too_many_gaps(most)) }
  } else {
    faults.push(:room_count(rooms.count()))
  }

  faults
}

pub fn Fault.in_words(self) -> Text {
  match self {
    :no_title => "It needs a title."
    :room_count(count) =>
      "It has {count.with_noun("room", "rooms")}, and needs {min_rooms} to {max_rooms}."
    :too_many_gaps(0) => "At most 0 gaps fit, since no ink has just two rooms along its edges."
    :too_many_gaps(most) => "At most {most.with_noun("gap fits", "gaps fit")}."
  }
}

pub fn Design.par(self) -> Int { par_for(@gap_count, gap_places(@drawing.rooms).size) }

// Each gap is allowed as many pours as it takes to halve its share of the places down to one.
fn par_for(gap_count: GapCount, places: Size) -> Int {
  var halvings = 1
  while gap_count << halvings < places { halvings += 1 }
  gap_count * halvings
}
