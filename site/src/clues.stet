// What the pours so far say about the gaps. This is given only what the player can see, so it can
// save them the arithmetic but can't give the secret away.
import ./game { Pour }
import ./grid { Pixel }
import ./planting { gap_places }
import ./regions { Regions }
import ./sums { Door, Sum, find_doors, find_sums }

// Some pixels, of which at least one is certainly a gap.
pub type Lead = List<Pixel>

pub type Clues {
  rooms: Regions,
  gap_count: Size,
  // The pixels that could still be gaps.
  pub readonly possible: List<Pixel>,
  // No two of these overlap, so each is a different gap.
  pub readonly leads: List<Lead> = [],
}

// One pour, with the basins that it had and the sums that fit it. `sums` is none if there were too
// many to try.
pub data Reading { basins: Regions, doors: List<Door>, sums: List<Sum>? }

pub fn deduce(rooms: Regions, gap_count: Size, pours: [Pour]) -> Clues {
  var clues = Clues { rooms, gap_count, possible: gap_places(rooms) }
  basins = pours.map(pour => clues.basins_of(pour))

  // A later pour can rule out one of an earlier pour's sums, so go round until nothing changes.
  loop {
    before = (clues.possible.size, clues.leads.size)
    for at, pour in pours { clues.learn(clues.read_in(basins[at], pour)) }
    if (clues.possible.size, clues.leads.size) == before { return clues }
  }
}

// The gaps that have been narrowed down to one pixel.
pub fn Clues.found(self) -> List<Pixel> {
  @leads.filter(lead => lead.size == 1).map(lead => lead[0])
}

pub fn Clues.read(self, pour: Pour) -> Reading { @read_in(@basins_of(pour), pour) }

fn Clues.basins_of(self, pour: Pour) -> Regions { Regions(pour.marks.laid_over(@rooms.walls)) }

fn Clues.read_in(self, basins: Regions, pour: Pour) -> Reading {
  doors = find_doors(basins, pour, @possible)
  sums = find_sums(basins, doors, pour, @gap_count)
    .map(found => found.filter(sum => @gaps_needed(sum, doors) <= @gap_count))
  Reading { basins, doors, sums }
}

// A sum needs its own gaps, and one more for each lead that none of them could be in.
fn Clues.gaps_needed(self, sum: Sum, doors: [Door]) -> Int {
  sum.doors.size
    + @leads.count(lead => not sum.doors.any(door => overlap(doors[door].pixels, lead)))
}

fn Clues.learn(edit self, reading: Reading) {
  sums = reading.sums else return
  if sums.is_empty() { panic("no sum fits a pour, though the true one always does") }
  for at, door in reading.doors {
    // Paint came up to this door and didn't go through, whichever sum is the true one.
    if sums.all(sum => door.opens_onto(sum.basins) and not sum.doors.has(at)) {
      @rule_out(door.pixels)
    }
  }

  @leads.append(leads_from(reading.doors, sums))
  @drop_overlapping_leads()
  @clear_other_pixels()
}

fn Clues.clear_other_pixels(edit self) {
  // No two gaps are planted between the same rooms, so a lead within a wall clears the rest of it.
  for lead in @leads.filter(it => @is_one_wall(it)) {
    @rule_out(@possible.filter(pixel => not lead.has(pixel) and @is_one_wall([pixel, lead[0]])))
  }

  // Once every gap is in a lead, there are none anywhere else.
  if @leads.size == @gap_count { @possible = @leads.flat_map(lead => lead).sorted() }
}

fn Clues.rule_out(edit self, pixels: [Pixel]) {
  @possible.retain(pixel => not pixels.has(pixel))
  for edit lead in @leads { lead.retain(pixel => not pixels.has(pixel)) }
}

fn Clues.is_one_wall(self, pixels: [Pixel]) -> Bool {
  pixels.all(pixel => @rooms.beside(pixel) == @rooms.beside(pixels[0]))
}

// Where leads overlap, one that's within a single wall says more, and after that a shorter one.
fn Clues.drop_overlapping_leads(edit self) {
  for lead in replace(edit @leads, []).sorted_by(it => (not @is_one_wall(it), it.size)) {
    if not @leads.any(other => overlap(other, lead)) { @leads.push(lead) }
  }
}

// A door that every sum uses has a gap. If every sum uses some other door too, then those doors
// have a gap among them.
fn leads_from(doors: [Door], sums: [Sum]) -> List<Lead> {
  var leads = List<Lead>(), certain = List<Size>(), among = List<Pixel>()
  for at, door in doors {
    uses = sums.count(sum => sum.doors.has(at))
    if uses == sums.size {
      certain.push(at)
      leads.push(door.pixels)
    } else if uses > 0 {
      among.extend(door.pixels)
    }
  }

  if sums.all(sum => sum.doors.any(door => not certain.has(door))) { leads.push(among.sorted()) }
  leads
}

fn overlap(a: [Pixel], b: [Pixel]) -> Bool { a.any(pixel => b.has(pixel)) }
