// Puts a pour into words.
import ./clues { Reading }
import ./flood { fill }
import ./game { Pour }
import ./grid { Pixel, coordinates }
import ./naming { Naming }
import ./sums { Sum }

// `size` is how much the basin would hold if it had no gap.
pub data Report { basin: Text, subject: Text, size: Size, area: Size }

pub fn report_on(naming: Naming, pour: Pour) -> Report {
  basin = fill(pour.marks.laid_over(naming.drawing.rooms.walls), pour.spot)
  Report {
    basin: naming.name_of(basin),
    subject: naming.subject_for(basin),
    size: basin.size,
    area: pour.area,
  }
}

pub fn Report.has_leaked(self) -> Bool { @area > @size }

pub fn Report.verdict(self) -> Text {
  if @has_leaked() {
    "{@subject} holds {@size}, so {@area - @size} leaked out."
  } else {
    "{@subject} holds exactly that, so nothing leaked."
  }
}

pub fn patches_in_words(patches: [Pixel]) -> Text {
  match patches {
    [] => "no patches"
    [only] => "a patch at {coordinates(only)}"
    else => "patches at {patches.map(it => coordinates(it)).join(", ")}"
  }
}

const max_sums_shown = 2

// The sums that fit a leak, a line at a time, such as "974 = 281 + 692 (sky) + 1 gap".
pub fn workings(naming: Naming, reading: Reading, area: Size) -> List<Text> {
  sums = reading.sums else return ["There are too many ways to make that number to try them all."]
  var ways = List<Text>()
  for sum in sums.sorted_by(it => it.doors.size) {
    way = spell_out(naming, reading, sum)
    if not ways.has(way) { ways.push(way) }
  }

  var lines = List<Text>()
  for at, way in ways[..min(ways.size, max_sums_shown)] {
    lines.push(if at == 0 { "{area} = {way}" } else { "or {way}" })
  }

  if ways.size > max_sums_shown {
    lines.push("or {(ways.size - max_sums_shown).with_noun("other sum", "other sums")}")
  }

  lines
}

fn spell_out(naming: Naming, reading: Reading, sum: Sum) -> Text {
  var terms: List<Text> = ["{reading.basins.size_of(sum.basins[0])}"]
  for basin in sum.basins[1..].sorted() {
    pixels = reading.basins.members[basin]
    terms.push("{pixels.size} ({naming.name_of(pixels)})")
  }

  terms.push(sum.doors.size.with_noun("gap", "gaps"))
  terms.join(" + ")
}
