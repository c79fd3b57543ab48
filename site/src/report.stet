// Puts a pour into words.
import ./drawing { Drawing }
import ./flood { fill }
import ./game { Pour }

// `size` is how much the basin would hold if it had no gap.
pub data Report { basin: Text, size: Size, area: Size }

pub fn report_on(drawing: Drawing, pour: Pour) -> Report {
  basin = fill(pour.marks.laid_over(drawing.rooms.walls), pour.spot)
  Report { basin: drawing.name_of(basin), size: basin.size, area: pour.area }
}

pub fn Report.has_leaked(self) -> Bool { @area > @size }

pub fn Report.verdict(self) -> Text {
  subject = if @basin.starts_with("part of") { "That {@basin}" } else { "The {@basin}" }
  if @has_leaked() {
    "{subject} holds {@size}, so {@area - @size} leaked out."
  } else {
    "{subject} holds exactly that, so nothing leaked."
  }
}
