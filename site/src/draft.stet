// The picture that's being drawn.
import json { Json }
import ./design { Design, Fault, GapCount, can_be_played, faults_of, max_title }
import ./picture { Picture }
import ./regions { Regions }
import ./sketch { Sketch, Trim }
import ./wording { tidy }

pub data Draft { sketch: Sketch, title: Text = "", gap_count: GapCount = 1 }
pub Draft is Json

pub fn Draft.new() -> Draft { Draft { sketch: Sketch() } }

pub fn Draft.copy_of(picture: Picture) -> Draft {
  Draft {
    sketch: Sketch.copy_of(picture.drawing()),
    title: picture.title(),
    gap_count: GapCount(picture.gap_count()),
  }
}

pub fn Draft.is_blank(self) -> Bool {
  // This is what may be replaced without asking, so there must be nothing in it to lose.
  claim if result {
    @title == ""
      and (every is_ink in @sketch.ink { not is_ink })
      and every trim in @sketch.trims { trim == Trim {} }
  }

  self == Draft()
}

pub fn Draft.faults(self) -> List<Fault> {
  faults_of(tidy(@title, max_title), @gap_count, Regions(@sketch.ink))
}

// Returns none if it has any fault.
pub fn Draft.finish(self) -> Design? {
  spec title = tidy(@title, max_title)
  claim (result is not none) == can_be_played(title, @gap_count, Regions(@sketch.ink))
  claim if result is some(design) {
    design.title == title
      and design.gap_count == @gap_count
      and design.drawing.rooms.walls == @sketch.ink
  }

  if not @faults().is_empty() { return none }
  Design.of(tidy(@title, max_title), @gap_count, @sketch.drawing())
    else panic("tidy text was refused")
}
