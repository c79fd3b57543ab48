// Anything that can be played.
import ./design { Design }
import ./drawing { Drawing }
import ./gallery { Classic }

pub type Picture = classic(Classic) | drawn(Design)

// An unchanged copy of one of the eight is that picture.
pub fn Picture.of(design: Design) -> Picture {
  original = Classic.all.first_where(classic => {
    classic.title == design.title
      and classic.gap_count == design.gap_count
      and classic.drawing() == design.drawing
  })

  if original is some(classic) { :classic(classic) } else { :drawn(design) }
}

// What stands for a picture in a link, which for a drawn one is all of it.
pub fn Picture.code(self) -> Text {
  match self {
    :classic(classic) => classic.name
    :drawn(design) => "{design}"
  }
}

pub fn Picture.parse(code: Str) -> Picture? {
  if Classic.from_name(code) is some(classic) { return :classic(classic) }
  Picture.of(try Design.read(code))
}

pub fn Picture.title(self) -> Text {
  match self {
    :classic(classic) => classic.title
    :drawn(design) => design.title
  }
}

pub fn Picture.gap_count(self) -> Size {
  match self {
    :classic(classic) => classic.gap_count
    :drawn(design) => design.gap_count
  }
}

pub fn Picture.par(self) -> Int {
  match self {
    :classic(classic) => classic.par
    :drawn(design) => design.par()
  }
}

pub fn Picture.drawing(self) -> Drawing {
  match self {
    :classic(classic) => classic.drawing()
    :drawn(design) => design.drawing
  }
}
