// Works out the scene from the state of the game.
import ./flood { fill }
import ./flow
import ./grid { pixels_in }
import ./hand
import ./labels { labels_for }
import ./marks { Marks }
import ./regions { Regions }
import ./scene { Scene, Wash }
import ./session

const trial_paint = "#7cc4ff"
const preview = "rgb(124 196 255 / 0.18)"

// A dam counts while it's still being drawn, so that the sizes show what it would cut off.
live marks = if hand.draft is some(dam) {
  Marks { ..session.game.marks, dams: session.game.marks.dams + [dam] }
} else {
  session.game.marks
}

pub live basins = Regions(@marks.laid_over(session.drawing.rooms.walls))
pub live labels = labels_for(@basins)

live shown_pour = session.shown_pour.map(index => session.pours[index])

// Trial paint is only drawn where it was meant to go, since the rest is the secret.
live washes: List<Wash> = if @shown_pour is some(pour) {
  [
    Wash {
      color: trial_paint,
      pixels: fill(pour.marks.laid_over(session.drawing.rooms.walls), pour.spot),
    },
  ]
} else {
  []
}

fn hover_washes() -> List<Wash> {
  if hand.tool != :pour { return [] }
  basin = @basins.region_of[hand.cursor else return []] else return []
  [Wash { color: preview, pixels: @basins.members[basin] }]
}

fn spread(wash: Wash) -> Wash {
  Wash { ..wash, pixels: wash.pixels[..flow.share_of(wash.pixels.size)] }
}

pub live current = Scene {
  washes: hover_washes() + @washes.map(wash => spread(wash)),
  ink: pixels_in(session.drawing.rooms.walls),
  dams: @marks.dam_pixels(),
  patches: @marks.patches,
  labels: @labels,
  spot: @shown_pour?.spot,
  cursor: hand.cursor,
}
