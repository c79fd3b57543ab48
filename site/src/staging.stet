// Works out the scene from the state of the game.
import ./coloring
import ./flood { fill }
import ./flow
import ./grid { empty_mask, pixels_in }
import ./hand
import ./labels { labels_for }
import ./marks { Marks }
import ./playback
import ./puzzle { Puzzle }
import ./regions { Regions }
import ./scene { Scene, Wash }
import ./session

const trial_paint = "#7cc4ff"
const preview = "rgb(124 196 255 / 0.18)"

live outline = session.drawing.rooms.walls
live shown_pour = playback.shown_pour.map(index => session.pours[index])

// A dam counts while it's still being drawn, so that the sizes show what it would cut off.
live marks = if hand.dragged_dam is some(dam) {
  Marks { ..session.game.marks, dams: session.game.marks.dams + [dam] }
} else {
  session.game.marks
}

pub live basins = Regions(@marks.laid_over(@outline))

// The scene once its paint has stopped spreading.
live settled = if session.game.revealed() is some(puzzle) {
  after_the_game(puzzle)
} else {
  during_the_game()
}

pub live current = Scene {
  ..@settled,
  washes: hover_washes() + @settled.washes.map(wash => spread(wash)),
  cursor: if session.is_playing { hand.cursor } else { none },
}

// Trial paint is only drawn where it was meant to go, since the rest is the secret.
fn during_the_game() -> Scene {
  var washes = List<Wash>()
  if @shown_pour is some(pour) {
    washes.push(Wash {
      color: trial_paint,
      pixels: fill(pour.marks.laid_over(@outline), pour.spot),
    })
  }

  Scene {
    washes,
    ink: pixels_in(@outline),
    places: session.clues?.possible else [],
    leads: session.clues?.leads.flat_map(lead => lead) else [],
    dams: @marks.dam_pixels(),
    patches: @marks.patches,
    labels: labels_for(@basins),
    spot: @shown_pour?.spot,
    rings: session.clues?.found() else [],
  }
}

// The real drawing, either colored in or with a pour that's played back.
fn after_the_game(puzzle: Puzzle) -> Scene {
  rings = puzzle.reveal_gaps()
  if @shown_pour is some(pour) {
    return Scene {
      washes: [
        Wash { color: trial_paint, pixels: fill(puzzle.real_walls(pour.marks.mask()), pour.spot) },
      ],
      ink: pixels_in(puzzle.real_walls(empty_mask())),
      dams: pour.marks.dam_pixels(),
      patches: pour.marks.patches,
      spot: pour.spot,
      rings,
    }
  }

  walls = puzzle.real_walls(@marks.patch_mask())
  Scene { washes: coloring.color_in(session.drawing, walls), ink: pixels_in(walls), rings }
}

fn hover_washes() -> List<Wash> {
  if hand.tool != :pour or not session.is_playing { return [] }
  basin = @basins.region_of[hand.cursor else return []] else return []
  [Wash { color: preview, pixels: @basins.members[basin] }]
}

fn spread(wash: Wash) -> Wash {
  Wash { ..wash, pixels: wash.pixels[..flow.share_of(wash.pixels.size)] }
}
