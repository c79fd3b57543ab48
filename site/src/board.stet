// The canvas that the game is played on.
import ./grid { Pixel, coordinates }
import ./hand
import ./playback
import ./session
import ./staging
import ./surface { Caption, Gesture, Surface }

live description = if session.is_playing {
  "{session.picture.title()}, with areas of {staging.basins.sizes_in_words()}"
} else {
  "{session.picture.title()}, with gaps at {staging.current.rings.map(it => coordinates(it)).join(" and ")}"
}

live whereabouts = hand.cursor.map(pixel => describe(pixel)) else ""

fn describe(pixel: Pixel) -> Text {
  what = if staging.basins.region_of[pixel] is some(basin) {
    pixels = staging.basins.members[basin]
    "{session.naming.name_of(pixels)}, {pixels.size}"
  } else if session.game.marks.patches.has(pixel) {
    "patch"
  } else if staging.current.dams.has(pixel) {
    "dam"
  } else {
    "outline"
  }

  "{what} {coordinates(pixel)}"
}

fn follow(gesture: Gesture) {
  match gesture {
    :point(pixel) => hand.point_at(pixel)
    // Off the board there's no pixel, except that a dam which is dragged there ends at the edge.
    :stray(nearest) => hand.point_at(if hand.dragged_dam is none { none } else { nearest })
    :leave => hand.point_at(none)
    :step(across, down) => hand.step(across, down)
    :press => hand.press()
    :release => hand.release()
    :tap => hand.tap()
    :interrupt | :blur => hand.cancel()
  }
}

pub view Board() {
  <Surface scene={staging.current} description={@description} on.gesture={follow(value)}>
    if playback.spill.running { <div class="spill"><strong>"Still leaking!"</strong></div> }
  </Surface>
  <Caption>
    if session.is_playing {
      <span>{hand.tool.tip}</span>
      <output>{@whereabouts}</output>
    } else if playback.shown_pour is some(index) {
      "This is where pour {index + 1} really went. Click the picture to see its colors again."
    } else if session.game.status == :won {
      "Each color stays in its own room."
    } else {
      "This is how the picture colors itself in as it is."
    }
  </Caption>
}
