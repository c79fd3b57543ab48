// The canvas that the game is played on.
import browser
import ./grid { Coordinate, Pixel, pixel_at, side }
import ./hand
import ./painter
import ./report { place }
import ./session
import ./staging

// This is enough for the largest board on most screens, and the browser scales it down.
const canvas_size = side * 32

live description = if session.is_playing {
  "{session.picture.title()}, with areas of {staging.labels.map(it => "{it.size}").join(", ")}"
} else {
  "{session.picture.title()}, with gaps at {staging.current.rings.map(it => place(it)).join(" and ")}"
}

live whereabouts = hand.cursor.map(pixel => describe(pixel)) else ""

fn describe(pixel: Pixel) -> Text {
  what = if staging.basins.region_of[pixel] is some(basin) {
    pixels = staging.basins.members[basin]
    "{session.drawing.name_of(pixels)}, {pixels.size}"
  } else if session.game.marks.patches.has(pixel) {
    "patch"
  } else if staging.current.dams.has(pixel) {
    "dam"
  } else {
    "outline"
  }

  "{what} {place(pixel)}"
}

// The pointer that's down. Any other finger is ignored until it lifts.
var pointer: Int? = none
var is_finger = false

live touched = if @is_finger and @pointer is not none { staging.current.cursor } else { none }

// Off the board there's no pixel, except that a dam which is dragged there ends at the edge.
fn pixel_under(event: PointerEvent) -> Pixel? {
  is_inside = 0.0 <= event.x < event.width and 0.0 <= event.y < event.height
  if not is_inside and hand.draft is none { return none }
  pixel_at(coordinate(event.x / event.width), coordinate(event.y / event.height))
}

fn coordinate(share: F64) -> Coordinate { (share * F64(side)).floor().to_int_clamped(0, side - 1) }

fn is_extra_finger(event: PointerEvent) -> Bool { @pointer is some(id) and id != event.id }

// A press always starts afresh, since a menu that opens during a drag can swallow its release.
fn press(event: PointerEvent) {
  if event.button != 0 or is_extra_finger(event) { return }
  @pointer = event.id
  @is_finger = event.touch
  hand.point_at(pixel_under(event))
  hand.press()
}

fn move(event: PointerEvent) {
  if not is_extra_finger(event) { hand.point_at(pixel_under(event)) }
}

fn lift(event: PointerEvent) {
  if @pointer != event.id { return }
  @pointer = none
  hand.release()
}

fn interrupt(event: PointerEvent) {
  if @pointer != event.id { return }
  @pointer = none
  hand.cancel()
}

fn hear_key(event: KeyEvent) {
  if event.ctrl or event.alt or event.meta { return }
  stride = if event.shift { 5 } else { 1 }
  match event.key {
    "ArrowLeft" => hand.step(-stride, 0)
    "ArrowRight" => hand.step(stride, 0)
    "ArrowUp" => hand.step(0, -stride)
    "ArrowDown" => hand.step(0, stride)
    "Enter" | " " => if not event.repeat { hand.tap() }
    else => return
  }

  event.prevent_default()
}

pub view Board() {
  task repaint {
    restart on staging.current, @touched

    await next_draw()
    canvas = document.element("canvas#board")
    painter.paint(canvas, staging.current)
    if @touched is some(pixel) { painter.add_loupe(canvas, pixel) }
  }

  <div class="frame">
    <canvas
      id="board"
      width={canvas_size}
      height={canvas_size}
      role="application"
      tabindex="0"
      aria-label={@description}
      on.keydown={hear_key(event)}
      on.blur={hand.cancel()}
      on.pointerdown={press(event)}
      on.pointermove={move(event)}
      on.pointerup={lift(event)}
      on.pointercancel={interrupt(event)}
      on.pointerleave={if @pointer is none { hand.point_at(none) }}
    ></canvas>
    if session.spill.running { <div class="spill"><strong>"Still leaking!"</strong></div> }
  </div>
  <p class="caption">
    if session.is_playing {
      <span>{hand.tool.tip}</span>
      <output>{@whereabouts}</output>
    } else if session.shown_pour is some(index) {
      "This is where pour {index + 1} really went. Click the picture to see its colors again."
    } else if session.game.status == :won {
      "Each color stays in its own room."
    } else {
      "This is how the picture colors itself in as it is."
    }
  </p>
}
