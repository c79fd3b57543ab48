// The canvas that the game is played on.
import browser
import ./grid { Coordinate, Pixel, pixel_at, side }
import ./hand
import ./painter
import ./session
import ./staging

// This is enough for the largest board on most screens, and the browser scales it down.
const canvas_size = side * 32

live sizes = staging.labels.map(label => "{label.size}").join(", ")

// The pointer that's down. Any other finger is ignored until it lifts.
var pointer: Int? = none

fn pixel_under(event: PointerEvent) -> Pixel? {
  pixel_at(try coordinate(event.x / event.width), try coordinate(event.y / event.height))
}

fn coordinate(share: F64) -> Coordinate? { Coordinate.of(try (share * F64(side)).floor().to_int()) }

fn press(event: PointerEvent) {
  if event.button != 0 or @pointer is not none { return }
  @pointer = event.id
  hand.point_at(pixel_under(event))
  hand.press()
}

fn move(event: PointerEvent) {
  if @pointer is none or @pointer == event.id { hand.point_at(pixel_under(event)) }
}

fn lift(event: PointerEvent) {
  if @pointer != event.id { return }
  @pointer = none
  hand.release()
}

fn interrupt(event: PointerEvent) {
  if @pointer != event.id { return }
  @pointer = none
  hand.cancel()
}

pub view Board() {
  task repaint {
    restart on staging.current

    await next_draw()
    painter.paint(document.element("canvas#board"), staging.current)
  }

  <div class="frame">
    <canvas
      id="board"
      width={canvas_size}
      height={canvas_size}
      role="img"
      aria-label="{session.picture.title}, with areas of {@sizes}"
      on.pointerdown={press(event)}
      on.pointermove={move(event)}
      on.pointerup={lift(event)}
      on.pointercancel={interrupt(event)}
      on.pointerleave={if @pointer is none { hand.point_at(none) }}
    ></canvas>
  </div>
}
