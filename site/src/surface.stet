// A canvas that shows a scene, and turns the mouse, a finger and the keys into gestures.
import browser
import ./grid { Coordinate, Pixel, column, pixel_at, row, side }
import ./painter
import ./scene { Scene }

// This is enough for the largest board on most screens, and the browser scales it down.
const canvas_size = side * 32

// A pointer strays when it's dragged off the board, and a tap is Enter or Space.
pub type Gesture =
  | point(Pixel)
  | stray(nearest: Pixel)
  | leave
  | step(across: Int, down: Int)
  | press
  | release
  | tap
  | interrupt
  | blur

// Where a step takes the cursor. The first only brings it on, in the middle of the board.
pub fn stepped(cursor: Pixel?, across: Int, down: Int) -> Pixel {
  from = cursor else return pixel_at(side / 2, side / 2)
  pixel_at((column(from) + across).clamp(0, side - 1), (row(from) + down).clamp(0, side - 1))
}

fn aim_of(event: PointerEvent) -> Gesture {
  pixel = pixel_at(coordinate(event.x / event.width), coordinate(event.y / event.height))
  is_inside = 0.0 <= event.x < event.width and 0.0 <= event.y < event.height
  if is_inside { :point(pixel) } else { :stray(pixel) }
}

fn coordinate(share: F64) -> Coordinate { (share * F64(side)).floor().to_int_clamped(0, side - 1) }

// A finger is only primary if it landed while no other was down, anywhere on the page.
fn is_extra_finger(event: Event?) -> Bool {
  event?.as<browser.PointerEvent>() is some(landing) and not landing.is_primary
}

pub view Surface(scene: Scene, description: Str, on.gesture: Gesture, children: view()) {
  // The pointer that's making a gesture.
  var pointer: Int? = none
  var is_finger = false

  live touched = if @is_finger and @pointer is not none { scene.cursor } else { none }

  // A mouse can point without being down, but a finger only counts during its own gesture.
  fn is_followed(event: PointerEvent) -> Bool {
    if @pointer is some(id) { id == event.id } else { not event.touch }
  }

  // A press always starts afresh, since a menu that opens during a drag can swallow its release.
  fn press(event: PointerEvent) {
    if event.button != 0 or is_extra_finger(browser.event_of(event.handle)) { return }
    if @pointer is some(id) and id != event.id { return }
    @pointer = event.id
    @is_finger = event.touch

    // A finger jumps to its pixel, and a stroke that the keys began mustn't follow it there.
    if event.touch { on.gesture(:blur) }
    on.gesture(aim_of(event))
    on.gesture(:press)
  }

  fn call_off_for_extra_fingers() {
    window.on_pointerdown(event => {
      if is_extra_finger(event) and @pointer.take() is not none { on.gesture(:interrupt) }
    })
  }

  fn lift(event: PointerEvent, how: Gesture) {
    if @pointer != event.id { return }
    @pointer = none
    on.gesture(how)
  }

  fn hear_key(event: KeyEvent) {
    if event.ctrl or event.alt or event.meta { return }
    stride = if event.shift { 5 } else { 1 }
    match event.key {
      "ArrowLeft" => on.gesture(:step(-stride, 0))
      "ArrowRight" => on.gesture(:step(stride, 0))
      "ArrowUp" => on.gesture(:step(0, -stride))
      "ArrowDown" => on.gesture(:step(0, stride))
      "Enter" | " " => if not event.repeat { on.gesture(:tap) }
      else => return
    }

    event.prevent_default()
  }

  task repaint {
    restart on scene, @touched

    await next_draw()
    canvas = document.element("canvas#board")
    if @touched is some(pixel) {
      painter.paint_with_loupe(canvas, scene, pixel)
    } else {
      painter.paint(canvas, scene)
    }
  }

  <div class="frame">
    <canvas
      id="board"
      width={canvas_size}
      height={canvas_size}
      role="application"
      tabindex="0"
      aria-label={description}
      on.mount={call_off_for_extra_fingers()}
      on.keydown={hear_key(event)}
      on.blur={on.gesture(:blur)}
      on.pointerdown={press(event)}
      on.pointermove={if is_followed(event) { on.gesture(aim_of(event)) }}
      on.pointerup={lift(event, :release)}
      on.pointercancel={lift(event, :interrupt)}
      on.pointerleave={if @pointer is none { on.gesture(:leave) }}
    ></canvas>
    children()
  </div>
}

pub view Caption(children: view()) { <p class="caption">children()</p> }
