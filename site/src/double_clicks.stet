// A click can close a dialog or scroll the page, and so put something else under the pointer. The
// rest of a double click was never aimed at that, so the page doesn't hear it.
import browser

const longest_pause = 500ms

// This allows for a finger, which never lands in quite the same place.
const longest_drift = 30.0

const popups = "dialog, [role=menu], [aria-haspopup=menu], .toast"

// `scroll` is where the page was when the click began.
data Click { target: Element, is_on_popup: Bool, x: F64, y: F64, scroll: F64 }

// The latest click that wasn't ignored.
var first: Click? = none
var is_ignoring = false

// The first wait outlasts whatever the click set going, so that a busy page can't use up the pause.
action expect_another() {
  restart if running

  await sleep(1ms)
  await sleep(longest_pause)
}

fn is_stray(event: browser.PointerEvent, target: Element) -> Bool {
  click = @first else return false
  drift = (event.client_x - click.x).hypot(event.client_y - click.y)
  if not expect_another.running or drift > longest_drift { return false }

  // A double click still selects a word in a dialog that stays open.
  if target == click.target and target.matches("dialog *") { return false }
  click.is_on_popup or (target.id == "board" and window.scroll_y != click.scroll)
}

fn press(event: browser.PointerEvent) {
  target = event.target_element else return
  @is_ignoring = is_stray(event, target)
  if @is_ignoring { return ignore(event) }
  @first = Click {
    target,
    is_on_popup: target.closest(popups) is not none,
    x: event.client_x,
    y: event.client_y,
    scroll: window.scroll_y,
  }
}

// A key's click has a count of 0, and is no part of a double click.
fn follow_up(event: MouseEvent) {
  if event.detail == 0 { return }
  expect_another()
  if @is_ignoring { ignore(event) }
}

fn ignore(event: Event) {
  event.prevent_default()
  event.stop_immediate_propagation()
}

// These hear each event before any element does.
pub fn listen() {
  window.on_pointerdown(event => press(event), capture: true)
  window.on_pointerup(_ => expect_another(), capture: true)
  window.on_mousedown(event => follow_up(event), capture: true)
  window.on_click(event => follow_up(event), capture: true)
}
