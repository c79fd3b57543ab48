// The tool that the player holds, what they're pointing at, and the gesture that's under way.
import ./grid { Pixel }
import ./marks { Dam }
import ./moves
import ./playback
import ./session
import ./surface { stepped }

pub table Tool | label: Str | tip: Str {
  pour         | "Pour"     | "Click a room to pour paint in it."
  dam          | "Dam"      | "Drag to draw a dam. Click one to remove it."
  patch        | "Patch"    | "Click a pixel to patch it, or to take its patch off."
}

pub var tool = Tool.pour
pub var cursor: Pixel? = none

// Where the gesture began.
pub var anchor: Pixel? = none

// The dam that would be drawn if the gesture ended now.
pub live dragged_dam: Dam? = dam_so_far()

fn dam_so_far() -> Dam? {
  if @tool != :dam { return none }
  Dam { from: try @anchor, to: try @cursor }
}

pub fn pick(chosen: Tool) {
  @tool = chosen
  cancel()
}

pub fn point_at(pixel: Pixel?) { @cursor = pixel }

pub fn step(across: Int, down: Int) { @cursor = stepped(@cursor, across, down) }

// A key does a whole gesture at once, except that a dam takes a press at each end.
pub fn tap() {
  is_first_end = @anchor is none
  if is_first_end { press() }
  if not is_first_end or @tool != :dam { release() }
}

pub fn press() {
  if session.is_playing { @anchor = @cursor } else { playback.show_colors() }
}

// A gesture takes effect where it ends, so a finger can slide to the right pixel first.
pub fn release() {
  from = @anchor.take() else return
  to = @cursor else return
  match @tool {
    :pour => {
      moves.pour(to)

      // On a phone that's held sideways, the panel may have been scrolled while the board stayed.
      Window.scroll_into_view("number")
    }
    :dam => moves.draw_dam(Dam { from, to })
    :patch => moves.toggle_patch(to)
  }
}

pub fn cancel() { @anchor = none }
