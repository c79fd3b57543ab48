// The tool that's held in the editor, and the stroke that's under way.
import ./grid { Pixel }
import ./lines { line_between }
import ./sketch { Sketch }
import ./studio
import ./surface { Gesture, stepped }

pub table Nib | label: Str | tip: Str {
  pencil      | "Pencil"   | "Drag to draw freehand."
  line        | "Line"     | "Drag to draw a straight line."
  eraser      | "Eraser"   | "Drag over ink to rub it out."
  room        | "Room"     | "Click a room to name it and color it."
}

pub var nib = Nib.pencil
pub var cursor: Pixel? = none

// The stroke so far, which is empty while the pen is up.
var trail: List<Pixel> = []

// Whether a key put the pen down, so that it's waiting for another.
pub var is_held_by_key = false

// A stroke counts while it's still being drawn, so that the sizes follow it.
pub live sketch = with_trail()

fn with_trail() -> Sketch {
  var preview = copy studio.draft.sketch
  if not @trail.is_empty() { preview.stroke(@trail, @nib != :eraser) }
  preview
}

pub fn pick(chosen: Nib) {
  set_aside()
  @nib = chosen
}

pub fn follow(gesture: Gesture) {
  match gesture {
    :point(pixel) => move_to(pixel)
    :stray(nearest) => if @trail.is_empty() { @cursor = none } else { move_to(nearest) }
    :leave => if @trail.is_empty() { @cursor = none }
    :step(across, down) => move_to(stepped(@cursor, across, down))
    :press => press()
    :release => release()
    :tap => tap()
    :interrupt => cancel()
    :blur => set_aside()
  }
}

// A fast pointer skips pixels, so each move is joined to the last by a line.
fn move_to(pixel: Pixel) {
  if @cursor == pixel { return }
  @cursor = pixel
  (some(first), some(last)) = (copy @trail.first(), copy @trail.last()) else return
  if @nib == :line {
    @trail = line_between(first, pixel)
  } else {
    @trail.append(line_between(last, pixel))
  }
}

fn press() {
  set_aside()
  pixel = @cursor else return
  if @nib == :room { studio.choose_room_at(pixel) } else { @trail = [pixel] }
}

fn tap() {
  if not @trail.is_empty() { return release() }
  press()
  @is_held_by_key = not @trail.is_empty()
}

fn release() {
  if not @trail.is_empty() { studio.stroke(@trail, @nib != :eraser) }
  cancel()
}

// What has been drawn freehand is kept, but a line that has only one end is dropped.
fn set_aside() {
  if @nib == :line { cancel() } else { release() }
}

pub fn cancel() {
  @trail.clear()
  @is_held_by_key = false
}

pub fn undo() {
  set_aside()
  studio.undo_step()
}
