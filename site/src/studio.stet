// The one draft, which is saved after every change.
import storage
import extra/undo
import ./design { Fault, GapCount, max_title }
import ./draft { Draft }
import ./grid { Pixel }
import ./regions { Regions }
import ./sketch { Color, Sketch }
import ./wording { clip }

live saved = storage.slot("one-missing-pixel-draft", Draft(), on.outside_change: forget_steps())
pub live draft = @saved.value

// Each tab comes back from a reload to whichever it showed, the editor or the game.
live showing = storage.slot("one-missing-pixel-editing", false, area: :tab)
pub live is_open = @showing.value

var history = undo.History<Sketch>.new()
pub live can_undo = @history.can_undo()

// A run of changes to one field is one step to undo.
type Field = name(room: Size) | color(room: Size)
var last_field: Field? = none

// A room is chosen by one of its pixels, since its number can change with each stroke.
pub var chosen_pixel: Pixel? = none
live rooms = Regions(@draft.sketch.ink)

pub live chosen_room: Size? = if @chosen_pixel is some(pixel) {
  @rooms.region_of[pixel]
} else {
  none
}

pub var shows_places = false

// Once "Play it" has refused the draft, what's wrong is listed until it has been put right.
var is_refused = false
pub live faults: List<Fault> = if @is_refused { @draft.faults() } else { [] }

task forget_refusal {
  run while @is_refused and @faults.is_empty()

  @is_refused = false
}

pub fn refuse() { @is_refused = true }

pub fn show(is_shown: Bool) {
  if is_shown != @is_open { @showing.set(is_shown) }
}

pub fn start(fresh: Draft) {
  @saved.set(fresh)
  forget_steps()
  @chosen_pixel = none
  @is_refused = false
}

pub fn show_places(is_shown: Bool) { @shows_places = is_shown }

pub fn set_title(typed: Str) { @saved.change(it => it.title = clip(typed, max_title)) }

pub fn set_gap_count(count: GapCount) { @saved.change(it => it.gap_count = count) }

pub fn choose_room_at(pixel: Pixel) { @chosen_pixel = pixel }

pub fn stroke(pixels: [Pixel], is_ink: Bool) {
  change_sketch(none, it => it.stroke(pixels, is_ink))
}

pub fn name_room(room: Size, typed: Str) {
  change_sketch(:name(room), it => it.name_room(room, typed))
}

pub fn color_room(room: Size, color: Color) {
  change_sketch(:color(room), it => it.color_room(room, color))
}

fn change_sketch(field: Field?, change: fn(edit Sketch)) {
  var sketch = copy @draft.sketch
  change(edit sketch)
  if sketch == @draft.sketch { return }
  if field is none or field != @last_field { @history.record(@draft.sketch) }
  @last_field = field
  save(sketch)
}

pub fn undo_step() {
  var sketch = copy @draft.sketch
  if @history.undo(edit sketch) { save(sketch) }
  @last_field = none
}

fn save(sketch: Sketch) { @saved.change(it => it.sketch = copy sketch) }

// Undo would otherwise take back another tab's work.
fn forget_steps() {
  @history.clear()
  @last_field = none
}
