// The one draft, which is saved after every change.
import storage
import extra/undo
import ./draft { Draft }
import ./grid { Pixel }
import ./sketch { Sketch }

live saved = storage.slot("one-missing-pixel-draft", Draft(), on.outside_change: forget_steps())
pub live draft = @saved.value

// Each tab comes back from a reload to whichever it showed, the editor or the game.
live showing = storage.slot("one-missing-pixel-editing", false, area: :tab)
pub live is_open = @showing.value

var history = undo.History<Sketch>.new()
pub live can_undo = @history.can_undo()

pub fn show(is_shown: Bool) {
  if is_shown != @is_open { @showing.set(is_shown) }
}

pub fn stroke(pixels: [Pixel], is_ink: Bool) {
  var sketch = copy @draft.sketch
  @history.change(edit sketch, it => it.stroke(pixels, is_ink))
  save(sketch)
}

pub fn undo_step() {
  var sketch = copy @draft.sketch
  if @history.undo(edit sketch) { save(sketch) }
}

fn save(sketch: Sketch) { @saved.change(it => it.sketch = copy sketch) }

// Undo would otherwise take back another tab's work.
fn forget_steps() { @history.clear() }
