// What the player can do in a game, and Undo.
import extra/undo
import ./grid { Pixel }
import ./marks { Dam, Marks }
import ./playback
import ./session

// Only dams and patches can be undone, since what a pour showed can't be forgotten.
var history = undo.History<Marks>.new()

pub live can_undo = session.is_playing and @history.can_undo()
pub live can_clear_dams = session.is_playing and not session.game.marks.dams.is_empty()
pub live can_color_in = session.is_playing and not session.game.marks.patches.is_empty()

pub fn pour(spot: Pixel) {
  session.play(:pour(spot))
  if session.game.same_pour(spot) is some(index) { playback.show_pour(index) }
}

// This puts the pour's dams back too, so that the player can carry on from there.
pub fn go_back_to_pour(index: Size) {
  change_marks(marks => marks.dams = session.pours[index].marks.dams)
  playback.show_pour(index)
}

pub fn color_in() {
  session.play(:color_in)
  if session.is_playing { playback.spill() } else { playback.show_colors() }
}

pub fn give_up() {
  session.play(:give_up)
  playback.show_colors()
}

pub fn draw_dam(dam: Dam) { change_marks(marks => marks.draw_dam(dam)) }

pub fn clear_dams() { change_marks(marks => marks.dams.clear()) }

pub fn toggle_patch(pixel: Pixel) { change_marks(marks => marks.toggle_patch(pixel)) }

pub fn undo_marks() {
  var marks = copy session.game.marks
  if @history.undo(edit marks) { set_marks(marks) }
}

pub fn forget_steps() { @history.clear() }

fn change_marks(change: fn(edit Marks)) {
  var marks = copy session.game.marks
  @history.change(edit marks, change)
  set_marks(marks)
}

fn set_marks(marks: Marks) {
  session.play(:mark(marks))
  playback.hide_pour()
}
