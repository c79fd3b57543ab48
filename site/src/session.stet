// The game that's being played.
import router
import extra/undo
import widgets/dialog
import ./clues { Clues, deduce }
import ./deal { Deal, seed_count }
import ./flow
import ./gallery { Picture }
import ./grid { Pixel }
import ./marks { Dam, Marks }

pub var deal = linked_deal() else random_deal(:toadstool)
pub var game = @deal.start()

// Only dams and patches can be undone, since what a pour showed can't be forgotten.
var history = undo.History<Marks>.new()

// The pour whose paint is on the board.
pub var shown_pour: Size? = none

pub var does_sums = true

pub live picture = @deal.picture
pub live drawing = @picture.drawing()
pub live pours = @game.pours

pub live clues: Clues? = if @does_sums {
  deduce(@drawing.rooms, @picture.gap_count, @pours)
} else {
  none
}

pub live is_playing = @game.status == :playing
pub live has_spilled = @is_playing and @game.spills.has(@game.marks.patches)
pub live can_color_in = @is_playing and not @game.marks.patches.is_empty()
pub live can_undo = @is_playing and @history.can_undo()
pub live can_clear_dams = @is_playing and not @game.marks.dams.is_empty()

fn linked_deal() -> Deal? {
  Deal.parse(try router.query("picture"), try router.query("seed"))
}

fn random_deal(picture: Picture) -> Deal { Deal { picture, seed: Random.below(seed_count) } }

pub fn pour(spot: Pixel) {
  @game.play(:pour(spot))
  if @game.same_pour(spot) is some(index) { show_pour(index) }
}

// This puts the pour's dams back too, so that the player can carry on from there.
pub fn show_pour(index: Size) {
  change_marks(marks => marks.dams = @game.pours[index].marks.dams)
  @shown_pour = index
  flow.start(if @is_playing { 700ms } else { 2500ms })
}

pub fn show_colors() {
  @shown_pour = none
  flow.start(1400ms)
}

pub fn color_in() {
  @game.play(:color_in)
  if @is_playing { spill() } else { show_colors() }
}

// The board is covered in paint for as long as this runs.
pub action spill() {
  restart if running

  await sleep(1400ms)
}

pub action give_up() {
  skip if running

  detail = "You'll see where the gaps were, and this game will be over."
  if await dialog.confirm("Give up?", detail: detail, accept: "Show me", decline: "Keep looking") {
    @game.play(:give_up)
    show_colors()
  }
}

pub fn draw_dam(dam: Dam) { change_marks(marks => marks.draw_dam(dam)) }

pub fn clear_dams() { change_marks(marks => marks.dams.clear()) }

pub fn toggle_patch(pixel: Pixel) { change_marks(marks => marks.toggle_patch(pixel)) }

pub fn undo_marks() {
  var marks = copy @game.marks
  if @history.undo(edit marks) { set_marks(marks) }
}

fn change_marks(change: fn(edit Marks)) {
  var marks = copy @game.marks
  @history.change(edit marks, change)
  set_marks(marks)
}

fn set_marks(marks: Marks) {
  @game.play(:mark(marks))
  @shown_pour = none
}

pub fn set_does_sums(is_on: Bool) { @does_sums = is_on }
