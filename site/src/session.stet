// The game that's being played, which is saved after every move.
import storage
import extra/undo
import ./album { Album, Attempt }
import ./clues { Clues, deduce }
import ./deal { Deal, Seed, seed_count }
import ./design { Design }
import ./flow
import ./game { Game, Move }
import ./grid { Pixel }
import ./lineup { line_up }
import ./marks { Dam, Marks }
import ./naming { Naming }
import ./picture { Picture }
import ./portfolio { Portfolio }

live saved = storage.slot("one-missing-pixel", Album(), on.outside_change: follow_other_tab())
live album = @saved.value

live saved_drawings =
  storage.slot("one-missing-pixel-drawn", Portfolio(), on.outside_change: follow_other_tab())

live portfolio = @saved_drawings.value
pub live standings = line_up(@album, @portfolio)

pub var picture = last_picture()

// This stays the same when a drawn picture is renamed. The eight have none.
pub var picture_id = @portfolio.id_of(@picture)

var attempt = attempt_at(@picture)
pub var game = first_game()

// Only dams and patches can be undone, since what a pour showed can't be forgotten.
var history = undo.History<Marks>.new()

// The pour whose paint is on the board.
pub var shown_pour: Size? = none

pub live deal = @attempt.deal(@picture)
pub live drawing = @picture.drawing()
pub live naming = Naming { drawing: @drawing, uses_the: @picture is :classic(_) }
pub live pours = @game.pours
pub live does_sums = @album.does_sums

pub live clues: Clues? = if @does_sums {
  deduce(@drawing.rooms, @picture.gap_count(), @pours)
} else {
  none
}

pub live is_playing = @game.status == :playing
pub live has_spilled = @is_playing and @game.spills.has(@game.marks.patches)
pub live can_color_in = @is_playing and not @game.marks.patches.is_empty()
pub live can_undo = @is_playing and @history.can_undo()
pub live can_clear_dams = @is_playing and not @game.marks.dams.is_empty()

pub fn random_seed() -> Seed { Random.below(seed_count) }

fn last_picture() -> Picture {
  if @portfolio.current is some(design) { :drawn(design) } else { :classic(@album.current) }
}

fn saved_attempt(chosen: Picture) -> Attempt? {
  match chosen {
    :classic(classic) => @album.attempts.get(classic)
    :drawn(design) => @portfolio.designs.get(design)?.attempt
  }
}

fn attempt_at(chosen: Picture) -> Attempt {
  saved_attempt(chosen) else Attempt { seed: random_seed() }
}

fn first_game() -> Game { @attempt.replay(@picture) }

// Puts a deal's picture on the shelf, unless it's there already. Returns false if there's no space.
pub fn shelve(dealt: Deal) -> Bool {
  :drawn(design) = dealt.picture else return true
  @saved_drawings.change(it => it.add(design, dealt.seed, former_checksum: dealt.former_checksum))
}

// Goes back to a picture as it was left, or begins it.
pub fn open(chosen: Picture) {
  load(chosen, attempt_at(chosen))
  save()
}

pub fn start(fresh: Deal) {
  load(fresh.picture, Attempt.at(fresh))
  save()
}

pub fn delete(design: Design) {
  @saved_drawings.change(it => it.delete(design))
  leave_if_deleted()
}

pub fn rename(design: Design, typed: Str) {
  _ = @saved_drawings.change(it => it.rename(design, typed))
  follow_renaming()
}

// The game isn't loaded again, so that its paint and its steps to undo stay.
fn follow_renaming() {
  renamed = Picture.drawn(@portfolio.with_id(@picture_id else return) else return)
  if renamed == @picture { return }
  @attempt = @attempt.renamed(@picture, renamed)
  @picture = renamed
}

fn leave_if_deleted() {
  if @picture is :drawn(design) and not @portfolio.designs.has(design) {
    instead = last_picture()
    load(instead, attempt_at(instead))
  }
}

fn load(chosen: Picture, loaded: Attempt) {
  @picture = chosen
  @picture_id = @portfolio.id_of(chosen)
  @attempt = loaded
  @game = loaded.replay(chosen)
  @history.clear()
  @shown_pour = none
  spill.stop()
}

// Two tabs on the same picture play the same game, so that neither undoes the other's moves.
fn follow_other_tab() {
  follow_renaming()
  leave_if_deleted()

  // The picture may have been deleted, and added again.
  @picture_id = @portfolio.id_of(@picture)
  if saved_attempt(@picture) is some(theirs) and theirs != @attempt { load(@picture, theirs) }
}

pub fn save() {
  (latest, won_with) = (@attempt, @game.winning_score())
  match copy @picture {
    :classic(classic) => {
      @saved.change(it => it.keep(classic, latest, won_with))
      if @portfolio.current is not none { @saved_drawings.change(it => it.leave()) }
    }
    :drawn(design) => @saved_drawings.change(it => it.keep(design, latest, won_with))
  }
}

fn play(move: Move) {
  before = copy @game
  @game.play(move)
  if @game == before { return }
  @attempt.add(move)
  save()
}

pub fn set_does_sums(is_on: Bool) { @saved.change(it => it.does_sums = is_on) }

pub fn pour(spot: Pixel) {
  play(:pour(spot))
  if @game.same_pour(spot) is some(index) { show_paint(index) }
}

// This puts the pour's dams back too, so that the player can carry on from there.
pub fn show_pour(index: Size) {
  change_marks(marks => marks.dams = @game.pours[index].marks.dams)
  show_paint(index)
}

fn show_paint(index: Size) {
  @shown_pour = index
  flow.start(if @is_playing { 700ms } else { 2500ms })
}

pub fn show_colors() {
  @shown_pour = none
  flow.start(1400ms)
}

pub fn color_in() {
  play(:color_in)
  if @is_playing { spill() } else { show_colors() }
}

// The board is covered in paint for as long as this runs.
pub action spill() {
  restart if running

  await sleep(1400ms)
}

pub fn give_up() {
  play(:give_up)
  show_colors()
}

pub fn draw_dam(dam: Dam) { change_marks(marks => marks.draw_dam(dam)) }

pub fn clear_dams() { change_marks(marks => marks.dams.clear()) }

pub fn toggle_patch(pixel: Pixel) { change_marks(marks => marks.toggle_patch(pixel)) }

pub fn undo_marks() {
  var marks = copy @game.marks
  if @history.undo(edit marks) { set_marks(marks) }
}

fn change_marks(change: fn(edit Marks)) {
  var marks = copy @game.marks
  @history.change(edit marks, change)
  set_marks(marks)
}

fn set_marks(marks: Marks) {
  play(:mark(marks))
  @shown_pour = none
}
