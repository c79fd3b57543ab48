// The picture that's being played, and its game, which is saved after every move.
import ./album { Attempt }
import ./clues { Clues, deduce }
import ./deal { Deal, Shuffle, seed_count }
import ./design { Design }
import ./game { Game, Move }
import ./moves
import ./naming { Naming }
import ./picture { Picture }
import ./playback
import ./saves

var bookmark = saves.bookmark(saves.last_picture())
pub live picture = @bookmark.picture
pub live picture_id = @bookmark.id

pub var attempt = saved_or_new_attempt(@picture)
pub var game = replay_attempt()

pub live deal = Deal { picture: @picture, shuffle: @attempt.shuffle.value }
pub live drawing = @picture.drawing()
pub live naming = Naming { drawing: @drawing, uses_the: @picture is :classic(_) }
pub live pours = @game.pours
pub live is_playing = @game.status == :playing
pub live has_spilled = @is_playing and @game.spills.has(@game.marks.patches)

pub live clues: Clues? = if saves.does_sums {
  deduce(@drawing.rooms, @picture.gap_count(), @pours)
} else {
  none
}

pub fn random_shuffle() -> Shuffle { Shuffle { seed: Random.below(seed_count) } }

fn saved_or_new_attempt(chosen: Picture) -> Attempt {
  saves.attempt_at(chosen) else Attempt(random_shuffle())
}

// The claims in app.stet name this as the only function that may plant the gaps.
fn replay_attempt() -> Game { @attempt.replay(@picture) }

fn load(chosen: Picture, loaded: Attempt) {
  @bookmark = saves.bookmark(chosen)
  @attempt = loaded
  @game = replay_attempt()
  moves.forget_steps()
  playback.clear()
}

// Goes back to a picture as it was left, or begins it. This saves nothing.
pub fn resume(chosen: Picture) { load(chosen, saved_or_new_attempt(chosen)) }

// The same, and a reload comes back to it.
pub fn open(chosen: Picture) {
  resume(chosen)
  save()
}

pub fn start(fresh: Deal) {
  load(fresh.picture, Attempt(fresh.shuffle))
  save()
}

pub fn play(move: Move) {
  before = copy @game
  @game.play(move)
  if @game == before { return }
  @attempt.add(move)
  save()
}

pub fn save() { saves.keep(@picture, @attempt, @game.winning_score()) }

pub fn rename(design: Design, typed: Str) {
  saves.rename(design, typed)
  follow_renaming()
}

// The game isn't loaded again, so that its paint and its steps to undo stay.
pub fn follow_renaming() {
  found = saves.find_again(@bookmark)
  if found.picture != @picture {
    @attempt.shuffle.value = @deal.renamed(found.picture).shuffle
  }

  if found != @bookmark { @bookmark = found }
}

pub fn delete(design: Design) {
  saves.delete(design)
  leave_if_deleted()
}

pub fn leave_if_deleted() {
  if not saves.is_on_shelf(@picture) { resume(saves.last_picture()) }
}
