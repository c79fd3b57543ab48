// The drawn pictures that are on the shelf. They're saved apart from the album, so that a tab which
// still runs an older page can't write over them, or find its own save unreadable.
import json { Json }
import ./album { Attempt, best_after }
import ./deal { Deal, Shuffle }
import ./design { Design, max_title }
import ./gallery { Classic }
import ./picture { Picture }
import ./wording { is_tidy, tidy }

pub const max_designs = 24

pub data Progress { attempt: Attempt, best_score: Int? = none, id: Int? = none }
pub Progress is Json

// Renaming keeps a picture's id, which is how other tabs find it again. Older saves have no ids.
fn id_in(design: Design, kept: Progress) -> Int { kept.id else Int(design.checksum()) }

// `current` is the picture to come back to, or none if that's one of the eight.
pub type Portfolio {
  pub readonly designs: Map<Design, Progress> = Map(),
  pub readonly current: Design? = none,
}
  claim @designs.size <= max_designs
  claim if @current is some(design) { @designs.has(design) }

pub Portfolio is Json

pub fn Portfolio.new() -> Portfolio {
  claim result.designs.is_empty()

  Portfolio {}
}

// A picture and the id that it has on the shelf. The eight have none.
pub type Bookmark { pub readonly picture: Picture, pub readonly id: Int? }

pub fn Portfolio.bookmark(self, picture: Picture) -> Bookmark {
  Bookmark { picture, id: @id_of(picture) }
}

// A picture that has been renamed is found by its id. One that has been deleted and added again is
// still the same picture, though it may have a new id.
pub fn Portfolio.find_again(self, marked: Bookmark) -> Bookmark {
  if marked.id is some(id) and @with_id(id) is some(design) { return @bookmark(:drawn(design)) }
  @bookmark(marked.picture)
}

fn Portfolio.id_of(self, picture: Picture) -> Int? {
  :drawn(design) = picture else return none
  id_in(design, try @designs.get(design))
}

fn Portfolio.with_id(self, id: Int) -> Design? {
  for design, kept in @designs {
    if id_in(design, kept) == id { return design }
  }

  none
}

// Every picture but this one is on both shelves or neither, with the same game and best score.
spec fn differ_only_in(design: Design, a: Map<Design, Progress>, b: Map<Design, Progress>) -> Bool {
  every other: Design {
    if other != design { a.get(other) == b.get(other) }
  }
}

// Returns whether the picture is on the shelf now. One that wasn't begins with this shuffle.
pub fn Portfolio.add(edit self, design: Design, shuffle: Shuffle) -> Bool {
  claim result == ((old @designs).has(design) or old @designs.size < max_designs)
  claim differ_only_in(design, @designs, old @designs)
  claim if result and not (old @designs).has(design) {
    @designs.get(design) is some(now)
      and now.attempt.shuffle.value == shuffle
      and now.attempt.moves.is_empty()
      and now.best_score is none
  } else {
    identical(self, old self)
  }

  if @designs.has(design) { return true }
  if @designs.size == max_designs { return false }

  // A picture that once had this title may still have this id.
  var id = Int(design.checksum())
  while @with_id(id) is not none { id += 1 }
  @designs[design] = Progress { attempt: Attempt(shuffle), id }
  true
}

// Keeps the latest attempt at a picture. `won_with` is its score, if it has been won.
pub fn Portfolio.keep(edit self, design: Design, attempt: Attempt, won_with: Int?) {
  claim differ_only_in(design, @designs, old @designs)

  // A picture that another tab has deleted doesn't come back.
  claim if not (old @designs).has(design) { identical(self, old self) }

  // The best score is the one that it had or the one just won, and is no worse than either.
  claim if (old @designs).get(design) is some(before) {
    @current == design
      and @designs.get(design) is some(now)
      and now.attempt == attempt
      and (now.best_score == before.best_score or now.best_score == won_with)
      and is_no_worse(now.best_score, before.best_score)
      and is_no_worse(now.best_score, won_with)
  }

  kept = @designs.get(design) else return
  var now = Progress { ..kept, attempt }
  if won_with is some(score) { now.best_score = best_after(kept.best_score, score) }
  @designs[design] = now
  @current = design
}

spec fn is_no_worse(best: Int?, other: Int?) -> Bool {
  if other is some(score) { best is some(lowest) and lowest <= score }
}

pub type Refusal = no_title | already_there | gone

pub table Refusal.in_words(self) -> Str {
  :no_title      => "It needs a title."
  :already_there => "That would make it the same as another picture on the shelf. Choose a different title."
  :gone          => "Another tab has just changed this picture, so it was left alone."
}

// Returns the picture under its new title.
pub fn Portfolio.rename(edit self, design: Design, typed: Str) -> Design {
  spec title = tidy(typed, max_title)
  spec was = old @designs

  // It's accepted just when the title is a proper one, and doesn't make two pictures the same.
  claim succeeds
    == (was.has(design)
      and is_tidy(title, max_title)
      and (title == design.title or not has_twin(was, design, title)))
  claim if fails or title == design.title { identical(self, old self) }
  claim if succeeds {
    result.title == title
      and result.gap_count == design.gap_count
      and result.drawing == design.drawing
  }

  // No picture is added, dropped or moved, and no other one changes.
  claim @designs.size == was.size
  claim if succeeds {
    every at in 0..was.size {
      if was.key_at(at) == design {
        @designs.key_at(at) == result
      } else {
        @designs.key_at(at) == was.key_at(at) and @designs.value_at(at) == was.value_at(at)
      }
    }
  }

  // It keeps its moves, its best score and its id, and the moves are played on the same gaps.
  claim if succeeds and was.get(design) is some(before) {
    @designs.get(result) is some(now)
      and now.attempt.moves == before.attempt.moves
      and deal_of(result, now).plants_like(deal_of(design, before))
      and now.best_score == before.best_score
      and id_in(result, now) == id_in(design, before)
  }

  claim if succeeds {
    @current == if old @current == design { some(result) } else { old @current }
  }

  kept = copy (@designs.get(design) else fail Refusal.gone)
  renamed = design.retitled(tidy(typed, max_title)) else fail Refusal.no_title
  if renamed == design { return renamed }
  if @designs.has(renamed) or Picture.of(renamed) is :classic(_) { fail Refusal.already_there }

  attempt = Attempt(kept.attempt.shuffle.value.renamed(design, renamed), moves: kept.attempt.moves)
  moved = Progress { ..kept, attempt, id: id_in(design, kept) }
  @designs = swap_in(@designs, design, renamed, moved)
  if @current == design { @current = renamed }
  renamed
}

spec fn deal_of(design: Design, kept: Progress) -> Deal {
  Deal { picture: :drawn(design), shuffle: kept.attempt.shuffle.value }
}

// Puts a new entry in the place of the one for `from`.
fn swap_in(
  designs: Map<Design, Progress>,
  from: Design,
  to: Design,
  moved: Progress,
) -> Map<Design, Progress> {
  proved require not designs.has(to)
  claim result.size == designs.size and is_swapped(designs, result, from, to, moved)

  var swapped = Map<Design, Progress>()
  for at in 0..designs.size {
    invariant swapped.size == at and is_swapped(designs, swapped, from, to, moved)

    design = designs.key_at(at)
    if design == from { swapped[to] = moved } else { swapped[design] = designs.value_at(at) }
  }

  swapped
}

spec fn is_swapped(
  before: Map<Design, Progress>,
  after: Map<Design, Progress>,
  from: Design,
  to: Design,
  moved: Progress,
) -> Bool {
  every at in 0..after.size {
    if before.key_at(at) == from {
      after.key_at(at) == to and after.value_at(at) == moved
    } else {
      after.key_at(at) == before.key_at(at) and after.value_at(at) == before.value_at(at)
    }
  }
}

// Some picture on the shelf, or one of the eight, is this one in all but its title, and has
// `title`.
spec fn has_twin(designs: Map<Design, Progress>, design: Design, title: Str) -> Bool {
  (any other, _ in designs {
    other.title == title and other.gap_count == design.gap_count and other.drawing == design.drawing
  })
    or any classic in Classic.all {
      classic.title == title
        and classic.gap_count == design.gap_count
        and classic.drawing() == design.drawing
    }
}

pub fn Portfolio.delete(edit self, design: Design) {
  claim not @designs.has(design) and differ_only_in(design, @designs, old @designs)

  @designs.retain((other, _) => other != design)
  if @current == design { @current = none }
}

// The player has gone to one of the eight.
pub fn Portfolio.leave(edit self) {
  claim @current is none and identical(@designs, old @designs)

  @current = none
}
