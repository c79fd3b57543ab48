// Suggests what to do next, from what the player can see.
import ./clues { Clues }
import ./game { Game }

// `clues` is none for a player who does their own sums.
pub fn advice(game: Game, clues: Clues?) -> Text {
  if game.pours.is_empty() {
    return "Click a room to pour paint in it. If that fills more than the room's size, it leaks."
  }

  known = clues
    else return "What leaked is the size of the rooms that it reached, plus one for each gap on the way."

  (found, patches) = (known.found(), game.marks.patches)
  if found.any(gap => not patches.has(gap)) {
    return "You've pinned a gap down to one pixel, which has a ring round it. Patch it!"
  }

  if found.size == game.gap_count() { return "Every gap is patched. Color it in!" }
  if known.leads.filter(lead => lead.size > 1).min_by(lead => lead.size) is some(lead) {
    return "{whereabouts(known, lead.size)} Dam off about half of them, and pour beside the rest."
  }

  "Only the pixels with a dot can still be gaps. Pour in a room that has plenty round it."
}

fn whereabouts(clues: Clues, shortest: Size) -> Text {
  open_leads = clues.leads.count(lead => lead.size > 1)
  if open_leads == 1 { return "There's a gap among the {shortest} pink pixels." }
  "There are at least {open_leads} gaps among the pink pixels."
}
