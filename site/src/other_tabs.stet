// Keeps up with the other tabs, which share this one's saves. Another tab can rename the picture
// that's being played here, delete it, or play on in its game, and `catch_up` follows all three.
//
// The shelf, the best scores and "Do the sums for me" are read straight from saves.stet, so they
// follow by themselves. studio.stet follows the draft, and dealer.stet checks that a yes is still
// about the game or the draft that it asked about.
import ./saves
import ./session

// A tab that was asleep hears of many changes at once, so any of these steps may apply.
pub fn catch_up() {
  // This comes first, since a picture under its old title would look as if it had been deleted.
  session.follow_renaming()
  session.leave_if_deleted()

  // This comes last, since the saved game is looked up by the picture's new title. If it was only
  // renamed, the two attempts are equal by now, so the paint and the steps to undo stay.
  if saves.attempt_at(session.picture) is some(theirs) and theirs != session.attempt {
    session.resume(session.picture)
  }
}
