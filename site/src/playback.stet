// Which paint is on the board, and how long it takes to spread.
import ./flow
import ./session

// The pour whose paint is on the board.
pub var shown_pour: Size? = none

// Once the game is over, the paint goes on through the gaps, and is given longer.
pub fn show_pour(index: Size) {
  @shown_pour = index
  flow.start(if session.is_playing { 700ms } else { 2500ms })
}

pub fn hide_pour() { @shown_pour = none }

pub fn show_colors() {
  hide_pour()
  flow.start(1400ms)
}

// The board is covered in paint for as long as this runs.
pub action spill() {
  restart if running

  await sleep(1400ms)
}

pub fn clear() {
  hide_pour()
  spill.stop()
}
