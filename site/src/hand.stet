// What the player is pointing at, and the gesture that's under way.
import ./grid { Pixel }
import ./session

pub var cursor: Pixel? = none

// Where the gesture began.
pub var anchor: Pixel? = none

pub fn point_at(pixel: Pixel?) { @cursor = pixel }

pub fn press() { @anchor = @cursor }

// A gesture takes effect where it ends, so a finger can slide to the right pixel first.
pub fn release() {
  if @anchor is not none and @cursor is some(spot) { session.pour(spot) }
  cancel()
}

pub fn cancel() { @anchor = none }
