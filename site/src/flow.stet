// The clock that paint spreads by.

// How much of the paint on the board has spread, from 0 to 1.
pub var progress = 1.0

pub action start(duration: Duration) {
  restart if running

  if not Window.matches_media("(prefers-reduced-motion: reduce)") {
    @progress = 0.0
    began = await Window.next_frame()
    while @progress < 1.0 {
      now = await Window.next_frame()
      @progress = min((now - began) / F64(duration.ms()), 1.0)
    }
  }

  @progress = 1.0
}

// The part of an amount that has been reached so far.
pub fn share_of(amount: Size) -> Size { (F64(amount) * @progress).to_int_clamped(0, amount) }
