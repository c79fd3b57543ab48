// The game that's being played.
import router
import ./deal { Deal, seed_count }
import ./flow
import ./gallery { Picture }
import ./grid { Pixel }

pub var deal = linked_deal() else random_deal(:toadstool)
pub var game = @deal.start()

// The pour whose paint is on the board.
pub var shown_pour: Size? = none

pub live picture = @deal.picture
pub live drawing = @picture.drawing()
pub live pours = @game.pours

fn linked_deal() -> Deal? {
  Deal.parse(try router.query("picture"), try router.query("seed"))
}

fn random_deal(picture: Picture) -> Deal { Deal { picture, seed: Random.below(seed_count) } }

pub fn pour(spot: Pixel) {
  @game.play(:pour(spot))
  if @game.same_pour(spot) is some(index) { show_pour(index) }
}

pub fn show_pour(index: Size) {
  @shown_pour = index
  flow.start(700ms)
}
