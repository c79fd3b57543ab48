// What's said when a game is over.
import ./dealer
import ./lineup { next_to_win }
import ./saves
import ./session
import ./star_row { StarRow }
import ./stars { against_par, stars_for }

pub view Ending() {
  live score = session.game.score()
  live par = session.picture.par()
  live next = next_to_win(saves.standings, session.picture)

  <section class="card ending">
    if session.game.status == :won {
      <StarRow count={stars_for(@score, @par)}/>
      <h2>"Watertight!"</h2>
      <p>
        "You scored {@score}, which is {against_par(@score, @par)}." <small>{@breakdown}</small>
      </p>
      if @next is none {
        <p><strong>"That's every picture colored in."</strong></p>
      }
    } else {
      <h2>"Here's where it leaked"</h2>
    }
    <p class="muted">
      "Each gap has a ring round it."
      if not session.pours.is_empty() {
        " Choose a pour below to watch where its paint really went."
      }
    </p>
    <div class="row">
      <button on.click={dealer.deal_again()}>"New gaps"</button>
      if @next is some(next) {
        <button class="primary" on.click={dealer.open(next)}>"Next picture"</button>
      }
    </div>
  </section>
}

live breakdown = [
  (session.pours.size, "pour", "pours"),
  (session.game.spills.size, "spill", "spills"),
  (session.game.spare_patches(), "spare patch", "spare patches"),
]
  .filter(it => it.0 > 0)
  .map(((count, one, many)) => count.with_noun(one, many))
  .join(" + ")
