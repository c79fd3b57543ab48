// Beginning and ending games, which means asking first if some work would be lost.
import router
import widgets/dialog
import ./deal { Deal }
import ./gallery { Picture }
import ./hand
import ./session

pub fn open(picture: Picture) {
  session.open(picture)
  hand.pick(:pour)
}

pub action deal_again() {
  skip if running

  await replace_game(Deal { picture: session.picture, seed: session.random_seed() })
}

pub action give_up() {
  skip if running

  detail = "You'll see where the gaps were, and this game will be over."
  if await dialog.confirm("Give up?", detail: detail, accept: "Show me", decline: "Keep looking") {
    session.give_up()
  }
}

// The link is taken out of the address, or a reload would come back to it from another picture.
task follow_link {
  linked = Deal.parse(router.query("picture") else "", router.query("seed") else "") else return
  router.replace("/")
  open(linked.picture)
  if session.deal != linked { await replace_game(linked) }
}

fn replace_game(fresh: Deal) {
  if session.is_playing and not session.pours.is_empty() {
    detail = "You're partway through this picture, and your pours will be lost."
    is_sure = await dialog.confirm(
      "Start over with new gaps?",
      detail: detail,
      accept: "Start over",
      decline: "Keep playing",
    )
    if not is_sure { return }
  }

  session.start(fresh)
  hand.pick(:pour)
}
