// Beginning and ending games, which means asking first if some work would be lost.
import browser
import router
import widgets/dialog
import widgets/toasts
import ./deal { Deal }
import ./draft { Draft }
import ./hand
import ./links
import ./moves
import ./picture { Picture }
import ./portfolio { max_designs }
import ./saves
import ./session
import ./studio
import ./wording { isolate }

pub fn open(picture: Picture) {
  session.open(picture)
  studio.show(false)
  hand.pick(:pour)

  // On a phone, the pictures are far below the board.
  Window.scroll_into_view("easel")
}

pub action start_draft(fresh: Draft) {
  skip if running

  if fresh != studio.draft {
    if not studio.draft.is_blank()
        and not await confirm_draft("Replace your draft?", "Replace it") {
      return
    }

    studio.start(fresh)
  }

  studio.show(true)
  Window.scroll_into_view("easel")
}

pub action discard_draft() {
  skip if running

  if await confirm_draft("Discard your draft?", "Discard it") { studio.start(Draft()) }
}

// A picture that's on the shelf already keeps its game.
pub fn play_draft() {
  design = studio.draft.finish() else {
    studio.refuse()
    return Window.scroll_into_view("faults")
  }

  picture = Picture.of(design)
  if saves.shelve(Deal { picture, shuffle: session.random_shuffle() }) {
    open(picture)
  } else {
    refuse("{full_shelf} Your draft is kept.")
  }
}

pub action deal_again() {
  skip if running

  await replace_game(Deal { picture: session.picture, shuffle: session.random_shuffle() })
}

pub action give_up() {
  skip if running

  detail = "You'll see where the gaps were, and this game will be over."
  if await confirm("Give up?", detail, accept: "Show me", decline: "Keep looking") {
    moves.give_up()
  }
}

pub action delete() {
  skip if running

  title = isolate(session.picture.title())
  detail = "“{title}” will be gone from the shelf, with its game and its best score."
  if await confirm("Delete this picture?", detail, accept: "Delete it", decline: "Keep it") {
    :drawn(design) = copy session.picture else return
    session.delete(design)
    hand.pick(:pour)
  }
}

pub action share() {
  skip if running

  // A first visit's gaps aren't saved until a move is made, so a reload would leave the link
  // behind.
  session.save()
  link = "{window.location.origin}{links.write(session.deal)}"
  if await Clipboard.write(link) {
    toasts.show("Link copied. Whoever opens it gets the same gaps as you.", kind: :success)
  } else {
    toasts.show("This browser wouldn't copy the link, which is {link}", duration: 30s)
  }
}

// The link is taken out of the address, or a reload would come back to it from another picture.
task follow_link {
  if not links.is_link(router.url) { return }
  parsed = links.read(router.url)
  router.replace("/")
  linked = parsed else return refuse("That link can't be read. It may have been cut short.")
  if not saves.shelve(linked) { return refuse("{full_shelf} Then open the link again.") }
  open(linked.picture)
  if session.deal != linked { await replace_game(linked) }
}

const full_shelf = "The shelf is full, with {max_designs} drawn pictures. Delete one to make space."

fn refuse(why: Str) { toasts.show(why, kind: :error, duration: 30s) }

fn replace_game(fresh: Deal) {
  if session.game.has_work_to_lose() {
    detail = "You're partway through this picture, and your pours, dams and patches will be lost."
    is_sure = await confirm(
      "Start over with new gaps?",
      detail,
      accept: "Start over",
      decline: "Keep playing",
    )
    if not is_sure { return }
  }

  session.start(fresh.renamed(session.picture))
  hand.pick(:pour)
}

// Another tab may begin a new game while a question is open, and a yes doesn't apply to that one.
// If it only renames the picture, that's still the same game.
fn confirm(title: Str, detail: Str, accept: Str, decline: Str) -> Bool {
  claim if result { dialog.confirm returned true }

  (asked_about, id) = (copy session.deal, session.picture_id)
  if not await dialog.confirm(title, detail: detail, accept: accept, decline: decline) {
    return false
  }

  if session.picture_id == id and session.deal == asked_about.renamed(session.picture) {
    return true
  }

  toasts.show("Another tab has begun a new game here, so it was left alone.")
  false
}

// Nor does a yes apply to what another tab has drawn since.
fn confirm_draft(title: Str, accept: Str) -> Bool {
  claim if result { dialog.confirm returned true }

  asked_about = copy studio.draft
  detail = "There's only one draft, and it can't be brought back. The pictures on the shelf stay."
  if not await dialog.confirm(title, detail: detail, accept: accept, decline: "Keep it") {
    return false
  }

  if studio.draft == asked_about { return true }
  toasts.show("Another tab has changed the draft, so it was left alone.")
  false
}
