// Asks for a new title for the picture that's being played.
import browser
import widgets/dialog
import ./design { Design, max_title }
import ./portfolio { Refusal }
import ./session
import ./wording { clip }

pub view Renamer(design: Design, on.close) {
  var typed = design.title
  var refusal: Refusal? = none

  fn accept() {
    session.rename(design, @typed) catch why {
      @refusal = why
      Window.focus("new-title")
      return
    }

    on.close()
  }

  <dialog.Dialog aria-label="Rename this picture" on.close={on.close()}>
    <h2>"Rename this picture"</h2>
    <form on.submit={accept()}>
      <label>
        "Title"
        <input
          id="new-title"
          dir="auto"
          autocomplete="off"
          autofocus
          aria-invalid={@refusal is not none}
          value={@typed}
          on.mount={element.select()}
          on.input={
            @typed = clip(value, max_title)
            @refusal = none
          }
        />
      </label>
      if @refusal is some(refusal) {
        <p class="alert danger" role="alert">{refusal.in_words()}</p>
      }
      <footer>
        <button type="button" on.click={on.close()}>"Cancel"</button>
        <button class="primary">"Rename it"</button>
      </footer>
    </form>
  </dialog.Dialog>
}
