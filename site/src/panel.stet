// What's beside the board: the score, the latest pour and the notebook.
import icons { Icon }
import ./coach
import ./dealer
import ./draft { Draft }
import ./ending { Ending }
import ./flow
import ./help { Steps }
import ./moves
import ./playback
import ./renamer { Renamer }
import ./report { Report, patches_in_words, report_on, workings }
import ./saves
import ./session
import ./sidebar { Choices, Sidebar }

live reports = session.pours.map(pour => report_on(session.naming, pour))

pub view Panel() {
  <Sidebar>
    <Scoreboard/>
    <div role="status">
      if session.is_playing { <Latest/> } else { <Ending/> }
    </div>
    if session.is_playing and session.pours.is_empty() { <div class="primer"><Steps/></div> }
    <Notebook/>
    if session.is_playing {
      <footer>
        <label>
          <input
            type="checkbox"
            role="switch"
            checked={saves.does_sums}
            on.change={saves.set_does_sums(checked)}
          />
          "Do the sums for me"
        </label>
        <span>
          <button class="ghost small" on.click={dealer.deal_again()}>"New gaps"</button>
          <button class="ghost small" on.click={dealer.give_up()}>"Give up"</button>
        </span>
      </footer>
    }
    // If another tab deletes the picture, a title that's being typed mustn't go to the next one.
    <PictureActions key={session.picture_id}/>
  </Sidebar>
}

view PictureActions() {
  var is_renaming = false

  <div class="picture-actions">
    <button class="ghost small" on.click={dealer.start_draft(Draft.copy_of(session.picture))}>
      <Icon name={icons.copy_plus}/>
      "Draw from a copy"
    </button>
    if session.picture is :drawn(design) {
      <button class="ghost small" on.click={@is_renaming = true}>
        <Icon name={icons.text_cursor_input}/>
        "Rename"
      </button>
      <button class="ghost small" on.click={dealer.delete()}>
        <Icon name={icons.trash}/>
        "Delete"
      </button>
      if @is_renaming {
        <Renamer design={design} on.close={@is_renaming = false}/>
      }
    }
  </div>
}

view Latest() {
  live index = playback.shown_pour else @reports.size - 1

  <section class="card readout">
    if @reports.get(@index) is some(report) {
      <Readout report={report}/>
      <OtherPatches/>
      if report.has_leaked() { <Workings index={@index}/> }
    } else {
      <p>
        "This outline looks closed, but the real one lacks "
        <strong>{session.picture.gap_count().with_noun("pixel", "pixels")}</strong>
        ". Paint will find the way through, and all that you'll learn is how much it filled."
      </p>
    }
  </section>
  <p class="coach" class.spilled={session.has_spilled}>
    if session.has_spilled {
      <Icon name={icons.droplets}/>
      <span>
        <strong>"These patches still leak. "</strong>
        "Dams don't count when you color it in. Pour with the patches on to see which of them hold."
      </span>
    } else {
      <Icon name={icons.lightbulb}/>
      <span>{coach.advice(session.game, session.clues)}</span>
    }
  </p>
}

// A pour from the notebook gets its dams back but not its patches, so its number may not be true of
// the board as it stands.
view OtherPatches() {
  marks = session.pours[playback.shown_pour else return].marks

  if marks.mask() != session.game.marks.mask() {
    <p class="other-patches">"This pour was made with {patches_in_words(marks.patches)}."</p>
  }
}

view Workings(index: Int) {
  if session.clues is some(clues) and session.pours.get(index) is some(pour) {
    <ul class="workings">
      for line in workings(session.naming, clues.read(pour), pour.area) { <li>{line}</li> }
    </ul>
  }
}

view Scoreboard() {
  <header>
    <h2><bdi>{session.picture.title()}</bdi></h2>
    <dl>
      <div><dt>"Gaps"</dt><dd>{session.picture.gap_count()}</dd></div>
      <div><dt>"Score"</dt><dd>{session.game.score()}</dd></div>
      <div><dt>"Par"</dt><dd>{session.picture.par()}</dd></div>
    </dl>
  </header>
}

// The number counts up as the paint spreads, but a screen reader only hears where it stops.
view Readout(report: Report) {
  <p id="number" class="area" class.leak={report.has_leaked()}>
    <strong aria-hidden="true">{flow.share_of(report.area)}</strong>
    <span class="sr-only">"{report.area} "</span>
    if report.area == 1 { "pixel filled" } else { "pixels filled" }
  </p>
  <p class="verdict">{report.verdict()}</p>
}

view Notebook() {
  if not @reports.is_empty() {
    <Choices class="notebook" aria-label="Your pours" reversed>
      for index, report in reverse @reports key index {
        <li>
          <button
            class="plain"
            aria-pressed={playback.shown_pour == index}
            on.click={moves.go_back_to_pour(index)}
          >
            <small>"{index + 1} "</small>
            <span class="basin">"{report.basin} "</span>
            <span class="figures">"{report.size} → " <strong>"{report.area} "</strong></span>
            <span class="outcome" class.leak={report.has_leaked()}>
              if report.has_leaked() { "+{report.area - report.size}" } else { "held" }
            </span>
          </button>
        </li>
      }
    </Choices>
  }
}
