// What's beside the board: the score, the latest pour and the notebook.
import ./ending { Ending }
import ./flow
import ./report { Report, report_on }
import ./session

live reports = session.pours.map(pour => report_on(session.drawing, pour))

pub view Panel() {
  <aside>
    <Scoreboard/>
    <div role="status">
      if session.is_playing { <Latest/> } else { <Ending/> }
    </div>
    <Notebook/>
    if session.is_playing {
      <footer><button class="ghost small" on.click={session.give_up()}>"Give up"</button></footer>
    }
  </aside>
}

view Latest() {
  <section class="card readout">
    if session.has_spilled {
      <p>
        <strong>"These patches still leak. "</strong>
        "Paint gets from one room to another somewhere. Dams don't count when you color it in."
      </p>
    }
    if @reports.get(session.shown_pour else @reports.size - 1) is some(report) {
      <Readout report={report}/>
    } else {
      <p>
        "This outline looks closed, but the real one lacks "
        <strong>{session.picture.gap_count.with_noun("pixel", "pixels")}</strong>
        ". Paint will find the way through, and all that you'll see is how much it filled."
      </p>
    }
  </section>
}

view Scoreboard() {
  <header>
    <h2>{session.picture.title}</h2>
    <dl>
      <div><dt>"Gaps"</dt><dd>{session.picture.gap_count}</dd></div>
      <div><dt>"Score"</dt><dd>{session.game.score()}</dd></div>
      <div><dt>"Par"</dt><dd>{session.picture.par}</dd></div>
    </dl>
  </header>
}

// The number counts up as the paint spreads, but a screen reader only hears where it stops.
view Readout(report: Report) {
  <p class="area" class.leak={report.has_leaked()}>
    <strong aria-hidden="true">{flow.share_of(report.area)}</strong>
    <span class="sr-only">"{report.area} "</span>
    if report.area == 1 { "pixel filled" } else { "pixels filled" }
  </p>
  <p class="verdict">{report.verdict()}</p>
}

view Notebook() {
  if not @reports.is_empty() {
    <ol class="notebook" aria-label="Your pours" reversed>
      for index, report in reverse @reports key index {
        <li>
          <button
            class="plain"
            aria-pressed={session.shown_pour == index}
            on.click={session.show_pour(index)}
          >
            <small>"{index + 1} "</small>
            <span class="basin">"{report.basin} "</span>
            <span class="figures">"{report.size} → " <strong>"{report.area} "</strong></span>
            <span class="outcome" class.leak={report.has_leaked()}>
              if report.has_leaked() { "+{report.area - report.size}" } else { "held" }
            </span>
          </button>
        </li>
      }
    </ol>
  }
}
