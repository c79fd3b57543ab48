import icons { Icon }
import random
import widgets/dialog
import widgets/toasts
import widgets/tooltips
import ./album { Album }
import ./board { Board }
import ./commands
import ./dealer
import ./double_clicks
import ./draft { Draft }
import ./draft_panel { DraftPanel }
import ./editor { Editor }
import ./game { Game }
import ./help { Help }
import ./moves
import ./panel { Panel }
import ./planting
import ./portfolio { Portfolio }
import ./puzzle { Puzzle }
import ./session
import ./shelf { Shelf }
import ./studio
import ./toolbar { EditorToolbar, Toolbar }

// The page knows the seed, so it could work the gaps out, or try moves on a copy of the game. It
// only ever plants them to load a game, and only plays the moves that the player made.
claim never uses planting.plant except [session.replay_attempt]
claim never uses random.new except [session.replay_attempt]
claim never uses Puzzle.of except [session.replay_attempt]
claim never uses Game.play except [session.play, session.replay_attempt]
claim never uses session.play except [moves.pour, moves.color_in, moves.give_up, moves.set_marks]

// Moves and scores are only saved from the game that's being played.
claim never uses Album.keep except [session.save]
claim never uses Portfolio.keep except [session.save]

// A game that has been begun is only replaced, given up or deleted if the player has agreed to
// that.
claim before session.start(_) {
  Game.has_work_to_lose returned false or dealer.confirm returned true
}

claim before moves.give_up() { dealer.confirm returned true }
claim before session.delete(_) { dealer.confirm returned true }
claim never uses Portfolio.delete except [session.delete]

// So is the draft, unless it's blank.
claim before studio.start(_) {
  Draft.is_blank returned true or dealer.confirm_draft returned true
}

claim never uses dialog.confirm except [dealer.confirm, dealer.confirm_draft]

view Page() {
  live other_side = if studio.is_open { "Back to the game" } else { "Draw your own" }

  <main on.mount={double_clicks.listen()} on.keydown={commands.hear(event)}>
    <header>
      <img src="/icon.svg" alt=""/>
      <h1>"One Missing Pixel"</h1>
      // This is one button either way, so that it keeps the focus.
      <button class="ghost" aria-label={@other_side} on.click={studio.show(not studio.is_open)}>
        <Icon name={if studio.is_open { icons.arrow_left } else { icons.pencil }}/>
        <span class="wide-only">{@other_side}</span>
      </button>
      if not studio.is_open {
        <button
          class="ghost"
          aria-label="Share"
          data-tip="Copy a link to these same gaps"
          on.click={dealer.share()}
        >
          <Icon name={icons.link}/>
          <span class="wide-only">"Share"</span>
        </button>
      }
      <button class="ghost" aria-label="How to play" on.click={commands.show_help(true)}>
        <Icon name={icons.circle_question_mark}/>
        <span class="wide-only">"How to play"</span>
      </button>
    </header>
    <Shelf/>
    <div id="easel" class.game={not studio.is_open}>
      if studio.is_open { <EditorToolbar/><Editor/> } else { <Toolbar/><Board/> }
    </div>
    if studio.is_open { <DraftPanel/> } else { <Panel/> }
    if commands.shows_help { <Help on.close={commands.show_help(false)}/> }
    <dialog.ConfirmDialog/>
    <toasts.ToastList/>
    <tooltips.Tooltips/>
  </main>
}
