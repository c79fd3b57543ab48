import icons { Icon }
import widgets/dialog
import widgets/toasts
import widgets/tooltips
import ./board { Board }
import ./commands
import ./dealer
import ./help { Help }
import ./panel { Panel }
import ./shelf { Shelf }
import ./toolbar { Toolbar }

view Page() {
  <main on.keydown={commands.hear(event)}>
    <header>
      <img src="/icon.svg" alt=""/>
      <h1>"One Missing Pixel"</h1>
      <button
        class="ghost"
        aria-label="Share"
        data-tip="Copy a link to these same gaps"
        on.click={dealer.share()}
      >
        <Icon name={icons.link}/>
        <span class="wide-only">"Share"</span>
      </button>
      <button class="ghost" aria-label="How to play" on.click={commands.show_help(true)}>
        <Icon name={icons.circle_question_mark}/>
        <span class="wide-only">"How to play"</span>
      </button>
    </header>
    <Shelf/>
    <div id="easel"><Toolbar/><Board/></div>
    <Panel/>
    if commands.shows_help { <Help on.close={commands.show_help(false)}/> }
    <dialog.ConfirmDialog/>
    <toasts.ToastList/>
    <tooltips.Tooltips/>
  </main>
}
