import icons { Icon }
import widgets/dialog
import widgets/toasts
import widgets/tooltips
import ./board { Board }
import ./dealer
import ./panel { Panel }
import ./shelf { Shelf }
import ./toolbar { Toolbar }

view Page() {
  <main>
    <header>
      <img src="/icon.svg" alt=""/>
      <h1>"One Missing Pixel"</h1>
      <button
        class="ghost"
        aria-label="Share"
        data-tip="Copy a link to these same gaps"
        on.click={dealer.share()}
      >
        <Icon name={icons.link}/>
        <span class="wide-only">"Share"</span>
      </button>
    </header>
    <Shelf/>
    <div id="easel"><Toolbar/><Board/></div>
    <Panel/>
    <dialog.ConfirmDialog/>
    <toasts.ToastList/>
    <tooltips.Tooltips/>
  </main>
}
