import widgets/dialog
import widgets/tooltips
import ./board { Board }
import ./panel { Panel }
import ./toolbar { Toolbar }

view Page() {
  <main>
    <header>
      <img src="/icon.svg" alt=""/>
      <h1>"One Missing Pixel"</h1>
    </header>
    <div class="easel"><Toolbar/><Board/></div>
    <Panel/>
    <dialog.ConfirmDialog/>
    <tooltips.Tooltips/>
  </main>
}
