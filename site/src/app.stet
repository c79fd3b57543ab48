import ./board { Board }
import ./panel { Panel }

view Page() {
  <main>
    <header>
      <img src="/icon.svg" alt=""/>
      <h1>"One Missing Pixel"</h1>
    </header>
    <Board/>
    <Panel/>
  </main>
}
