// The page.
import ./readings { Readings }
import ./stage { Stage }
import ./toolbar { Toolbar }

view Page() {
  <div class="page dark">
    <header><h1>"Healing a Crystal"</h1></header>
    <main>
      <Stage/>
      <Toolbar/>
    </main>
    <aside>
      <Readings/>
    </aside>
  </div>
}
