// The page.
import ./readings { Readings }
import ./stage { Stage }

view Page() {
  <div class="page dark">
    <header><h1>"Healing a Crystal"</h1></header>
    <main>
      <Stage/>
    </main>
    <aside>
      <Readings/>
    </aside>
  </div>
}
