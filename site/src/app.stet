// The page.
import ./bench
import ./commands
import ./help { Help }
import ./readings { Readings }
import ./settings { Settings }
import ./specimens { Specimen }
import ./stage { Stage }
import ./toolbar { Toolbar }

view Page() {
  <div class="page dark" on.pointerdown={bench.end_tour()} on.keydown={commands.press(event)}>
    <header>
      <h1>"Healing a Crystal"</h1>
      <div class="choices" role="group" aria-label="Specimen">
        for specimen in Specimen.all {
          <button
            class="ghost"
            aria-pressed={specimen == bench.state.specimen}
            on.click={bench.choose(specimen)}
          >
            {specimen.title}
          </button>
        }
      </div>
      <Help/>
      <p id="specimen-hint">{bench.state.specimen.hint}</p>
    </header>
    <main>
      <Stage/>
      <Toolbar/>
    </main>
    <aside>
      <Readings/>
      <Settings/>
    </aside>
  </div>
}
