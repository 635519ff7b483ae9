// The page.
import ./bench
import ./commands
import ./help { Help }
import ./lab { Lab }
import ./lattice { Lattice }
import ./logbook { Logbook }
import ./readings { Readings }
import ./settings { Settings }
import ./specimens { Specimen }
import ./stage { Stage }
import ./toolbar { Toolbar }
import ./treatment { Treatment }
import ./viewport { Viewport }
import ./world { World }

// Whatever any handler or task does, only a hop, a tool, Undo or a new specimen moves an atom.
claim never uses Lattice.move except [
  World.step,
  World.treat,
  World.apply,
  World.take_back,
  World.load,
]

// Only Before and After swap the whole crystal for another.
claim never uses World.restore except [bench.bring_back]

// The tour and the flame's roaming can't sweep away what a run has made, and nor can the oven.
claim before Lab.start {
  bench.end_tour called and settings.stop_roaming called and settings.turn_oven_off called
}

claim before Lab.bring_back {
  settings.stop_roaming called and settings.turn_oven_off called
}

// However someone zooms or moves the view, the tour won't take away what they're looking at.
claim before Viewport.follow { bench.end_tour called }

view Page() {
  <div class="page dark" on.pointerdown={bench.end_tour()} on.keydown={commands.press(event)}>
    <header>
      <h1>"Healing a Crystal"</h1>
      <div class="choices" role="group" aria-label="Specimen">
        for specimen in Specimen.all {
          <button
            class="ghost"
            aria-pressed={specimen == bench.lab.world.specimen}
            on.click={bench.choose(specimen)}
          >
            {specimen.title}
          </button>
        }
      </div>
      <Help/>
      <p id="specimen-hint">{bench.lab.world.specimen.hint}</p>
    </header>
    <main>
      <Stage/>
      <Toolbar/>
      <Treatment/>
    </main>
    <Logbook/>
    <aside>
      <Readings/>
      <Settings is_locked={bench.is_running}/>
    </aside>
  </div>
}
