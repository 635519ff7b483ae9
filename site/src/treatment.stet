// The recipe under the tools, with Run, Stop and a run's progress.
import ./bench
import ./recipe { quench, slow_cool }

var plan = quench

pub view Treatment() {
  <section class="treatment" aria-labelledby="treatment-title">
    <div class="presets">
      <h2 id="treatment-title">"Heat treatment"</h2>
      <button class="small" disabled={bench.is_running} on.click={@plan = quench}>"Quench"</button>
      <button class="small" disabled={bench.is_running} on.click={@plan = slow_cool}>
        "Slow cool"
      </button>
    </div>
    <div class="recipe">
      <label>
        "Temperature"
        <select disabled={bench.is_running} value={edit @plan.kelvin}>
          <Options least={300} most={2400} step={20} unit=" K"/>
        </select>
      </label>
      <label>
        "Hold (ticks)"
        <select disabled={bench.is_running} value={edit @plan.hold}>
          <Options least={1000} most={50_000} step={1000}/>
        </select>
      </label>
      <label>
        "Cooling (ticks)"
        <select disabled={bench.is_running} value={edit @plan.cooling}>
          <Options least={0} most={200_000} step={1000}/>
        </select>
      </label>
    </div>
    // A button that's disabled outright would drop the focus as soon as it was pressed.
    <div class="run">
      <button
        class="small primary"
        aria-disabled={bench.is_running}
        on.click={bench.start_run(@plan)}
      >
        "Run"
      </button>
      <button class="small" aria-disabled={not bench.is_running} on.click={bench.stop_run()}>
        "Stop"
      </button>
    </div>
    <Progress/>
  </section>
}

view Options(least: Int, most: Int, step: Int, unit: Str = "") {
  for number in least..=most by step {
    <option value={number}>"{number.with_commas()}{unit}"</option>
  }
}

// It's one line high with or without a run, so that the dish keeps its size.
view Progress() {
  <p id="progress">
    if bench.lab.run() is some(run) {
      <progress aria-label="Ticks done" value={run.ticks()} max={run.recipe.total()}></progress>
      <span>"{run.kelvin().with_commas()} K"</span>
      <span>"{run.ticks().with_commas()} of {run.recipe.total().with_commas()} ticks"</span>
    } else {
      "Run treats the crystal as it stands."
    }
  </p>
}
