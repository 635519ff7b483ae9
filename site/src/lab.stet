// The world, and the heat treatments that are run on it. The page reaches the world only through
// this, so nothing can get at the crystal during a run.
import ./heat { Flame, cold }
import ./hop { Kelvin }
import ./lattice { Lattice }
import ./press { Press }
import ./recipe { Recipe }
import ./results { Results, Sample }
import ./run { Run }
import ./specimens { Specimen }
import ./tools { Stroke, Tool }
import ./world { World }

// `before` is the crystal that the present run began with. `press` is the press of a tool that's
// under way, and `last_press` is the finished one that Undo would take back.
pub type Lab {
  pub readonly world: World,
  pub readonly run: Run? = none,
  before: Sample? = none,
  pub readonly results: Results = Results(),
  pub readonly press: Press? = none,
  last_press: Press? = none,
}
  claim (@before is none) == (@run is none)
  // During a run, the whole dish is at the run's temperature.
  claim if @run is some(run) { @world.is_all_at(run.recipe.kelvin_at(run.ticks())) }

// Whether the rows are those of `earlier`, and one more for the run that it had. That row has the
// crystal that the run began with, and the one that `ended` has.
spec fn Lab.has_recorded(self, earlier: Lab, ticks: Int, ended: World) -> Bool {
  (some(run), some(before)) = (earlier.run, earlier.before) else return false
  row = @results.rows.first() else return false
  @run is none
    and @results.runs == earlier.results.runs + 1
    and row.recipe == run.recipe
    and row.ticks == ticks
    and identical(row.before, before)
    and ended.has(row.after.crystal.value)
    and every k in 1..@results.rows.size {
      identical(@results.rows[k], earlier.results.rows[k - 1])
    }
}

pub fn Lab.new(seed: u32) -> Lab { Lab { world: World(seed) } }

pub fn Lab.load(edit self, specimen: Specimen) {
  claim @run is none and @world.is_all_at(20)
  claim if old @run is some(run) {
    @has_recorded(old self, run.ticks(), old @world)
  } else {
    identical(@results, old @results)
  }

  @stop()
  @forget_presses()
  @world.load(specimen)
}

// Does nothing if a press is under way already. Warming isn't undone, so it doesn't count as one.
pub fn Lab.begin_press(edit self, tool: Tool) {
  if @run is none and @press is none and tool != :warm { @press = Press(@world.bed) }
}

pub fn Lab.apply(edit self, tool: Tool, stroke: Stroke) {
  claim if old @run is not none { identical(self, old self) }
  claim identical(@results, old @results)

  if @run is not none { return }
  @begin_press(tool)
  homes = @world.lattice.homes
  @world.apply(tool, stroke)
  if edit @press is some(press) { press.add_stroke(homes, @world.lattice) }
}

// A press that moved no atom never takes the place of one that did. Otherwise it's kept if it
// changed the bed, as Build does by drawing over spare atoms.
pub fn Lab.end_press(edit self) {
  ended = @press.take() else return
  if not ended.has_moved_atoms() {
    if @last_press is some(last) and last.has_moved_atoms() { return }
    if not ended.can_take_back(@world.lattice, @world.bed) { return }
  }

  @last_press = ended
}

pub fn Lab.can_undo(self) -> Bool {
  @press is not none
    or (@last_press is some(last) and last.can_take_back(@world.lattice, @world.bed))
}

// Takes back the press that's under way, or else the last one.
pub fn Lab.undo(edit self) {
  if not @can_undo() { return }
  undone = @press.take() else @last_press.take() else return
  @world.take_back(undone)
  if undone.has_moved_atoms() { @last_press = none }
}

fn Lab.forget_presses(edit self) { (@press, @last_press) = (none, none) }

pub fn Lab.step(edit self, oven: Kelvin, flame: Flame?, tries: F64) {
  // The oven and the flame have no part in a run, and it only ends by itself when its ticks are
  // done.
  claim if old @run is not none { World.step never called }
  claim never uses Lattice.move except [World.step, World.treat]
  claim if @run is some(run) { not run.is_over() }
  claim if old @run is some(run) and @run is none {
    @has_recorded(old self, run.recipe.total(), @world) and @world.is_all_at(20)
  } else {
    identical(@results, old @results)
      and identical(@before, old @before)
      and @run?.recipe == (old @run)?.recipe
  }

  if edit @run is some(run) {
    @world.treat(edit run, tries)
    if run.is_over() { @stop() }
  } else {
    @world.step(oven, flame, tries)
  }
}

pub fn Lab.start(edit self, recipe: Recipe) {
  claim identical(@results, old @results) and @world.has(old @world.crystal())
  claim if old @run is not none {
    identical(self, old self)
  } else {
    @run == Run(recipe) and @before is some(sample) and @world.has(sample.crystal.value)
  }

  if @run is not none { return }
  @forget_presses()
  @world.set_heat(recipe.kelvin)
  (@run, @before) = (Run(recipe), Sample(@world.crystal()))
}

// Ends the run where it is, if there is one, and adds its row.
pub fn Lab.stop(edit self) {
  claim @world.has(old @world.crystal())
  claim if old @run is some(stopped) {
    @has_recorded(old self, stopped.ticks(), @world) and @world.is_all_at(20)
  } else {
    identical(self, old self)
  }

  (some(run), some(before)) = (@run.take(), @before.take()) else return
  @world.set_heat(cold)
  @results.add(run.recipe, run.ticks(), before, Sample(@world.crystal()))
}

pub fn Lab.bring_back(edit self, sample: Sample) {
  claim identical(@results, old @results)
  claim if old @run is not none {
    identical(self, old self)
  } else {
    @world.has(sample.crystal.value) and @world.is_all_at(20)
  }

  if @run is not none { return }
  @forget_presses()
  @world.restore(sample.crystal.value)
}
