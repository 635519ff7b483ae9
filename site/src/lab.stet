// The world, and the heat treatments that are run on it. The page reaches the world only through
// this, so nothing can get at the crystal during a run.
import ./heat { Flame, cold }
import ./hop { Kelvin }
import ./lattice { Lattice }
import ./press { Press }
import ./recipe { Recipe }
import ./results { Results, Sample }
import ./run { Run }
import ./specimens { Specimen }
import ./tools { Stroke, Tool }
import ./world { World }

// `before` is the crystal that the present run began with. `press` is the press of a tool that's
// under way, and `last_press` is the finished one that Undo would take back.
pub type Lab {
  pub readonly world: World,
  pub readonly run: Run? = none,
  before: Sample? = none,
  pub readonly results: Results = Results(),
  pub readonly press: Press? = none,
  last_press: Press? = none,
}
  claim (@before is none) == (@run is none)
  // During a run, the whole dish is at the run's temperature.
  claim if @run is some(run) { @world.is_all_at(run.recipe.kelvin_at(run.ticks())) }
  claim if @run is not none { @has_no_press() }

spec fn Lab.has_no_press(self) -> Bool { @press is none and @last_press is none }

// Whether the rows are those of `earlier`, and one more for the run that it had. That row has the
// crystal that the run began with, and the one that `ended` has.
spec fn Lab.has_recorded(self, earlier: Lab, ticks: Int, ended: World) -> Bool {
  (some(run), some(before)) = (earlier.run, earlier.before) else return false
  row = @results.rows.first() else return false
  @run is none
    and @results.runs == earlier.results.runs + 1
    and row.recipe == run.recipe
    and row.ticks == ticks
    and identical(row.before, before)
    and ended.has(row.after.crystal.value)
    and every k in 1..@results.rows.size {
      identical(@results.rows[k], earlier.results.rows[k - 1])
    }
}

pub fn Lab.new(seed: u32) -> Lab { Lab { world: World(seed) } }

pub fn Lab.load(edit self, specimen: Specimen) {
  claim @run is none and @world.is_all_at(20) and @has_no_press()
  claim if old @run is some(run) {
    @has_recorded(old self, run.ticks(), old @world)
  } else {
    identical(@results, old @results)
  }

  @stop()
  @forget_presses()
  @world.load(specimen)
}

// Starts Undo's record of a press, unless it has one. Warming isn't undone, so it needs none.
pub fn Lab.begin_press(edit self, tool: Tool) {
  claim identical(self, Lab { ..old self, press: @press })
  claim if @run is none and old @press is none and tool != :warm {
    @press is some(press) and identical(press, Press(@world.bed))
  } else {
    identical(@press, old @press)
  }

  if @run is none and @press is none and tool != :warm { @press = Press(@world.bed) }
}

pub fn Lab.apply(edit self, tool: Tool, stroke: Stroke) {
  require @run is not none or tool == :warm or @press is not none
  claim if old @run is not none { identical(self, old self) }
  claim identical(@results, old @results) and identical(@last_press, old @last_press)

  // The press notes each atom that a stroke moves, the first time, and no other.
  claim if old @press is some(earlier) {
    @press is some(press)
      and identical(press.first_bed, earlier.first_bed)
      and every atom, home in old @world.lattice.homes {
        is_new = earlier.origins[atom] is none and @world.lattice.homes[atom] != home
        press.origins[atom] == if is_new { some(home) } else { earlier.origins[atom] }
      }
  } else {
    @press is none
  }

  if @run is not none { return }
  homes = @world.lattice.homes
  @world.apply(tool, stroke)
  if edit @press is some(press) { press.add_stroke(homes, @world.lattice) }
}

// Only a press that changed nothing leaves the earlier one to undo.
pub fn Lab.end_press(edit self) {
  claim identical(self, Lab { ..old self, press: none, last_press: @last_press })
  claim match old @press {
    none => identical(@last_press, old @last_press)
    some(ended) if ended.has_changed(@world.lattice, @world.bed) =>
      identical(@last_press, old @press)
    some(ended) => if old @last_press is some(earlier) {
      @last_press is some(last) and last.has_kept_drawn(earlier, ended.first_bed, @world.bed)
    } else {
      @last_press is none
    }
  }

  ended = @press.take() else return
  if ended.has_changed(@world.lattice, @world.bed) {
    @last_press = ended
  } else if edit @last_press is some(last) {
    last.keep_drawn(ended.first_bed, @world.bed)
  }
}

pub fn Lab.can_undo(self) -> Bool {
  claim if @last_press is some(last) {
    every origin in last.origins {
      if origin is some(site) and @world.lattice.is_vacant(site) { result }
    }
  }

  @press is not none
    or (@last_press is some(last) and last.can_take_back(@world.lattice, @world.bed))
}

// Takes back the press that's under way, or else the last one.
pub fn Lab.undo(edit self) {
  spec before = old @world
  spec latest = if old @press is not none { old @press } else { old @last_press }
  claim identical(@results, old @results) and @run == old @run
  claim identical(@world.heat, before.heat) and identical(@world.history, before.history)
  claim if old @can_undo() and latest is some(undone) {
    undone.has_sent_back(before.lattice, @world.lattice)
      and undone.has_reset(before.bed, @world.bed, @world.lattice)
  } else {
    identical(self, old self)
  }

  // The step is used up, unless the press was under way and had changed nothing.
  claim if old @press is some(undone) and not undone.has_changed(before.lattice, before.bed) {
    @press is none and identical(@last_press, old @last_press)
  } else if old @can_undo() {
    @has_no_press()
  }

  if not @can_undo() { return }
  undone = @press.take() else @last_press.take() else return
  if undone.has_changed(@world.lattice, @world.bed) { @last_press = none }
  @world.take_back(undone)
}

// This is here for its claim, that any press and then Undo leave the crystal as it was, if no atom
// hops. One that changed nothing isn't let go, since that leaves the one before it to undo.
pub fn Lab.after_slip(self, tool: Tool, strokes: [Stroke], lets_go: Bool) -> Lab {
  require @run is none and @press is none and tool != :warm
  claim result.world.has(@world.crystal())

  var lab = copy self
  lab.begin_press(tool)
  for stroke in strokes {
    invariant lab.press is some(press)
      and identical(press.first_bed, @world.bed)
      and every atom, home in @world.lattice.homes { press.goal(lab.world.lattice, atom) == home }

    lab.apply(tool, stroke)
  }

  prove lab.press is some(press) and press.is_unobstructed(lab.world.lattice)
  is_unchanged = lab.world.lattice.homes == @world.lattice.homes
    and @world.bed.looks_like(lab.world.bed, lab.world.lattice)
  if lets_go and not is_unchanged {
    spec made = lab.press
    lab.end_press()
    prove identical(lab.last_press, made)
  }

  lab.undo()
  prove lab.world.lattice.homes == @world.lattice.homes
  prove lab.world.lattice.occupants == @world.lattice.occupants
  lab
}

fn Lab.forget_presses(edit self) { (@press, @last_press) = (none, none) }

pub fn Lab.step(edit self, oven: Kelvin, flame: Flame?, tries: F64) {
  // The oven and the flame have no part in a run, and it only ends by itself when its ticks are
  // done.
  claim if old @run is not none { World.step never called }
  claim never uses Lattice.move except [World.step, World.treat]
  claim if @run is some(run) { not run.is_over() }

  // Warming doesn't use up the step of Undo.
  claim identical(@press, old @press) and identical(@last_press, old @last_press)
  claim if old @run is some(run) and @run is none {
    @has_recorded(old self, run.recipe.total(), @world) and @world.is_all_at(20)
  } else {
    identical(@results, old @results)
      and identical(@before, old @before)
      and @run?.recipe == (old @run)?.recipe
  }

  if edit @run is some(run) {
    @world.treat(edit run, tries)
    if run.is_over() { @stop() }
  } else {
    @world.step(oven, flame, tries)
  }
}

pub fn Lab.start(edit self, recipe: Recipe) {
  claim identical(@results, old @results) and @world.has(old @world.crystal())
  claim if old @run is not none {
    identical(self, old self)
  } else {
    @run == Run(recipe) and @before is some(sample) and @world.has(sample.crystal.value)
  }

  if @run is not none { return }
  @forget_presses()
  @world.set_heat(recipe.kelvin)
  (@run, @before) = (Run(recipe), Sample(@world.crystal()))
}

// Ends the run where it is, if there is one, and adds its row.
pub fn Lab.stop(edit self) {
  claim @world.has(old @world.crystal())
  claim if old @run is some(stopped) {
    @has_recorded(old self, stopped.ticks(), @world) and @world.is_all_at(20)
  } else {
    identical(self, old self)
  }

  (some(run), some(before)) = (@run.take(), @before.take()) else return
  @world.set_heat(cold)
  @results.add(run.recipe, run.ticks(), before, Sample(@world.crystal()))
}

pub fn Lab.bring_back(edit self, sample: Sample) {
  claim identical(@results, old @results)
  claim if old @run is not none {
    identical(self, old self)
  } else {
    @world.has(sample.crystal.value) and @world.is_all_at(20) and @has_no_press()
  }

  if @run is not none { return }
  @forget_presses()
  @world.restore(sample.crystal.value)
}
