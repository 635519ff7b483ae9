// The world, with the heat treatments that are run on it and the presses that Undo can take back.
// The page reaches the world only through this, so nothing can get at the crystal during a run.
import ./heat { Flame, cold }
import ./hop { Kelvin }
import ./lattice { Lattice }
import ./press { Press }
import ./recipe { Recipe }
import ./results { Results, Sample }
import ./run { Run }
import ./specimens { Specimen }
import ./tools { Stroke, Tool }
import ./world { World }

part lab/runs
part lab/undo
part proofs/lab

// `press` is the press of a tool that's under way, and `last_press` is the finished one that Undo
// would take back.
pub type Lab {
  pub readonly world: World,
  ongoing: OngoingRun? = none,
  pub readonly results: Results = Results(),
  pub readonly press: Press? = none,
  last_press: Press? = none,
}
  // During a run, the whole dish is at the run's temperature.
  claim if @run() is some(run) { @world.is_all_at(run.recipe.kelvin_at(run.ticks())) }
  claim if @run() is not none { @has_no_press() }

pub fn Lab.new(seed: u32) -> Lab { Lab { world: World(seed) } }

pub fn Lab.load(edit self, specimen: Specimen) {
  claim @run() is none and @world.is_all_at(20) and @has_no_press()
  claim if old @run() is some(run) {
    @has_recorded(old self, run.ticks(), old @world)
  } else {
    identical(@results, old @results)
  }

  @stop()
  @forget_presses()
  @world.load(specimen)
}

pub fn Lab.step(edit self, oven: Kelvin, flame: Flame?, ticks: F64) {
  // The oven and the flame have no part in a run, and it only ends by itself when its ticks are
  // done.
  claim if old @run() is not none { World.step never called }
  claim never uses Lattice.move except [World.step, World.treat]
  claim if @run() is some(run) { not run.is_over() }

  // Warming doesn't use up the step of Undo.
  claim identical(@press, old @press) and identical(@last_press, old @last_press)
  claim if old @run() is some(run) and @run() is none {
    @has_recorded(old self, run.recipe.total(), @world) and @world.is_all_at(20)
  } else {
    identical(@results, old @results)
      and identical(@ongoing?.before, (old @ongoing)?.before)
      and @run()?.recipe == (old @run())?.recipe
  }

  if edit @ongoing is some(ongoing) {
    @world.treat(edit ongoing.run, ticks)
    if ongoing.run.is_over() { @stop() }
  } else {
    @world.step(oven, flame, ticks)
  }
}
