// The world, and the heat treatments that are run on it. The page reaches the world only through
// this, so nothing can get at the crystal during a run.
import ./heat { Flame, cold }
import ./hop { Kelvin }
import ./recipe { Recipe }
import ./results { Results, Sample }
import ./run { Run }
import ./specimens { Specimen }
import ./tools { Stroke, Tool }
import ./world { World }

// `before` is the crystal that the present run began with.
pub type Lab {
  pub readonly world: World,
  pub readonly run: Run? = none,
  before: Sample? = none,
  pub readonly results: Results = Results(),
}
  claim (@before is none) == (@run is none)
  // During a run, the whole dish is at the run's temperature.
  claim if @run is some(run) {
    every kelvin in @world.heat.kelvins { kelvin == run.kelvin() }
  }

pub fn Lab.new(seed: u32) -> Lab { Lab { world: World(seed) } }

pub fn Lab.load(edit self, specimen: Specimen) {
  @stop()
  @world.load(specimen)
}

pub fn Lab.apply(edit self, tool: Tool, stroke: Stroke) {
  claim if old @run is not none { identical(self, old self) }

  if @run is none { @world.apply(tool, stroke) }
}

pub fn Lab.step(edit self, oven: Kelvin, flame: Flame?, tries: F64) {
  if edit @run is some(run) {
    @world.treat(edit run, tries)
    if run.is_over() { @stop() }
  } else {
    @world.step(oven, flame, tries)
  }
}

pub fn Lab.start(edit self, recipe: Recipe) {
  claim if old @run is not none { identical(self, old self) }

  if @run is not none { return }
  @world.set_heat(recipe.kelvin)
  (@run, @before) = (Run(recipe), Sample(@world.crystal()))
}

// Ends the run where it is, if there is one, and adds its row.
pub fn Lab.stop(edit self) {
  (some(run), some(before)) = (@run.take(), @before.take()) else return
  @world.set_heat(cold)
  @results.add(run.recipe, run.ticks(), before, Sample(@world.crystal()))
}

pub fn Lab.bring_back(edit self, sample: Sample) {
  claim if old @run is not none { identical(self, old self) }

  if @run is none { @world.restore(sample.crystal.value) }
}
