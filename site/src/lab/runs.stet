// Starting and stopping a run, and bringing back a crystal from its row.
part of lab

// A run, with the crystal that it began with.
type OngoingRun { run: Run, before: Sample }

pub fn Lab.run(self) -> Run? { @ongoing?.run }

// Whether the rows are those of `earlier`, and one more for the run that it had. That row has the
// crystal that the run began with, and the one that `ended` has.
spec fn Lab.has_recorded(self, earlier: Lab, ticks: Int, ended: World) -> Bool {
  OngoingRun { run, before } = earlier.ongoing else return false
  row = @results.rows.first() else return false
  @run() is none
    and @results.runs == earlier.results.runs + 1
    and row.recipe == run.recipe
    and row.ticks == ticks
    and identical(row.before, before)
    and ended.has(row.after.crystal.value)
    and every k in 1..@results.rows.size {
      identical(@results.rows[k], earlier.results.rows[k - 1])
    }
}

pub fn Lab.start(edit self, recipe: Recipe) {
  claim identical(@results, old @results) and @world.has(old @world.crystal())
  claim if old @run() is not none {
    identical(self, old self)
  } else {
    @ongoing is some(began) and began.run == Run(recipe) and @world.has(began.before.crystal.value)
  }

  if @run() is not none { return }
  @forget_presses()
  @world.set_heat(recipe.kelvin)
  @ongoing = OngoingRun { run: Run(recipe), before: Sample(@world.crystal()) }
}

// Ends the run where it is, if there is one, and adds its row.
pub fn Lab.stop(edit self) {
  claim @world.has(old @world.crystal())
  claim if old @run() is some(stopped) {
    @has_recorded(old self, stopped.ticks(), @world) and @world.is_all_at(20)
  } else {
    identical(self, old self)
  }

  OngoingRun { run, before } = @ongoing.take() else return
  @world.set_heat(cold)
  @results.add(run.recipe, run.ticks(), before, Sample(@world.crystal()))
}

pub fn Lab.bring_back(edit self, sample: Sample) {
  claim identical(@results, old @results)
  claim if old @run() is not none {
    identical(self, old self)
  } else {
    @world.has(sample.crystal.value) and @world.is_all_at(20) and @has_no_press()
  }

  if @run() is not none { return }
  @forget_presses()
  @world.restore(sample.crystal.value)
}
