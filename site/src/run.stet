// A recipe that's being carried out. Its clock counts only the time that the atoms have played.
import ./heat { Heat }
import ./hop { Kelvin }
import ./lattice { Lattice }
import ./motion { Motion, is_as_left, most_turns }
import ./recipe { Recipe }

// `clock` is in ticks. It has a fraction, since a step may be shorter than a tick, or be cut short.
pub type Run { pub readonly recipe: Recipe, pub readonly clock: F64 = 0.0 }
  claim 0.0 <= @clock <= F64(@recipe.total())

pub fn Run.new(recipe: Recipe) -> Run { Run { recipe } }

// How many whole ticks are done.
pub fn Run.ticks(self) -> Int {
  claim F64(result) == @clock.floor()

  @clock.floor().to_int_clamped(0, @recipe.total())
}

pub fn Run.kelvin(self) -> Kelvin { @recipe.kelvin_at(@ticks()) }

pub fn Run.is_over(self) -> Bool { @ticks() == @recipe.total() }

// Plays so many more ticks, or as many as one step's turns allow. It goes a steady stretch at a
// time, so that the dish cools in the same way however many ticks a step has.
pub fn Run.step(edit self, edit motion: Motion, edit lattice: Lattice, ticks: F64) {
  claim @recipe == old @recipe
  claim is_as_left(lattice, old lattice)
  claim before Lattice.move(now, _, _) { is_as_left(now, old lattice) }
  claim never uses Lattice.move except [Run.play_stretch]
  claim if ticks == 0.0 {
    identical(self, old self) and identical(lattice, old lattice)
  }

  goal = @clock + ticks
  var turns_left = most_turns
  while @clock < goal and not @is_over() and turns_left > 0 {
    invariant is_as_left(lattice, old lattice)

    turns_left -= @play_stretch(edit motion, edit lattice, goal, turns_left)
  }
}

// Returns how many turns it took.
fn Run.play_stretch(
  edit self,
  edit motion: Motion,
  edit lattice: Lattice,
  goal: F64,
  allowed: Int,
) -> Int {
  require not @is_over() and @clock < goal
  claim @recipe == old @recipe

  // Atoms only hop, with the whole dish at the run's temperature, and for no longer than that holds
  // steady. The clock gains the time that they played, and none that they didn't.
  spec until = min(goal, F64((old @recipe).steady_until(old @ticks())))
  claim is_as_left(lattice, old lattice)
  claim before Lattice.move(now, _, _) { is_as_left(now, old lattice) }
  claim never uses Lattice.move except [Motion.step]
  claim Motion.step.calls.size == 1
  claim before Motion.step(heat: felt, ticks: asked) {
    asked == until - old @clock
      and every kelvin in felt { kelvin == old @recipe.kelvin_at(@ticks()) }
  }

  claim last Motion.step returned outcome and @clock == until - outcome.ticks_left

  end = min(goal, F64(@recipe.steady_until(@ticks())))
  prove 0.0 <= @clock <= end <= F64(@recipe.total())
  prove 0.0 <= end - @clock <= end
  played = motion.step(edit lattice, Heat(@kelvin()).kelvins, end - @clock, allowed: allowed)
  @clock = end - played.ticks_left
  prove 0.0 <= @clock <= end
  played.turns
}
