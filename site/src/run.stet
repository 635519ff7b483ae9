// A recipe that's being carried out. Its clock counts only the time that the atoms have played.
import ./heat { Heat }
import ./hop { Kelvin }
import ./lattice { Lattice }
import ./motion { Motion, is_as_left, most_turns }
import ./recipe { Recipe }

// `clock` is in ticks. It has a fraction, since a step may be shorter than a tick, or be cut short.
pub type Run { pub readonly recipe: Recipe, pub readonly clock: F64 = 0.0 }

pub fn Run.new(recipe: Recipe) -> Run { Run { recipe } }

// How many whole ticks are done.
pub fn Run.ticks(self) -> Int { @clock.floor().to_int_clamped(0, @recipe.total()) }

pub fn Run.kelvin(self) -> Kelvin { @recipe.kelvin_at(@ticks()) }

pub fn Run.is_over(self) -> Bool { @ticks() == @recipe.total() }

// Plays `tries` more ticks, or as many as one step's turns allow. It goes a steady stretch at a
// time, so that the dish cools in the same way however many ticks a step has.
pub fn Run.step(edit self, edit motion: Motion, edit lattice: Lattice, tries: F64) {
  claim @recipe == old @recipe
  claim is_as_left(lattice, old lattice)
  claim never uses Lattice.move except [Run.play_stretch]

  goal = @clock + tries
  var turns_left = most_turns
  while @clock < goal and not @is_over() and turns_left > 0 {
    turns_left -= @play_stretch(edit motion, edit lattice, goal, turns_left)
  }
}

// Returns how many turns it took.
fn Run.play_stretch(
  edit self,
  edit motion: Motion,
  edit lattice: Lattice,
  goal: F64,
  allowed: Int,
) -> Int {
  require not @is_over()

  end = min(goal, F64(@recipe.steady_until(@ticks())))
  played = motion.step(edit lattice, Heat(@kelvin()).kelvins, end - @clock, allowed: allowed)
  @clock = end - played.ticks_left
  played.turns
}
