// The dish and all that acts on it. It lives on the CPU, and picture.stet draws it.
import ./heat { Flame, Heat }
import ./hop { Kelvin }
import ./lattice { Lattice }
import ./motion { Motion }
import ./specimens { Specimen }

pub const steps_per_second = 60

pub type World {
  pub readonly lattice: Lattice,
  pub readonly heat: Heat = Heat(),
  pub readonly seconds: F64 = 0.0,
  motion: Motion,
}

pub fn World.new(seed: u32) -> World {
  var world = World { lattice: Lattice(), motion: Motion(seed) }
  world.load(:slab)
  world
}

pub fn World.load(edit self, specimen: Specimen) {
  specimen.arrange(edit @lattice)
  @heat = Heat()
}

// `tries` is how many hops each atom tries in this step.
pub fn World.step(edit self, oven: Kelvin, flame: Flame?, tries: F64) {
  @seconds += 1.0 / F64(steps_per_second)
  @heat.step(oven, flame)
  _ = @motion.step(edit @lattice, @heat.kelvins, tries)
}
