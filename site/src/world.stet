// The dish and all that acts on it. It lives on the CPU, and picture.stet draws it.
import ./bed { Bed }
import ./dice { Dice }
import ./dish { Site }
import ./heat { Flame, Heat }
import ./history { History }
import ./hop { Kelvin }
import ./lattice { Lattice }
import ./motion { Motion, is_as_left, is_hop }
import ./press { Press }
import ./run { Run }
import ./specimens { Specimen }
import ./tools { Stroke, Tool }
import ./trips { Trip }

pub const steps_per_second = 60
const steps_per_sample = steps_per_second * 60 / history.length

// `first_bonds` is the bond count that the specimen began with.
pub type World {
  pub readonly specimen: Specimen = :slab,
  pub readonly lattice: Lattice,
  pub readonly trips: List<Trip>,
  pub readonly heat: Heat = Heat(),
  pub readonly first_bonds: Int = 0,
  pub readonly history: History = History(0),
  pub readonly bed: Bed = Bed(),
  steps: Int = 0,
  motion: Motion,
  dice: Dice,
}

// All of a world that Before and After bring back.
pub data Crystal { specimen: Specimen, lattice: Lattice, bed: Bed, first_bonds: Int }

pub fn World.new(seed: u32) -> World {
  lattice = Lattice()
  var world = World {
    lattice,
    trips: trips.at_rest(lattice),
    motion: Motion(seed),
    dice: Dice(~seed),
  }

  world.load(:slab)

  // The first picture is of the finished slab, and not of its atoms on their way.
  world.trips = trips.at_rest(world.lattice)
  world
}

pub fn World.load(edit self, specimen: Specimen) {
  claim every site: Site { @bed.has(site) == (dish.row(site) >= 76) }
  claim not @bed.is_drawn.has(true)

  @specimen = specimen
  specimen.arrange(edit @lattice)
  trips.launch(edit @trips, @lattice)
  @bed = Bed()
  @heat = Heat()
  @first_bonds = @lattice.bonds
  @history = History(@lattice.bonds)
}

// Whether the world has just this crystal.
pub spec fn World.has(self, crystal: Crystal) -> Bool {
  identical(@lattice, crystal.lattice)
    and identical(@bed, crystal.bed)
    and @specimen == crystal.specimen
    and @first_bonds == crystal.first_bonds
}

pub spec fn World.is_all_at(self, kelvin: Kelvin) -> Bool {
  every other in @heat.kelvins { other == kelvin }
}

pub fn World.crystal(self) -> Crystal {
  claim @has(result)

  Crystal { specimen: @specimen, lattice: @lattice, bed: @bed, first_bonds: @first_bonds }
}

// The atoms don't fly to their places, so that two crystals can be compared by flipping them.
pub fn World.restore(edit self, crystal: Crystal) {
  claim @has(crystal) and @is_all_at(20)

  (@specimen, @lattice, @bed) = (crystal.specimen, crystal.lattice, crystal.bed)
  @first_bonds = crystal.first_bonds
  @trips = trips.at_rest(@lattice)
  @heat = Heat()
  @history = History(@lattice.bonds)
}

pub fn World.apply(edit self, tool: Tool, stroke: Stroke) {
  claim every atom, home in old @lattice.homes {
    @lattice.homes[atom] == home
      or tool.may_move(stroke, old @bed, atom, home, @lattice.homes[atom])
  }

  claim if tool is :scratch | :punch | :carve { tools.is_cleared(@lattice, stroke) }
  claim if tool is not :build { tools.is_kept_out_of_holes(old @lattice, @lattice, stroke) }
  claim if tool is :build { tools.is_filled(@lattice, old @bed, stroke) }
  claim if tool is :build {
    tools.is_taken_from_top(old @lattice, @lattice, old @bed, stroke)
  }

  claim tool.has_updated(old @bed, @bed, stroke, old @lattice, @lattice)

  tool.apply(edit @lattice, edit @bed, stroke, edit @dice)
  trips.launch(edit @trips, @lattice)
}

pub fn World.take_back(edit self, press: Press) {
  claim press.has_sent_back(old @lattice, @lattice) and press.has_reset(old @bed, @bed, @lattice)

  // It isn't a rewind, so the heat, the chart and all the rest stay.
  claim identical(self, World { ..old self, lattice: @lattice, bed: @bed, trips: @trips })

  press.take_back(edit @lattice, edit @bed)
  trips.launch(edit @trips, @lattice)
}

// What the page's chart shows: the samples, and then the present count, which may have changed
// since the last of them.
pub fn World.chart(self) -> History {
  claim result.counts.last() == @lattice.bonds
  claim result.lowest() <= @lattice.bonds <= result.highest()
  claim result.counts.starts_with(@history.counts)

  @history.followed_by(@lattice.bonds)
}

pub fn World.seconds(self) -> F64 { F64(@steps) / F64(steps_per_second) }

// `ticks` is how long the step lasts. With none, the chart's clock stops too.
pub fn World.step(edit self, oven: Kelvin, flame: Flame?, ticks: F64) {
  // Left to themselves, atoms only hop, and they go by the heat that's shown.
  claim is_as_left(@lattice, old @lattice)
  claim before Lattice.move(now, atom, to) {
    is_as_left(now, old @lattice)
      and last Heat.step(warmed) returned _
      and is_hop(now, warmed.kelvins, atom, to)
  }

  claim before hop.attempt(heat: felt) {
    last Heat.step(warmed) returned _ and felt == warmed.kelvins
  }

  claim last Heat.step(warmed) returned _ and identical(@heat, warmed)
  claim never uses Lattice.move except [Motion.step]
  claim identical(@bed, old @bed)

  @heat.step(oven, flame)
  _ = @motion.step(edit @lattice, @heat.kelvins, ticks)
  @end_step(ticks)
}

// Puts the whole dish at one temperature at once.
pub fn World.set_heat(edit self, kelvin: Kelvin) { @heat = Heat(kelvin) }

// A step in which a run sets the heat, in place of the oven and the flame.
pub fn World.treat(edit self, edit run: Run, ticks: F64) {
  claim run.recipe == old run.recipe and @is_all_at(run.kelvin())
  claim is_as_left(@lattice, old @lattice)
  claim before Lattice.move(now, _, _) { is_as_left(now, old @lattice) }
  claim never uses Lattice.move except [Run.step]
  claim @has(Crystal { ..old @crystal(), lattice: @lattice })

  run.step(edit @motion, edit @lattice, ticks)
  @set_heat(run.kelvin())
  @end_step(ticks)
}

// Brings the picture and the chart up to date with a step's hops.
fn World.end_step(edit self, ticks: F64) {
  trips.advance(edit @trips, @lattice, ticks < 1.0)
  if ticks == 0.0 { return }

  @steps += 1
  if @steps % steps_per_sample == 0 { @history.add(@lattice.bonds) }
}
