// The one rule of motion: when an atom that tries a neighboring site gets to go there.
import ./dice { Roll }
import ./dish { Direction }
import ./lattice { Atom, BondsLost, Lattice }

pub const hottest = 2400

// At this temperature and below, nothing moves at all.
pub const frozen = 30

pub type Kelvin = Int where 0 <= it <= hottest

// A hop is made if a fair roll comes up below its chance, so chances are out of this many.
pub const certain = dice.sides

// Energies are given as temperatures. A bond is worth 0.2 eV, and every hop has to clear a ridge
// of 0.05 eV between two sites, which is about right for silver.
const bond_energy = 2320.0
const ridge_energy = 580.0

// Chances are looked up to the nearest step below, since a frame needs a great many of them.
pub const kelvin_step = 10
const table_size = (hottest / kelvin_step + 1) * 6

// Each step of temperature has six entries, for the loss of no bonds up to five.
type Table { entries: List<i32> } where entries.size == table_size
  claim every at, entry in @entries { entry == formula(at / 6 * 10, at % 6) }

fn Table.new() -> Table {
  Table { entries: List.filled_by(table_size, at => boltzmann(at / 6 * kelvin_step, at % 6)) }
}

const chances = Table()

fn boltzmann(kelvin: Int, bonds_lost: Int) -> i32 {
  if kelvin == 0 { return 0 }
  energy = ridge_energy + bond_energy * F64(bonds_lost)
  i32((F64(certain) * (-energy / F64(kelvin)).exp()).to_int_clamped(0, certain))
}

// The chance as README.md states it. It has its own numbers, so that a slip in the code's shows.
spec fn stated_chance(kelvin: Kelvin, bonds_lost: BondsLost) -> Int {
  if kelvin <= 30 { 0 } else { formula(kelvin - kelvin % 10, max(bonds_lost, 0)) }
}

spec fn formula(kelvin: Int, bonds_lost: Int) -> Int {
  if kelvin == 0 { return 0 }
  share = (-(580.0 + 2320.0 * F64(bonds_lost)) / F64(kelvin)).exp()
  (16_777_216.0 * share).to_int_clamped(0, 16_777_216)
}

// This is Metropolis's rule: each bond that's lost makes a hop rarer by the same factor, and a hop
// that gains bonds has only the ridge to clear.
pub fn chance(kelvin: Kelvin, bonds_lost: BondsLost) -> Int {
  claim result == stated_chance(kelvin, bonds_lost)

  if kelvin <= frozen { return 0 }
  chances.entries[kelvin / kelvin_step * 6 + max(bonds_lost, 0)]
}

// A hop goes by the cooler of its two sites. The hop back then has the same temperature, so warmth
// by itself doesn't blow atoms one way.
pub fn attempt(
  edit lattice: Lattice,
  heat: [Kelvin],
  atom: Atom,
  direction: Direction,
  roll: Roll,
) -> Bool {
  require heat.size == dish.site_count
  spec start = old lattice.homes[atom]
  spec goal = dish.neighbor(start, direction)
  spec cost = old lattice.bonds - (old lattice).bonds_after(atom, goal)
  claim result
    == (old lattice.is_vacant(goal) and roll < stated_chance(min(heat[start], heat[goal]), cost))
  claim if result {
    lattice.homes == (old lattice.homes).with_item_at(atom, goal)
  } else {
    identical(lattice, old lattice)
  }

  // The cold keeps whatever was carved.
  claim if heat[start] <= frozen { not result }

  from = lattice.homes[atom]
  to = dish.neighbor(from, direction)
  if not lattice.is_vacant(to) { return false }
  if roll >= chance(min(heat[from], heat[to]), lattice.bonds_lost(atom, direction)) { return false }
  lattice.move(atom, to)
  true
}
