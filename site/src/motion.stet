// Gives the atoms their turns. Every atom tries a random direction at the same average rate. Most
// are buried or frozen, and would be sure to fail, so turns are only played out for the rest. That
// changes how much work a second takes, but not what happens in it.
import ./dice { Dice }
import ./dish { Site }
import ./hop { Kelvin }
import ./lattice { Atom, Lattice, atom_count }

// If a step would take more turns than this, it ends early, which slows every atom alike.
pub const most_turns = 90_000

// `time_left` is in ticks. It dips below zero when a step overruns, and the next step makes that
// up.
pub type Motion { dice: Dice, time_left: F64 = 0.0 }
  claim -1.0 <= @time_left <= 0.0

pub fn Motion.new(seed: u32) -> Motion { Motion { dice: Dice(seed) } }

// What a step came to. `ticks_left` is the time that it didn't get to, if it ran out of turns.
pub data Played { hops: Int, turns: Int, ticks_left: F64 }

// Whether a move is to an empty site that touches the atom's own, with both sites above 30 K.
pub spec fn is_hop(lattice: Lattice, heat: [Kelvin], atom: Atom, to: Site) -> Bool {
  require heat.size == dish.site_count

  from = lattice.homes[atom]
  dish.touch(from, to) and lattice.is_vacant(to) and heat[from] > 30 and heat[to] > 30
}

// Whether a lattice is just as the latest move left it, or as it was at first if there's been none.
pub spec fn is_as_left(lattice: Lattice, first: Lattice) -> Bool {
  if Lattice.move called {
    last Lattice.move(left) returned _ and identical(lattice, left)
  } else {
    identical(lattice, first)
  }
}

// Plays so many ticks, in each of which an atom tries one hop, on average. It stops early if that
// takes more than `allowed` turns.
pub fn Motion.step(
  edit self,
  edit lattice: Lattice,
  heat: [Kelvin],
  ticks: F64,
  allowed: Int = most_turns,
) -> Played {
  require heat.size == dish.site_count and ticks >= 0.0
  claim every atom, home in old lattice.homes {
    if heat[home] <= hop.frozen { lattice.homes[atom] == home }
  }

  // The lattice changes by the hops that are counted, and in no other way.
  claim is_as_left(lattice, old lattice)
  claim result.hops == Lattice.move.calls.size
  claim before Lattice.move(now, atom, to) {
    is_as_left(now, old lattice) and is_hop(now, heat, atom, to)
  }

  claim 0.0 <= result.ticks_left <= ticks

  // Each of them wins a try, at the dish's own heat and with a roll of its own.
  claim never uses Lattice.move except [hop.attempt]
  claim before hop.attempt(heat: felt, roll: rolled) {
    felt == heat and last Dice.roll returned rolled
  }

  var restless = Restless.of(lattice, heat), hops = 0, turns = 0
  @time_left += ticks
  for _ in 0..allowed {
    invariant is_as_left(lattice, old lattice)

    // Every turn is drawn from among all the atoms that could use it.
    invariant restless.is_complete(lattice, heat)

    if @time_left <= 0.0 or restless.atoms.is_empty() { break }
    turns += 1
    @time_left = after_turn(@time_left, restless.atoms.size)
    pick = @dice.below(u16(restless.atoms.size * 6))
    (atom, direction) = (restless.atoms[pick / 6], pick % 6)
    from = lattice.homes[atom]
    spec before = lattice
    if lattice.has_atom(dish.neighbor(from, direction)) {
      // Dropping a buried atom only saves work, so it's enough to look now and then.
      if direction == 0 and lattice.neighbors(from) == 6 { restless.remove(pick / 6) }
    } else if hop.attempt(edit lattice, heat, atom, direction, @dice.roll()) {
      // The site that it left is the only one that has become empty.
      prove every site: Site {
        if lattice.is_vacant(site) { site == from or before.is_vacant(site) }
      }

      hops += 1
      restless.add_around(lattice, from)
    }
  }

  // When no atom can hop, the time passes with no need for turns.
  ticks_left = if restless.atoms.is_empty() { 0.0 } else { max(@time_left, 0.0) }
  @time_left = min(@time_left, 0.0)
  Played { hops, turns, ticks_left }
}

// The more atoms share the turns, the less time each turn takes.
fn after_turn(time_left: F64, atoms: Size) -> F64 {
  claim if time_left > 0.0 and atoms > 0 { -1.0 <= result <= time_left }

  time_left - 1.0 / F64(atoms)
}

// A list with every atom that could hop, once each. It may have some that have since been buried.
type Restless { atoms: List<Atom>, is_listed: List<Bool> } where is_listed.size == atom_count
  claim @atoms.all_distinct(atom => atom)
  claim every atom in 0..atom_count { @is_listed[atom] == @atoms.has(atom) }

// Whether it has every atom that's above 30 K and has an empty site beside it.
spec fn Restless.is_complete(self, lattice: Lattice, heat: [Kelvin]) -> Bool {
  require heat.size == dish.site_count

  every atom, home in lattice.homes {
    every direction in 0..6 {
      if heat[home] > 30 and lattice.is_vacant(dish.neighbor(home, direction)) { @is_listed[atom] }
    }
  }
}

fn Restless.of(lattice: Lattice, heat: [Kelvin]) -> Restless {
  require heat.size == dish.site_count
  claim result.is_complete(lattice, heat)

  var restless = Restless { atoms: [], is_listed: List.filled(atom_count, false) }
  for atom, home in lattice.homes {
    if heat[home] > hop.frozen and lattice.neighbors(home) < 6 { restless.add(atom) }
  }

  restless
}

fn Restless.add(edit self, atom: Atom) {
  claim @is_listed == (old @is_listed).with_item_at(atom, true)

  if @is_listed[atom] { return }
  @is_listed[atom] = true
  @atoms.push(atom)
}

// A hop can only uncover the atoms round the site that it left.
fn Restless.add_around(edit self, lattice: Lattice, gap: Site) {
  require dish.is_inside(gap)
  claim every atom in 0..atom_count {
    if old @is_listed[atom] { @is_listed[atom] }
  }

  claim every atom, home in lattice.homes {
    every direction in 0..6 {
      if dish.neighbor(home, direction) == gap { @is_listed[atom] }
    }
  }

  for direction in 0..6 {
    if lattice.occupants[dish.neighbor(gap, direction)] is some(atom) { @add(atom) }
  }
}

fn Restless.remove(edit self, position: Int) {
  claim @is_listed == (old @is_listed).with_item_at(old @atoms[position], false)

  @is_listed[@atoms.swap_remove(position)] = false
}
