import ./helpers { recount_bonds }

// The packed atoms with 600 of them scattered over the empty part of the dish.
fn with_vapor() -> Lattice {
  var lattice = Lattice(), dice = Dice(7)
  for k in 0..600 {
    site = dice.below(5000)
    if lattice.is_vacant(site) { lattice.move(k * 8, site) }
  }

  lattice
}

fn even_heat(kelvin: Kelvin) -> List<Kelvin> { List.filled(dish.site_count, kelvin) }

// The plain way, in which every atom takes its turns, however hopeless they are.
fn plain_step(edit lattice: Lattice, heat: [Kelvin], ticks: Int, edit dice: Dice) -> Int {
  var hops = 0
  for _ in 0..ticks * atom_count {
    (atom, direction) = (dice.below(atom_count), dice.below(6))
    hops += Int(hop.attempt(edit lattice, heat, atom, direction, dice.roll()))
  }

  hops
}

test "skipping the hopeless turns makes as many hops and bonds as playing them all" {
  heat = even_heat(1000)
  var quick = with_vapor(), plain = with_vapor(), motion = Motion(1), dice = Dice(2)
  start = quick.bonds
  var hops = 0
  for _ in 0..4 { hops += motion.step(edit quick, heat, 25.0).hops }
  plain_hops = plain_step(edit plain, heat, 100, edit dice)

  expect (hops - plain_hops).abs() < plain_hops / 10
  expect (quick.bonds - plain.bonds).abs() < (plain.bonds - start) / 8
}

test "a free atom hops at its own rate, however busy the rest of the dish is" {
  rest = each(0, 600)
  var lattice = Lattice(), motion = Motion(3), heat = even_heat(Kelvin(rest)), hops = 0
  for site in 0..4000 { heat[site] = 580 }
  for _ in 0..3000 {
    if lattice.is_vacant(2000) { lattice.move(4799, 2000) }
    _ = motion.step(edit lattice, heat, 0.1)
    hops += Int(lattice.homes[4799] != 2000)
  }

  // That's 300 tries, of which 37% should succeed.
  expect 85 < hops < 135
}

// Each move of the gap uncovers atoms that were buried when the step began.
test "a gap wanders through the bulk as quickly as a free atom does through space" {
  var heat = even_heat(hop.frozen), hops = 0
  for site in dish.sites_where(site => 54 < dish.row(site) < 86 and 20 < dish.column(site) < 236) {
    heat[site] = 580
  }

  for seed in 0..20 {
    var lattice = Lattice(), motion = Motion(u32(seed))
    lattice.move(2312, 1000)
    hops += motion.step(edit lattice, heat, 150.0).hops
  }

  // Its six neighbors each try its way one time in six. That's 3,000 tries, or 1,104 hops.
  expect 1000 < hops < 1200
}

test "nothing moves in the cold" {
  var lattice = with_vapor(), motion = Motion(1)
  expect motion.step(edit lattice, even_heat(hop.frozen), 1000.0).hops == 0
  expect lattice == with_vapor()
}

// One row is all that a hop would have to skip, or to land on and leave again within a step.
test "no atom gets across a frozen row, however hot it is on both sides" {
  var lattice = with_vapor(), motion = Motion(1), heat = even_heat(hop.hottest)
  for site in dish.sites_where(site => dish.row(site) == 20) { heat[site] = hop.frozen }
  before = lattice.homes
  for _ in 0..5 { expect motion.step(edit lattice, heat, 1e9).hops > 1000 }

  for atom, home in lattice.homes {
    expect (dish.row(home) - 20).clamp(-1, 1) == (dish.row(before[atom]) - 20).clamp(-1, 1)
  }
}

test "a boiling dish keeps its atoms and its bond count" {
  var lattice = Lattice(), motion = Motion(1)
  for _ in 0..5 {
    expect motion.step(edit lattice, even_heat(hop.hottest), 1e9).hops > 1000
  }

  expect Set.of(lattice.homes).size == atom_count
  expect lattice.bonds == recount_bonds(lattice) < Lattice().bonds
}

// To measure turns closely, the dish is frozen except for 496 pens. A pen is a site and its six
// neighbors, and is too far from the others to feel them. Each has one walker, which starts in its
// middle. That's a free atom in the upper pens, and a gap in the bulk in the lower ones. Neither
// gains or loses a bond by hopping, so both should move at exactly the same, known rate.
type Walker = atom | gap

fn pens(walker: Walker) -> List<Site> {
  top = if walker == :atom { 4 } else { 56 }
  dish.sites_where(
    site => top <= dish.row(site) <= top + 28
      and dish.row(site) % 4 == 0
      and dish.column(site) % 8 == 0
  )
}

// A pen's sites are numbered by their direction from its middle, which is the last.
const middle = 6

fn site_in(pen: Site, place: Int) -> Site {
  if place == middle { pen } else { dish.neighbor(pen, place) }
}

fn with_walkers() -> Lattice {
  var lattice = Lattice()
  gaps = pens(:gap)
  for k, pen in pens(:atom) {
    lattice.move(lattice.occupants[gaps[k]] else panic("the bulk has a hole"), pen)
  }

  lattice
}

fn heat_in_pens(walker: Walker, kelvins: [Kelvin]) -> List<Kelvin> {
  var heat = even_heat(hop.frozen)
  for pen in pens(walker) {
    for place, kelvin in kelvins { heat[site_in(pen, place)] = kelvin }
  }

  heat
}

fn place_of(walker: Walker, pen: Site, lattice: Lattice) -> Int {
  for place in reverse 0..=middle {
    if lattice.has_atom(site_in(pen, place)) == (walker == :atom) { return place }
  }

  panic("a walker has left its pen")
}

// Each tolerance below is over four standard deviations, so it doesn't rest on a lucky seed.
fn is_within_percent(percent: F64, count: Int, expected: F64) -> Bool {
  (F64(count) - expected).abs() <= expected * percent / 100.0
}

// A walker leaves the middle at the rate of one hop's chance, and comes back at a sixth of that.
fn share_away(kelvin: Kelvin, ticks: F64) -> F64 {
  6.0 / 7.0 * (1.0 - (-7.0 / 6.0 * (-580.0 / F64(kelvin)).exp() * ticks).exp())
}

test "a walker sets off in each of the six directions equally often" {
  set_time_limit(2m)
  walker = each(Walker.all)
  (start, heat, watched) = (with_walkers(), heat_in_pens(walker, [580; 7]), pens(walker))
  var motion = Motion(1), counts = List.filled(7, 0)
  for _ in 0..20_000 {
    var lattice = copy start
    _ = motion.step(edit lattice, heat, 1.0)
    for pen in watched { counts[place_of(walker, pen, lattice)] += 1 }
  }

  expected = F64(20_000 * watched.size) * share_away(580, 1.0) / 6.0
  for direction in 0..6 { expect is_within_percent(1.0, counts[direction], expected) }
}

// If a hop went by its own site's heat, the coolest place would get four times the hottest's share.
test "uneven heat leaves no drift, so a walker is as often on a hot site as on a cool one" {
  set_time_limit(2m)
  walker = each(Walker.all)
  heat = heat_in_pens(walker, [2400, 1200, 600, 350, 500, 900, 700])
  watched = pens(walker)
  var lattice = with_walkers(), motion = Motion(1), counts = List.filled(7, 0)
  _ = motion.step(edit lattice, heat, 50.0)
  for _ in 0..8000 {
    _ = motion.step(edit lattice, heat, 12.0)
    for pen in watched { counts[place_of(walker, pen, lattice)] += 1 }
  }

  for count in counts {
    expect is_within_percent(1.0, count, F64(8000 * watched.size) / 7.0)
  }
}

// A step stops at 90,000 turns, so the second case gives each atom a 248th of those.
test "every atom gets the same share of the turns, even in a step that's cut short" {
  set_time_limit(2m)
  (kelvin, ticks, steps) = each((580, 1.0, 20_000), (90, 1e9, 200))
  (start, heat, watched) = (with_walkers(), heat_in_pens(:atom, [Kelvin(kelvin); 7]), pens(:atom))
  var motion = Motion(1), counts = List.filled(watched.size, 0)
  for _ in 0..steps {
    var lattice = copy start
    _ = motion.step(edit lattice, heat, ticks)
    for k, pen in watched { counts[k] += Int(not lattice.has_atom(pen)) }
  }

  share = share_away(Kelvin(kelvin), min(ticks, 90_000.0 / 248.0))
  (expected, deviation) = (F64(steps) * share, (F64(steps) * share * (1.0 - share)).sqrt())
  for count in counts { expect (F64(count) - expected).abs() < 5.0 * deviation }
  expect (F64(counts.sum()) - 248.0 * expected).abs() < 5.0 * deviation * 248.0.sqrt()
}

// With few atoms in the draw, one turn is longer than a slow step, and the next steps make that up.
test "hops come at the stated rate at every pace, for one atom as for many" {
  set_time_limit(2m)
  (walkers, ticks, steps, percent) = each(
    (248, 0.15, 20_000, 1.0),
    (248, 12.0, 250, 1.0),
    (1, 250.0, 3000, 1.0),
    (2, 0.15, 100_000, 4.0),
  )
  var lattice = with_walkers(), heat = even_heat(hop.frozen), motion = Motion(1), hops = 0
  for pen in pens(:atom)[..walkers] {
    for place in 0..=middle { heat[site_in(pen, place)] = 2400 }
  }

  for _ in 0..steps { hops += motion.step(edit lattice, heat, ticks).hops }

  // Of the 42 ways to go from a pen's sites, 24 stay in it.
  expected = F64(walkers * steps) * ticks * 24.0 / 42.0 * (-580.0 / 2400.0).exp()
  expect is_within_percent(percent, hops, expected)
}

// The first case is stopped by the usual limit on turns, and the second by a much lower one.
test "a step that's cut short says how much of its time it played, as its hops bear out" {
  set_time_limit(2m)
  (allowed, ticks, steps) = each((most_turns, 1000.0, 10), (400, 12.0, 2000))
  heat = heat_in_pens(:atom, [2400; 7])
  var lattice = with_walkers(), motion = Motion(1), hops = 0, ticks_played = 0.0
  for _ in 0..steps {
    played = motion.step(edit lattice, heat, ticks, allowed: allowed)
    expect played.turns == allowed
    hops += played.hops
    ticks_played += ticks - played.ticks_left
  }

  expect (ticks_played - F64(steps * allowed) / 248.0).abs() < 0.001
  expect is_within_percent(1.0, hops, 248.0 * ticks_played * 24.0 / 42.0 * (-580.0 / 2400.0).exp())
}

test "a step that isn't cut short has played all of its time, even in the cold" {
  kelvin = each(Kelvin(hop.frozen), Kelvin(2400))
  var lattice = with_vapor(), motion = Motion(1)
  for ticks in [0.0, 0.15, 12.0] {
    expect motion.step(edit lattice, even_heat(kelvin), ticks).ticks_left == 0.0
  }
}

// Two atoms can lie in a pen in 21 ways, and are bonded in 12. Boltzmann's law makes each of those
// likelier than each of the others by exp(2320 K / T), which is e² here.
test "two atoms in a pen are bonded as often as Boltzmann's law says, and hop at the stated rate" {
  set_time_limit(2m)
  (heat, watched) = (heat_in_pens(:atom, [1160; 7]), pens(:atom))
  var lattice = with_walkers(), motion = Motion(1), hops = 0, apart = 0
  for k, gap in pens(:gap) {
    lattice.move(lattice.occupants[gap + 1] else panic("the bulk has a hole"), watched[k] + 1)
  }

  all_bonded = lattice.bonds
  _ = motion.step(edit lattice, heat, 100.0)
  for _ in 0..4000 {
    hops += motion.step(edit lattice, heat, 12.0).hops
    apart += all_bonded - lattice.bonds
  }

  (looks, weight) = (F64(4000 * watched.size), 2.0.exp())
  total = 12.0 * weight + 9.0
  expect is_within_percent(1.0, apart, looks * 9.0 / total)

  // Over all 21 ways, 36 hops keep the bond, 30 break it, 30 make it, and 24 leave the two apart.
  rate = (36.0 * weight + 30.0 + 30.0 + 24.0) / total / 6.0 * (-0.5).exp()
  expect is_within_percent(1.0, hops, looks * 12.0 * rate)
}

test "a pause stops every atom at once, even after a step that was cut short" {
  var lattice = with_vapor(), motion = Motion(1)
  expect motion.step(edit lattice, even_heat(hop.hottest), 1e9).hops > 1000
  expect motion.step(edit lattice, even_heat(hop.hottest), 0.0).hops == 0
}
