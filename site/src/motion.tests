import ./helpers { recount_bonds }

// The packed atoms with 600 of them scattered over the empty part of the dish.
fn with_vapor() -> Lattice {
  var lattice = Lattice(), dice = Dice(7)
  for k in 0..600 {
    site = dice.below(5000)
    if lattice.is_vacant(site) { lattice.move(k * 8, site) }
  }

  lattice
}

fn even_heat(kelvin: Kelvin) -> List<Kelvin> { List.filled(dish.site_count, kelvin) }

// The plain way, in which every atom takes its turns, however hopeless they are.
fn plain_step(edit lattice: Lattice, heat: [Kelvin], tries: Int, edit dice: Dice) -> Int {
  var hops = 0
  for _ in 0..tries * atom_count {
    (atom, direction) = (dice.below(atom_count), dice.below(6))
    hops += Int(hop.attempt(edit lattice, heat, atom, direction, dice.roll()))
  }

  hops
}

test "skipping the hopeless turns makes as many hops and bonds as playing them all" {
  heat = even_heat(1000)
  var quick = with_vapor(), plain = with_vapor(), motion = Motion(1), dice = Dice(2)
  start = quick.bonds
  var hops = 0
  for _ in 0..4 { hops += motion.step(edit quick, heat, 25.0) }
  plain_hops = plain_step(edit plain, heat, 100, edit dice)

  expect (hops - plain_hops).abs() < plain_hops / 10
  expect (quick.bonds - plain.bonds).abs() < (plain.bonds - start) / 8
}

test "a free atom hops at its own rate, however busy the rest of the dish is" {
  rest = each(0, 600)
  var lattice = Lattice(), motion = Motion(3), heat = even_heat(Kelvin(rest)), hops = 0
  for site in 0..4000 { heat[site] = 580 }
  for _ in 0..3000 {
    if lattice.is_vacant(2000) { lattice.move(4799, 2000) }
    _ = motion.step(edit lattice, heat, 0.1)
    hops += Int(lattice.homes[4799] != 2000)
  }

  // That's 300 tries, of which 37% should succeed.
  expect 85 < hops < 135
}

// Each move of the gap uncovers atoms that were buried when the step began.
test "a gap wanders through the bulk as quickly as a free atom does through space" {
  var heat = even_heat(hop.frozen), hops = 0
  for site in dish.sites_where(site => 54 < dish.row(site) < 86 and 20 < dish.column(site) < 236) {
    heat[site] = 580
  }

  for seed in 0..20 {
    var lattice = Lattice(), motion = Motion(u32(seed))
    lattice.move(2312, 1000)
    hops += motion.step(edit lattice, heat, 150.0)
  }

  // Its six neighbors each try its way one time in six. That's 3,000 tries, or 1,104 hops.
  expect 1000 < hops < 1200
}

test "nothing moves in the cold" {
  var lattice = with_vapor(), motion = Motion(1)
  expect motion.step(edit lattice, even_heat(hop.frozen), 1000.0) == 0
  expect lattice == with_vapor()
}

// One row is all that a hop would have to skip, or to land on and leave again within a step.
test "no atom gets across a frozen row, however hot it is on both sides" {
  var lattice = with_vapor(), motion = Motion(1), heat = even_heat(hop.hottest)
  for site in dish.sites_where(site => dish.row(site) == 20) { heat[site] = hop.frozen }
  before = lattice.homes
  for _ in 0..5 { expect motion.step(edit lattice, heat, 1e9) > 1000 }

  for atom, home in lattice.homes {
    expect (dish.row(home) - 20).clamp(-1, 1) == (dish.row(before[atom]) - 20).clamp(-1, 1)
  }
}

test "a boiling dish keeps its atoms and its bond count" {
  var lattice = Lattice(), motion = Motion(1)
  for _ in 0..5 {
    expect motion.step(edit lattice, even_heat(hop.hottest), 1e9) > 1000
  }

  expect Set.of(lattice.homes).size == atom_count
  expect lattice.bonds == recount_bonds(lattice) < Lattice().bonds
}
