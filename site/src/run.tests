import ./helpers { fast_pace, fresh_slab, hops_pace, slow_pace }
import ./recipe { Cooling, quench }

// Returns how many steps it took.
fn run_to_end(recipe: Recipe, edit lattice: Lattice, ticks: F64, seed: u32 = 1) -> Int {
  var run = Run(recipe), motion = Motion(seed), steps = 0
  while not run.is_over() {
    before = run.clock
    run.step(edit motion, edit lattice, ticks)
    expect before < run.clock <= before + ticks
    steps += 1
  }

  expect run.clock == F64(recipe.total())
  steps
}

test "a run that's never slowed takes just its ticks, at every pace" {
  set_time_limit(2m)
  (ticks, steps) = each((hops_pace, 13_334), (slow_pace, 167), (60.0, 34))
  var lattice = fresh_slab()
  expect run_to_end(Recipe { kelvin: 400, hold: 1000, cooling: 1000 }, edit lattice, ticks) == steps
}

// Over 800 atoms are on an edge, so 90,000 turns are never as many as 113 ticks.
test "a step of a run has no more turns than any other, however many stretches it spans" {
  var lattice = fresh_slab(), motion = Motion(1)
  var run = Run { recipe: Recipe { kelvin: 2400, hold: 1000, cooling: 1000 }, clock: 1000.0 }
  run.step(edit motion, edit lattice, fast_pace)
  expect 1018 < run.ticks() < 1113
}

test "a pause halts the clock and every atom" {
  var lattice = fresh_slab(), motion = Motion(1), run = Run(quench)
  run.step(edit motion, edit lattice, fast_pace)
  (paused_run, paused_lattice) = (run, lattice)
  for _ in 0..3600 { run.step(edit motion, edit lattice, 0.0) }
  expect run == paused_run and lattice == paused_lattice
}

// At the fast pace, every hot step is cut short, and spans several steps of 10 K as it cools.
test "a short boil leaves mean bonds in the same narrow range at the slow pace and at the fast" {
  set_time_limit(5m)
  ticks = each(slow_pace, fast_pace)
  (cooling, least, most) = each((Cooling(1000), 12_920, 13_010), (Cooling(0), 11_420, 11_570))
  var bonds = 0
  for seed in 0..20 {
    var lattice = fresh_slab()
    _ = run_to_end(
      Recipe { kelvin: 2400, hold: 1000, cooling },
      edit lattice,
      ticks,
      seed: u32(seed),
    )
    bonds += lattice.bonds
  }

  expect least * 20 <= bonds <= most * 20
}
