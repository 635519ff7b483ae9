fn fraction(kelvin: Kelvin, bonds_lost: BondsLost) -> F64 {
  F64(chance(kelvin, bonds_lost)) / F64(certain)
}

test "chances match ones that were worked out by hand" {
  expect (fraction(580, 0) - 0.36788).abs() < 0.00001
  expect (fraction(1160, 1) - 0.08208).abs() < 0.00001
  expect (fraction(2320, 3) - 0.03877).abs() < 0.00001
  expect chance(900, -3) == chance(900, 0)
}

test "a hop is never likelier for being colder, or for losing more bonds" {
  for kelvin in 1..=hottest {
    for lost in -4..=5 {
      expect 0
        <= chance(kelvin - 1, lost)
        <= chance(kelvin, lost)
        <= chance(kelvin, lost - 1)
        < certain
    }
  }
}

// Atom 4799 is the last to be packed, at the end of a short top row, where it has three neighbors.
test "an atom leaves a corner only on a roll that pays for the bond it loses" {
  var lattice = Lattice()
  heat = List<Kelvin>.filled(dish.site_count, 1160)
  (home, bonds) = (lattice.homes[4799], lattice.bonds)
  expect lattice.neighbors(home) == 3

  expect not attempt(edit lattice, heat, 4799, 0, Roll(chance(1160, 1)))
  expect attempt(edit lattice, heat, 4799, 0, Roll(chance(1160, 1) - 1))
  expect lattice.homes[4799] == home + 1 and lattice.bonds == bonds - 1
}

test "even the luckiest roll doesn't put an atom on another, on the rim or on a frozen site" {
  var lattice = Lattice(), heat = List<Kelvin>.filled(dish.site_count, hottest)
  for direction in 0..6 { expect not attempt(edit lattice, heat, 10, direction, 0) }

  heat[lattice.homes[4799] + 1] = frozen
  expect not attempt(edit lattice, heat, 4799, 0, 0)
  expect attempt(edit lattice, heat, 4799, 5, 0)
}
