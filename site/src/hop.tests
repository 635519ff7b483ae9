fn fraction(kelvin: Kelvin, bonds_lost: BondsLost) -> F64 {
  F64(chance(kelvin, bonds_lost)) / F64(certain)
}

test "chances match ones that were worked out by hand" {
  expect (fraction(580, 0) - 0.36788).abs() < 0.00001
  expect (fraction(1160, 1) - 0.08208).abs() < 0.00001
  expect (fraction(2320, 3) - 0.03877).abs() < 0.00001
  expect chance(900, -3) == chance(900, 0)
}

// These were worked out apart from the program, in decimals of 28 digits. They're on both sides of
// a step of 10 K, and at the ends of the table.
test chance {
  30, 0   => 0
  39, 0   => 0
  40, 0   => 8
  49, 0   => 8
  579, 0  => 6_064_656
  580, 0  => 6_171_992
  585, 0  => 6_171_992
  589, 0  => 6_171_992
  590, 0  => 6_277_494
  809, -5 => 8_125_617
  809, 1  => 447_097
  1005, 2 => 90_719
  2399, 4 => 271_036
  2400, 4 => 275_735
  2400, 5 => 104_875
}

test "a hop is never likelier for being colder, or for losing more bonds" {
  for kelvin in 1..=hottest {
    for lost in -4..=5 {
      expect 0
        <= chance(kelvin - 1, lost)
        <= chance(kelvin, lost)
        <= chance(kelvin, lost - 1)
        < certain
    }
  }
}

// Atom 4799 is the last to be packed, at the end of a short top row, where it has three neighbors.
test "an atom leaves a corner only on a roll that pays for the bond it loses" {
  var lattice = Lattice()
  heat = List<Kelvin>.filled(dish.site_count, 1160)
  (home, bonds) = (lattice.homes[4799], lattice.bonds)
  expect lattice.neighbors(home) == 3

  expect not attempt(edit lattice, heat, 4799, 0, Roll(chance(1160, 1)))
  expect attempt(edit lattice, heat, 4799, 0, Roll(chance(1160, 1) - 1))
  expect lattice.homes[4799] == home + 1 and lattice.bonds == bonds - 1
}

test "a hop goes by the cooler of its two sites, rounded down to 10 K" {
  (here, there) = each((809, 2400), (2400, 809))
  var lattice = Lattice(), heat = List<Kelvin>.filled(dish.site_count, 0)
  heat[lattice.homes[4799]] = Kelvin(here)
  heat[lattice.homes[4799] + 1] = Kelvin(there)

  // That's the chance of losing one bond at 800 K.
  expect not attempt(edit lattice, heat, 4799, 0, 447_097)
  expect attempt(edit lattice, heat, 4799, 0, 447_096)
}

test "even the luckiest roll doesn't put an atom on another, on the rim or on a frozen site" {
  var lattice = Lattice(), heat = List<Kelvin>.filled(dish.site_count, hottest)
  for direction in 0..6 { expect not attempt(edit lattice, heat, 10, direction, 0) }

  heat[lattice.homes[4799] + 1] = frozen
  expect not attempt(edit lattice, heat, 4799, 0, 0)
  expect attempt(edit lattice, heat, 4799, 5, 0)
}
