fn is_home(trip: Trip, site: Site) -> Bool {
  (trip.position() - plane.center(site)).length() < 0.001 and trip.height() == 0
}

test "an atom that's carried off flies from its old site, and lands within a second" {
  var lattice = Lattice(), trips = at_rest(lattice)
  home = lattice.homes[5]
  lattice.move(5, 1000)
  launch(edit trips, lattice)
  expect is_home(trips[5], home)

  for _ in 0..15 { advance(edit trips, lattice, false) }
  expect trips[5].height() > 0.5 and is_home(trips[6], lattice.homes[6])

  for _ in 0..45 { advance(edit trips, lattice, false) }
  expect is_home(trips[5], 1000)
}

test "a hop glides only when it's asked to" {
  glides = each(true, false)
  var lattice = Lattice(), trips = at_rest(lattice)
  goal = lattice.homes[4799] + 1
  lattice.move(4799, goal)
  advance(edit trips, lattice, glides)
  expect is_home(trips[4799], goal) == not glides

  for _ in 0..8 { advance(edit trips, lattice, glides) }
  expect is_home(trips[4799], goal)
}
