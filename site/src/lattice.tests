import ./helpers { recount_bonds }

test "a new lattice has every atom on a site of its own" {
  lattice = Lattice()
  expect Set.of(lattice.homes).size == atom_count
  expect lattice.bonds == recount_bonds(lattice) > 2 * atom_count
}

test "lifting an atom out of the bulk breaks six bonds, and putting it back mends them" {
  var lattice = Lattice()
  (bonds, home) = (lattice.bonds, lattice.homes[1060])
  lattice.move(1060, 1000)
  expect lattice.bonds == bonds - 6
  expect lattice.neighbors(1000) == 0 and lattice.neighbors(home + 1) == 5

  lattice.move(1060, home)
  expect lattice.bonds == bonds
}

test "after any moves, the bond count matches a recount" (moves: List<(Atom, Site)>) {
  var lattice = Lattice()
  for (atom, to) in moves {
    if lattice.is_vacant(to) { lattice.move(atom, to) }
  }

  expect Set.of(lattice.homes).size == atom_count
  expect lattice.bonds == recount_bonds(lattice)
}
