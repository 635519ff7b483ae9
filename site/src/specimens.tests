import ./helpers { recount_bonds }

test "a specimen comes out the same, whichever one the atoms were in before" {
  (first, second) = (each(Specimen.all), each(Specimen.all))
  var lattice = Lattice()
  first.arrange(edit lattice)
  second.arrange(edit lattice)
  expect lattice.homes.sorted() == second.sites().sorted()
  expect lattice.bonds == recount_bonds(lattice)
}

test "every specimen leaves a bed of spare atoms, and stays clear of it" {
  specimen = each(Specimen.all)
  bed = specimen.sites().filter(site => not specimen.covers(plane.center(site) - center))
  lowest_row = dish.row(specimen.sites()[0])
  expect bed.size >= 250
  expect bed.all(site => dish.row(site) > lowest_row + 2)
}
