import ./specimens { Specimen }

test "the census has both ends of every bond" {
  var lattice = Lattice()
  each(Specimen.all).arrange(edit lattice)
  var ends = 0
  for neighbors, count in of(lattice) { ends += neighbors * count }
  expect ends == 2 * lattice.bonds
}
