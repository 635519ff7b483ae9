// How many atoms have each number of neighbors.
import ./lattice { Lattice, atom_count }

pub fn of(lattice: Lattice) -> List<Int> {
  claim result.size == 7 and result.sum() == atom_count
  claim every neighbors in 0..7 {
    result[neighbors] == lattice.homes.count(home => lattice.neighbors(home) == neighbors)
  }

  var counts = List.filled(7, 0)
  for home in lattice.homes { counts[lattice.neighbors(home)] += 1 }
  counts
}
