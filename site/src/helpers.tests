import ./dish
import ./lattice { Lattice }

// Counts bonds from the atoms' coordinates alone, with none of the lattice's own steps.
pub fn recount_bonds(lattice: Lattice) -> Int {
  places = Set.of(lattice.homes.map(home => (dish.column(home), dish.row(home))))
  var bonds = 0
  for (column, row) in places {
    bonds += [(column + 2, row), (column - 1, row + 1), (column + 1, row + 1)].count(
      place => places.has(place)
    )
  }

  bonds
}
