import ./dish
import ./figures { Figures }
import ./lattice { Lattice }

// Counts bonds from the atoms' coordinates alone, with none of the lattice's own steps.
pub fn recount_bonds(lattice: Lattice) -> Int {
  places = Set.of(lattice.homes.map(home => (dish.column(home), dish.row(home))))
  var bonds = 0
  for (column, row) in places {
    bonds += [(column + 2, row), (column - 1, row + 1), (column + 1, row + 1)].count(
      place => places.has(place)
    )
  }

  bonds
}

// Splits some sites into the groups that hang together.
pub fn clumps(sites: [dish.Site]) -> List<List<dish.Site>> {
  var unseen = Set.of(sites), found = List<List<dish.Site>>()
  for first in sites {
    if not unseen.has(first) { continue }
    _ = unseen.swap_remove(first)
    var clump: List<dish.Site> = [first], next = 0
    while next < clump.size {
      for direction in 0..6 {
        site = dish.neighbor(clump[next], direction)
        if unseen.has(site) {
          _ = unseen.swap_remove(site)
          clump.push(site)
        }
      }

      next += 1
    }

    found.push(clump)
  }

  found
}

// The figures as README.md words them, with none of the program's own searches.
pub fn recount(lattice: Lattice) -> Figures {
  gaps = clumps(dish.sites_where(site => lattice.is_vacant(site)))
  Figures {
    bonds: recount_bonds(lattice),
    holes: gaps.count(gap => not gap.any(touches_rim)),
    pieces: clumps(lattice.homes).size,
  }
}

fn touches_rim(site: dish.Site) -> Bool {
  [0, 1, 2, 3, 4, 5].any(direction => not dish.is_inside(dish.neighbor(site, direction)))
}
