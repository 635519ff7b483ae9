// The three figures by which crystals are compared.
import ./dish
import ./groups { groups_in }
import ./holes
import ./lattice { Lattice, bonds_in }

pub data Figures { bonds: Int, holes: Int, pieces: Int }

// Whether these are a lattice's own figures, counted from scratch.
pub spec fn Figures.are_true_of(self, lattice: Lattice) -> Bool {
  sites = range_list(0, dish.site_count)
  @bonds == bonds_in(lattice.occupants)
    and @holes == groups_in(sites.map(site => holes.is_sealed(lattice, site)))
    and @pieces == groups_in(sites.map(site => lattice.homes.has(site)))
}

pub fn of(lattice: Lattice) -> Figures {
  claim result.are_true_of(lattice)

  Figures {
    bonds: lattice.bonds,
    holes: groups.count(holes.sealed_sites(lattice)),
    pieces: groups.count(lattice.occupants.map(occupant => occupant is not none)),
  }
}
