// The three figures by which crystals are compared.
import ./dish
import ./groups { groups_in }
import ./holes
import ./lattice { Lattice, bonds_in }

pub data Figures { bonds: Int, holes: Int, pieces: Int }

// Whether these are a lattice's own figures, counted from scratch.
pub spec fn Figures.are_true_of(self, lattice: Lattice) -> Bool {
  sites = range_list(0, dish.site_count)
  @bonds == bonds_in(lattice.occupants)
    and @holes == groups_in(sites.map(site => holes.is_sealed(lattice, site)))
    and @pieces == groups_in(sites.map(site => lattice.homes.has(site)))
}

pub fn of(lattice: Lattice) -> Figures {
  claim result.are_true_of(lattice)

  is_sealed = holes.sealed_sites(lattice)
  is_full = lattice.occupants.map(occupant => occupant is not none)
  spec sites = range_list(0, dish.site_count)
  prove is_sealed == sites.map(site => holes.is_sealed(lattice, site))
  prove is_full == sites.map(site => lattice.homes.has(site))
  Figures { bonds: lattice.bonds, holes: groups.count(is_sealed), pieces: groups.count(is_full) }
}
