// Where Build gets its atoms. Nobody can tell mixed atoms apart, so the bed is a place: the dish's
// lowest rows, and the heap of higher sites where chips have landed.
import ./dish { Site }
import ./lattice { Atom, Lattice, atom_count }

// `is_heap` has a flag for each site. `is_drawn` has one for each atom, which is set from when
// Build draws with it or over it until it's cut again, since a person may draw right down to the
// floor.
pub type Bed { is_heap: List<Bool>, pub readonly is_drawn: List<Bool> }
  where is_heap.size == dish.site_count and is_drawn.size == atom_count

pub fn Bed.new() -> Bed {
  Bed { is_heap: List.filled(dish.site_count, false), is_drawn: List.filled(atom_count, false) }
}

pub fn Bed.has(self, site: Site) -> Bool { dish.row(site) >= dish.bed_row or @is_heap[site] }

pub fn Bed.is_spare(self, atom: Atom, home: Site) -> Bool { @has(home) and not @is_drawn[atom] }

// The sites of the spare atoms, from the top down.
pub fn Bed.spares(self, lattice: Lattice) -> List<Site> {
  claim every site: Site {
    result.has(site) == (lattice.occupants[site] is some(atom) and @is_spare(atom, site))
  }

  claim every later in 0..result.size {
    every earlier in 0..later { result[earlier] < result[later] }
  }

  dish.sites_where(site => lattice.occupants[site] is some(atom) and @is_spare(atom, site))
}

// Whether two beds have the same sites and the same spare atoms.
pub fn Bed.looks_like(self, other: Bed, lattice: Lattice) -> Bool {
  claim result == every site: Site {
    if dish.is_inside(site) {
      @has(site) == other.has(site)
        and if lattice.occupants[site] is some(atom) {
          @is_spare(atom, site) == other.is_spare(atom, site)
        }
    }
  }

  dish
    .sites_where(
      site => @has(site) != other.has(site)
        or (lattice.occupants[site] is some(atom)
          and @is_spare(atom, site) != other.is_spare(atom, site))
    )
    .is_empty()
}

// A chip has landed at `home`.
pub fn Bed.add_chip(edit self, atom: Atom, home: Site) {
  @is_heap[home] = true
  @is_drawn[atom] = false
}

pub fn Bed.set_drawn(edit self, atom: Atom) { @is_drawn[atom] = true }

// Takes some sites out of the heap. The lowest rows are always in the bed.
pub fn Bed.shrink(edit self, leaves: fn(Site) -> Bool) {
  claim every site: Site { @is_heap[site] == (old @is_heap[site] and not leaves(site)) }
  claim @is_drawn == old @is_drawn

  for site, edit is_heap in @is_heap {
    if is_heap and leaves(site) { is_heap = false }
  }
}
