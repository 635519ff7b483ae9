// What one press of a tool has done, and how to take that back. Atoms may have hopped during the
// press or since, so going back to a copy of the lattice would undo their healing too.
import ./bed { Bed }
import ./dish { Site, site_count }
import ./lattice { Atom, Lattice, atom_count }

// For each atom that the press has moved, `origins` has the site that it first took it from.
// `first_bed` is the bed as the press found it.
pub type Press { pub readonly origins: List<Site?>, pub readonly first_bed: Bed }
  where origins.size == atom_count

pub fn Press.new(bed: Bed) -> Press {
  Press { origins: List.filled(atom_count, none), first_bed: bed }
}

// Adds a stroke, given each atom's site from just before it.
pub fn Press.add_stroke(edit self, before: [Site], after: Lattice) {
  require before.size == atom_count

  for atom, home in before {
    if @origins[atom] is none and after.homes[atom] != home { @origins[atom] = home }
  }
}

pub fn Press.has_moved_atoms(self) -> Bool { @origins.any(origin => origin is not none) }

// Whether taking it back would move an atom, or change the bed's mark or which atoms are spare.
pub fn Press.can_take_back(self, lattice: Lattice, bed: Bed) -> Bool {
  @destinations(lattice) != lattice.homes or not @bed_after(lattice, bed).looks_like(bed, lattice)
}

pub fn Press.take_back(self, edit lattice: Lattice, edit bed: Bed) {
  rearrange(edit lattice, @destinations(lattice))
  bed = @bed_after(lattice, bed)
}

// The site that each atom is to have. One stays where it is if its origin is taken, and may then be
// in the way of another, which has to stay too.
fn Press.destinations(self, lattice: Lattice) -> List<Site> {
  var sites = copy lattice.homes, holders = List<Atom?>.filled(site_count, none)
  for atom in 0..atom_count {
    if @origins[atom] is some(origin) and holders[origin] is none {
      (sites[atom], holders[origin]) = (origin, atom)
      continue
    }

    var staying: Atom? = atom
    while staying is some(stayer) {
      sites[stayer] = lattice.homes[stayer]
      staying = replace(edit holders[lattice.homes[stayer]], stayer)
    }
  }

  sites
}

// The bed goes back to how it was, but a chip that couldn't go back is still spare. `lattice` has
// the atoms at their destinations.
fn Press.bed_after(self, lattice: Lattice, bed: Bed) -> Bed {
  var after = @first_bed
  for atom, home in lattice.homes {
    if @origins[atom] is some(origin) and origin != home and bed.is_spare(atom, home) {
      after.add_chip(atom, home)
    }
  }

  after
}

// Puts each atom on its site. In a long drag, chips land where others were cut from and are cut
// again, so there may be no order in which each finds its site empty. One that's in the way steps
// aside until its own turn.
fn rearrange(edit lattice: Lattice, sites: [Site]) {
  var aside = dish.sites_where(site => lattice.is_vacant(site)).first()
    else panic("the dish has more sites than atoms")
  for atom, site in sites {
    from = lattice.homes[atom]
    if from == site { continue }
    if lattice.occupants[site] is some(other) { lattice.move(other, aside) }
    lattice.move(atom, site)
    aside = from
  }
}
