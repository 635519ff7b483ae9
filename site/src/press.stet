// What one press of a tool has done, and how to take that back. Atoms may have hopped during the
// press or since, so going back to a copy of the lattice would undo their healing too.
import ./bed { Bed }
import ./dish { Site, site_count }
import ./lattice { Atom, Lattice, atom_count }

// For each atom that the press has moved, `origins` has the site that it first took it from.
// `first_bed` is the bed as the press found it.
pub type Press { pub readonly origins: List<Site?>, pub readonly first_bed: Bed }
  where origins.size == atom_count
  claim every origin in @origins {
    if origin is some(site) { dish.is_inside(site) }
  }

// The site that an atom would have if nothing were in its way.
pub spec fn Press.goal(self, lattice: Lattice, atom: Atom) -> Site {
  @origins[atom] else lattice.homes[atom]
}

// Whether no two atoms want one site, which only hops can bring about.
pub spec fn Press.is_unobstructed(self, lattice: Lattice) -> Bool {
  every a in 0..atom_count {
    every b in 0..a { @goal(lattice, a) != @goal(lattice, b) }
  }
}

// No atom has moved but the press's own. Each of those is at its origin, or else another atom has
// that site and it hasn't moved. With nothing in the way, they've all gone back.
pub spec fn Press.has_sent_back(self, before: Lattice, after: Lattice) -> Bool {
  (every atom, home in after.homes {
    match @origins[atom] {
      none => home == before.homes[atom]
      some(origin) => home == origin or (home == before.homes[atom] and after.has_atom(origin))
    }
  })
    and if @is_unobstructed(before) {
      every atom, home in after.homes { home == @goal(before, atom) }
    }
}

// Whether this is a chip that couldn't go back.
spec fn Press.has_stranded(self, lattice: Lattice, bed: Bed, atom: Atom) -> Bool {
  lattice.homes[atom] != @goal(lattice, atom) and bed.is_spare(atom, lattice.homes[atom])
}

// The bed is as the press found it, except that a stranded chip is still spare.
pub spec fn Press.has_reset(self, before: Bed, after: Bed, lattice: Lattice) -> Bool {
  (every site: Site {
    after.has(site)
      == (@first_bed.has(site)
        or (lattice.occupants[site] is some(atom) and @has_stranded(lattice, before, atom)))
  })
    and (every atom in 0..atom_count {
      after.is_drawn[atom]
        == (@first_bed.is_drawn[atom] and not @has_stranded(lattice, before, atom))
    })
    and if every atom, home in lattice.homes { home == @goal(lattice, atom) } {
      identical(after, @first_bed)
    }
}

pub fn Press.new(bed: Bed) -> Press {
  Press { origins: List.filled(atom_count, none), first_bed: bed }
}

// Adds a stroke, given each atom's site from just before it.
pub fn Press.add_stroke(edit self, before: [Site], after: Lattice) {
  require before.size == atom_count
  proved require every home in before { dish.is_inside(home) }
  claim identical(@first_bed, old @first_bed)
  claim every atom, origin in old @origins {
    @origins[atom]
      == if origin is none and after.homes[atom] != before[atom] {
        some(before[atom])
      } else {
        origin
      }
  }

  for atom, home in before {
    if @origins[atom] is none and after.homes[atom] != home { @origins[atom] = home }
  }
}

// Whether it has moved an atom, or the bed's mark or which atoms are spare isn't as it found them.
pub fn Press.has_changed(self, lattice: Lattice, bed: Bed) -> Bool {
  @origins.any(origin => origin is not none) or not @first_bed.looks_like(bed, lattice)
}

// Whether this is `earlier`, but for the atoms that were drawn over between two beds.
pub spec fn Press.has_kept_drawn(self, earlier: Press, before: Bed, after: Bed) -> Bool {
  @origins == earlier.origins
    and (every site: Site { @first_bed.has(site) == earlier.first_bed.has(site) })
    and every atom, is_drawn in @first_bed.is_drawn {
      is_drawn
        == (earlier.first_bed.is_drawn[atom]
          or (after.is_drawn[atom] and not before.is_drawn[atom]))
    }
}

// A later press of Build may draw over atoms that aren't spare, which only shows if they hop into
// the bed. It doesn't take this one's place, and taking this one back has to leave them drawn.
pub fn Press.keep_drawn(edit self, before: Bed, after: Bed) {
  claim @has_kept_drawn(old self, before, after)

  for atom, is_drawn in after.is_drawn {
    if is_drawn and not before.is_drawn[atom] { @first_bed.set_drawn(atom) }
  }
}

// Whether taking it back would move an atom, or change the bed's mark or which atoms are spare.
pub fn Press.can_take_back(self, lattice: Lattice, bed: Bed) -> Bool {
  claim every origin in @origins {
    if origin is some(site) and lattice.is_vacant(site) { result }
  }

  claim if @is_unobstructed(lattice) {
    every atom, home in lattice.homes { result or home == @goal(lattice, atom) }
  }

  claim if every atom, home in lattice.homes { home == @goal(lattice, atom) } {
    result or @first_bed.looks_like(bed, lattice)
  }

  @destinations(lattice) != lattice.homes or not @bed_after(lattice, bed).looks_like(bed, lattice)
}

pub fn Press.take_back(self, edit lattice: Lattice, edit bed: Bed) {
  claim @has_sent_back(old lattice, lattice) and @has_reset(old bed, bed, lattice)

  rearrange(edit lattice, @destinations(lattice))
  bed = @bed_after(lattice, bed)
}

// The site that each atom is to have. One stays where it is if its origin is taken, and may then be
// in the way of another, which has to stay too.
fn Press.destinations(self, lattice: Lattice) -> List<Site> {
  claim terminates
  claim result.size == atom_count and result.all_distinct(site => site)
  claim every atom, site in result {
    site == @goal(lattice, atom)
      or (site == lattice.homes[atom] and result.has(@goal(lattice, atom)))
  }

  claim if @is_unobstructed(lattice) {
    every atom, site in result { site == @goal(lattice, atom) }
  }

  var sites = copy lattice.homes, holders = List<Atom?>.filled(site_count, none)
  for atom in 0..atom_count {
    invariant if @is_unobstructed(lattice) {
      every other in 0..atom { sites[other] == @goal(lattice, other) }
    }

    if @origins[atom] is some(origin) and holders[origin] is none {
      (sites[atom], holders[origin]) = (origin, atom)
      continue
    }

    var staying: Atom? = atom
    while staying is some(stayer) {
      // Each turn gives one more site to the atom that's on it.
      decreases range_list(0, site_count).count(site => holders[site] != lattice.occupants[site])
      invariant @has_dealt(lattice, sites, holders, atom + 1, staying)
      invariant if @is_unobstructed(lattice) {
        (every other in 0..atom { sites[other] == @goal(lattice, other) })
          and @origins[atom] is none
          and if staying is none {
            sites[atom] == lattice.homes[atom]
          } else {
            staying == some(atom)
          }
      }

      sites[stayer] = lattice.homes[stayer]
      staying = replace(edit holders[lattice.homes[stayer]], stayer)
    }
  }

  sites
}

// The first `count` atoms each hold a site, apart from one that's `waiting` to be told to stay.
spec fn Press.has_dealt(
  self,
  lattice: Lattice,
  sites: [Site],
  holders: [Atom?],
  count: Int,
  waiting: Atom?,
) -> Bool {
  sites.size == atom_count
    and holders.size == site_count
    and (if waiting is some(atom) {
      atom < count and if @origins[atom] is some(origin) { holders[origin] is not none }
    })
    and (every site, holder in holders {
      if holder is some(atom) { atom < count and holder != waiting and sites[atom] == site }
    })
    and every atom, site in sites {
      if atom < count and waiting != some(atom) {
        holders[site] == some(atom)
          and (site == @goal(lattice, atom)
            or (site == lattice.homes[atom] and holders[@goal(lattice, atom)] is not none))
      }
    }
}

// The bed goes back to how it was, but a chip that couldn't go back is still spare. `lattice` has
// the atoms at their destinations.
fn Press.bed_after(self, lattice: Lattice, bed: Bed) -> Bed {
  claim @has_reset(bed, result, lattice)

  var after = @first_bed
  for atom, home in lattice.homes {
    if @origins[atom] is some(origin) and origin != home and bed.is_spare(atom, home) {
      after.add_chip(atom, home)
    }
  }

  after
}

// Puts each atom on its site. In a long drag, chips land where others were cut from and are cut
// again, so there may be no order in which each finds its site empty. One that's in the way steps
// aside until its own turn.
fn rearrange(edit lattice: Lattice, sites: [Site]) {
  proved require sites.size == atom_count and sites.all_distinct(site => site)
  proved require every site in sites { dish.is_inside(site) }
  claim lattice.homes == sites

  var aside = dish.sites_where(site => lattice.is_vacant(site)).first()
    else panic("the dish has more sites than atoms")
  for atom, site in sites {
    // No two have one site, so an atom that's been placed is never in the way.
    invariant every placed in 0..atom { lattice.homes[placed] == sites[placed] }

    from = lattice.homes[atom]
    if from == site { continue }
    if lattice.occupants[site] is some(other) { lattice.move(other, aside) }
    lattice.move(atom, site)
    aside = from
  }
}
