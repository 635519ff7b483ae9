// Where the atoms are. Other modules can only change a Lattice by `move`, so the rules here hold
// whatever they do.
import ./dish { Direction, Site, east, site_count, southeast, southwest }

part proofs/lattice

pub const atom_count = 4800

pub type Atom = Int where 0 <= it < atom_count
pub type Neighbors = Int where 0 <= it <= 6
pub type BondsLost = Int where -5 <= it <= 5

// `homes` has each atom's site, and `occupants` has each site's atom.
pub type Lattice {
  pub readonly homes: List<Site>,
  pub readonly occupants: List<Atom?>,
  pub readonly bonds: Int,
} where homes.size == atom_count and occupants.size == site_count
  // Every atom is in the dish, on a site that holds it and no other.
  claim every atom, home in @homes { dish.is_inside(home) and @occupants[home] == some(atom) }
  claim every site, occupant in @occupants {
    if occupant is some(atom) { @homes[atom] == site }
  }
  // The number of atoms never changes.
  claim @occupants.count(occupant => occupant is not none) == atom_count
  // The bond count is what a count from scratch would give.
  claim @bonds == bonds_in(@occupants)

// A bond is a pair of atoms on neighboring sites. Each is counted from the earlier of its two.
pub spec fn bonds_in(occupants: [Atom?]) -> Int {
  pairs(occupants, east) + pairs(occupants, southwest) + pairs(occupants, southeast)
}

spec fn pairs(occupants: [Atom?], step: Int) -> Int {
  range_list(0, occupants.size)
    .count(site => holds(occupants, site) and holds(occupants, site + step))
}

spec fn holds(occupants: [Atom?], site: Int) -> Bool {
  0 <= site < occupants.size and occupants[site] is not none
}

// The atoms begin packed along the bottom of the dish.
pub fn Lattice.new() -> Lattice {
  var homes = List<Site>(), occupants = List<Atom?>.filled(site_count, none), bonds = 0
  for atom in 0..atom_count {
    invariant homes.size == atom and occupants.size == site_count and bonds == bonds_in(occupants)
    invariant occupants.count(occupant => occupant is not none) == atom
    invariant every placed, site in homes {
      site == packed_site(placed) and occupants[site] == some(placed)
    }

    invariant every site, occupant in occupants {
      if occupant is some(placed) { placed < atom and homes[placed] == site }
    }

    home = packed_site(atom)
    spec before = occupants
    bonds += neighbors_in(occupants, home)
    occupants[home] = atom
    homes.push(home)
    proof filling_adds_neighbors(before, occupants, home)
  }

  Lattice { homes, occupants, bonds }
}

fn packed_site(atom: Atom) -> Site {
  claim dish.is_inside(result)

  per_row = dish.columns / 2 - 2
  (dish.rows - 2 - atom / per_row) * dish.columns / 2 + 2 + atom % per_row
}

pub fn Lattice.has_atom(self, site: Site) -> Bool { @occupants[site] is not none }

pub fn Lattice.is_vacant(self, site: Site) -> Bool {
  claim result == (dish.is_inside(site) and not @homes.has(site))

  not @has_atom(site) and dish.is_inside(site)
}

pub fn Lattice.neighbors(self, site: Site) -> Neighbors {
  require dish.is_inside(site)
  claim result == [0, 1, 2, 3, 4, 5].count(direction => @has_atom(dish.neighbor(site, direction)))

  neighbors_in(@occupants, site)
}

fn neighbors_in(occupants: [Atom?], site: Site) -> Neighbors {
  require occupants.size == site_count and southeast <= site < site_count - southeast

  Int(occupants[site - southeast] is not none)
    + Int(occupants[site - southwest] is not none)
    + Int(occupants[site - east] is not none)
    + Int(occupants[site + east] is not none)
    + Int(occupants[site + southwest] is not none)
    + Int(occupants[site + southeast] is not none)
}

// The bonds that the whole lattice would have if this atom were at `to`.
pub spec fn Lattice.bonds_after(self, atom: Atom, to: Site) -> Int {
  bonds_in(@occupants.with_item_at(@homes[atom], none).with_item_at(to, some(atom)))
}

// How many bonds a hop would cost, which is negative if it would gain some.
pub fn Lattice.bonds_lost(self, atom: Atom, direction: Direction) -> BondsLost {
  require dish.is_inside(@homes[atom]) and @is_vacant(dish.neighbor(@homes[atom], direction))
  claim result == @bonds - @bonds_after(atom, dish.neighbor(@homes[atom], direction))

  from = @homes[atom]
  to = dish.neighbor(from, direction)
  spec lifted = @occupants.with_item_at(from, none)
  proof filling_adds_neighbors(lifted, @occupants, from)
  proof filling_adds_neighbors(lifted, lifted.with_item_at(to, some(atom)), to)

  // The atom is one of the neighbors of where it's going, but can't bond with itself.
  @neighbors(from) - (@neighbors(to) - 1)
}

// Moves one atom to a vacant site, however far away that is.
pub fn Lattice.move(edit self, atom: Atom, to: Site) {
  require @is_vacant(to)
  claim @homes == (old @homes).with_item_at(atom, to)
  claim @bonds == (old self).bonds_after(atom, to)

  from = @homes[atom]
  spec before = @occupants
  @occupants[from] = none
  spec lifted = @occupants
  @bonds += neighbors_in(@occupants, to) - neighbors_in(@occupants, from)
  @occupants[to] = atom
  @homes[atom] = to

  proof filling_adds_neighbors(lifted, before, from)
  proof filling_adds_neighbors(lifted, @occupants, to)
}
