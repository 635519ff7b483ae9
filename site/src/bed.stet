// Which atoms are spare. Where an atom lies isn't enough to tell, since chips may be heaped to any
// height, and a person may draw right down to the floor.
import ./dish { Site }
import ./lattice { Atom, atom_count }

// Each atom is in the bed for as long as it's in its row of `top_rows`, or below. So a chip that
// boils off and joins the crystal above is no longer spare.
pub type Bed { top_rows: List<Int> } where top_rows.size == atom_count

pub fn Bed.new() -> Bed { Bed { top_rows: List.filled(atom_count, dish.bed_row) } }

pub fn Bed.has(self, atom: Atom, home: Site) -> Bool { dish.row(home) >= @top_rows[atom] }

// A chip has landed at `home`.
pub fn Bed.add(edit self, atom: Atom, home: Site) {
  @top_rows[atom] = min(dish.row(home), dish.bed_row)
}

// The atom stays out of the bed wherever it goes, until it's added again.
pub fn Bed.remove(edit self, atom: Atom) { @top_rows[atom] = dish.rows }
