import shading { vec2 }
import ./helpers { recount_bonds }
import ./specimens { Specimen }

fn slab() -> Lattice {
  var lattice = Lattice()
  Specimen.slab.arrange(edit lattice)
  lattice
}

fn in_bed(lattice: Lattice) -> Int { lattice.homes.count(home => dish.row(home) >= dish.bed_row) }

fn atoms_under(lattice: Lattice, stroke: Stroke) -> Int {
  lattice.homes.count(home => stroke.covers(home))
}

test "a cut clears its whole path into the bed, and touches nothing else" {
  tool = each(Tool.scratch, Tool.punch, Tool.carve)
  var lattice = slab(), dice = Dice(1)
  stroke = Stroke { from: vec2(30, 45), to: vec2(60, 20), radius: tool.radius }
  tool.apply(edit lattice, stroke, edit dice)

  before = slab()
  expect atoms_under(lattice, stroke) == 0
  expect in_bed(lattice) - in_bed(before) == atoms_under(before, stroke) > 50
  for atom, home in before.homes { expect stroke.covers(home) or lattice.homes[atom] == home }
}

test "half a second of pepper knocks out about a fifth of the atoms under it" {
  var lattice = slab(), dice = Dice(1)
  stroke = Stroke { from: vec2(72, 36), to: vec2(72, 36), radius: 9 }
  for _ in 0..30 { Tool.pepper.apply(edit lattice, stroke, edit dice) }
  expect 70 < 100 * atoms_under(lattice, stroke) / atoms_under(slab(), stroke) < 87
}

test "building fills its path from the bed, until the bed is empty" {
  var lattice = slab(), dice = Dice(1)
  wire = Stroke { from: vec2(10, 4), to: vec2(40, 4), radius: 1.5 }
  Tool.build.apply(edit lattice, wire, edit dice)
  expect atoms_under(lattice, wire) == dish.sites_where(site => wire.covers(site)).size > 90
  expect in_bed(lattice) == in_bed(slab()) - atoms_under(lattice, wire)

  bar = Stroke { from: vec2(0, 4), to: vec2(128, 4), radius: 5 }
  Tool.build.apply(edit lattice, bar, edit dice)
  expect in_bed(lattice) == 0 and atoms_under(lattice, bar) == in_bed(slab())
}

test "no stroke loses an atom or miscounts a bond" (strokes: List<(Tool, u8, u8, u8, u8)>) {
  var lattice = slab(), dice = Dice(1)
  for (tool, x, y, end_x, end_y) in strokes {
    (from, to) = (vec2(F32(x) - 20, F32(y) - 20), vec2(F32(end_x), F32(end_y)))
    tool.apply(edit lattice, Stroke { from, to, radius: tool.radius * 2 }, edit dice)
  }

  expect Set.of(lattice.homes).size == 4800 and lattice.bonds == recount_bonds(lattice)
}
