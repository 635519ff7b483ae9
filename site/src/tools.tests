import shading { vec2 }
import ./helpers { clumps, fresh_slab, recount_bonds, touches_rim }
import ./specimens { Specimen }

fn in_bed(lattice: Lattice) -> Int { lattice.homes.count(home => dish.row(home) >= dish.bed_row) }

fn atoms_under(lattice: Lattice, stroke: Stroke) -> Int {
  lattice.homes.count(home => stroke.covers(home))
}

test "a cut clears its whole path into the bed, and touches nothing else" {
  tool = each(Tool.scratch, Tool.punch, Tool.carve)
  var lattice = fresh_slab(), bed = Bed(), dice = Dice(1)
  stroke = Stroke { from: vec2(30, 45), to: vec2(60, 20), radius: tool.radius }
  tool.apply(edit lattice, edit bed, stroke, edit dice)

  before = fresh_slab()
  expect atoms_under(lattice, stroke) == 0
  expect in_bed(lattice) - in_bed(before) == atoms_under(before, stroke) > 50
  for atom, home in before.homes { expect stroke.covers(home) or lattice.homes[atom] == home }
}

test "half a second of pepper knocks out about a fifth of the atoms under it" {
  var lattice = fresh_slab(), bed = Bed(), dice = Dice(1)
  stroke = Stroke { from: vec2(72, 36), to: vec2(72, 36), radius: 9 }
  for _ in 0..30 { Tool.pepper.apply(edit lattice, edit bed, stroke, edit dice) }
  expect 70 < 100 * atoms_under(lattice, stroke) / atoms_under(fresh_slab(), stroke) < 87
}

test "building fills its path from the bed, until the bed is empty" {
  var lattice = fresh_slab(), bed = Bed(), dice = Dice(1)
  wire = Stroke { from: vec2(10, 4), to: vec2(40, 4), radius: 1.5 }
  Tool.build.apply(edit lattice, edit bed, wire, edit dice)
  expect atoms_under(lattice, wire) == dish.sites_where(site => wire.covers(site)).size > 90
  expect in_bed(lattice) == in_bed(fresh_slab()) - atoms_under(lattice, wire)

  bar = Stroke { from: vec2(0, 4), to: vec2(128, 4), radius: 5 }
  Tool.build.apply(edit lattice, edit bed, bar, edit dice)
  expect in_bed(lattice) == 0 and atoms_under(lattice, bar) == in_bed(fresh_slab())
}

test "no stroke loses an atom or miscounts a bond" (strokes: List<(Tool, u8, u8, u8, u8)>) {
  var lattice = fresh_slab(), bed = Bed(), dice = Dice(1)
  for (tool, x, y, end_x, end_y) in strokes {
    (from, to) = (vec2(F32(x) - 20, F32(y) - 20), vec2(F32(end_x), F32(end_y)))
    tool.apply(edit lattice, edit bed, Stroke { from, to, radius: tool.radius * 2 }, edit dice)
  }

  expect Set.of(lattice.homes).size == 4800 and lattice.bonds == recount_bonds(lattice)
}

// A stroke's ends are in quarters of an atom, and may be well outside the dish.
type Quarters = Int where -80 <= it <= 600
type Width = small | usual | large
data Drag { from: (Quarters, Quarters), to: (Quarters, Quarters)?, width: Width }

fn Drag.stroke(self, tool: Tool) -> Stroke {
  (x, y) = @from
  (end_x, end_y) = @to else @from
  Stroke {
    from: vec2(F32(x), F32(y)) / 4,
    to: vec2(F32(end_x), F32(end_y)) / 4,
    radius: tool.radius * F32([0.5, 1.0, 2.0][Int(@width)]),
  }
}

// How far a site is past a stroke's edge. The claims trust `covers`, so this shares nothing with
// it.
fn past_edge(site: Site, stroke: Stroke) -> F64 {
  (x, y) = (F64(2 * site % 257) / 2.0, F64(2 * site / 257) * 0.75.sqrt())
  (from_x, from_y) = (x - F64(stroke.from.x), y - F64(stroke.from.y))
  (to_x, to_y) = (x - F64(stroke.to.x), y - F64(stroke.to.y))
  (along_x, along_y) = (from_x - to_x, from_y - to_y)
  is_beside = from_x * along_x + from_y * along_y > 0.0 and to_x * along_x + to_y * along_y < 0.0
  distance = if is_beside {
    (from_x * along_y - from_y * along_x).abs() / along_x.hypot(along_y)
  } else {
    min(from_x.hypot(from_y), to_x.hypot(to_y))
  }

  distance - F64(stroke.radius)
}

test "a stroke covers just the sites within its radius of its path" (tool: Tool, drag: Drag) {
  stroke = drag.stroke(tool)
  for site in 0..dish.site_count {
    past = past_edge(site, stroke)
    expect past.abs() < 0.001 or stroke.covers(site) == (past < 0.0)
  }
}

test "chips fall as far as they can, and none hangs over a gap" (strokes: List<(Tool, Drag)>) {
  var lattice = fresh_slab(), bed = Bed(), dice = Dice(1)
  for (tool, drag) in strokes {
    (stroke, before) = (drag.stroke(tool), lattice.homes)
    tool.apply(edit lattice, edit bed, stroke, edit dice)
    if tool == :build { continue }

    for atom, home in lattice.homes {
      if home == before[atom] { continue }
      for below in [home + dish.southwest, home + dish.southeast] {
        expect not lattice.is_vacant(below) or stroke.covers(below)
      }
    }
  }
}

// Goes by README.md's words for a sealed hole, with none of the code that looks for one.
fn sites_in_sealed_holes(lattice: Lattice) -> Set<Site> {
  groups = clumps(dish.sites_where(site => lattice.is_vacant(site)))
  Set.of(groups.filter(group => not group.any(touches_rim)).flat_map(group => group))
}

// Most strokes are low in the dish, so that they make holes where chips would fall.
test "chips take the lowest sites that weren't sealed, whatever was cut or built before" (
  specimen: Specimen,
  strokes: List<(Tool, Drag)>,
) {
  set_time_limit(2m)
  var lattice = Lattice(), bed = Bed(), dice = Dice(1)
  specimen.arrange(edit lattice)
  for (tool, drag) in strokes {
    upright = drag.stroke(tool)
    (from, to) =
      (vec2(upright.from.x, 74 - upright.from.y / 3), vec2(upright.to.x, 74 - upright.to.y / 3))
    (stroke, before) = (Stroke { ..upright, from, to }, lattice)
    tool.apply(edit lattice, edit bed, stroke, edit dice)
    if tool == :build { continue }

    sealed = sites_in_sealed_holes(before)
    room = dish
      .sites_where(site => before.is_vacant(site) and not stroke.covers(site))
      .sorted_by(site => (sealed.has(site), height_in_heap(site, stroke)))
    landings = dish.sites_where(site => before.is_vacant(site) and lattice.has_atom(site))
    expect landings == room[..landings.size].sorted()
  }
}
