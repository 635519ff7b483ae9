import shading { vec2 }
import ./dish
import ./helpers { Job, clumps, drag_along, fast_pace, y_of }
import ./plane

test "a flame mends bonds under it, and leaves the rest of the slab alone" {
  var world = World(1)
  before = world.lattice
  flame = Flame { at: vec2(47, 32), radius: 10, kelvin: 900 }
  for _ in 0..120 { world.step(heat.cold, flame, 100.0) }

  expect world.lattice.bonds > before.bonds + 15
  for site in 0..dish.site_count {
    if (plane.center(site) - flame.at).length() > 15 {
      expect world.lattice.occupants[site] == before.occupants[site]
    }
  }
}

fn baked(specimen: Specimen, kelvin: Kelvin, steps: Int) -> Lattice {
  var world = World(1)
  world.load(specimen)
  for _ in 0..steps { world.step(kelvin, none, fast_pace) }
  world.lattice
}

fn holes(lattice: Lattice) -> List<List<dish.Site>> {
  clumps(dish.sites_where(site => lattice.is_vacant(site) and dish.row(site) < dish.bed_row))
    .filter(clump => clump.size < 1000)
}

test "thin wires break into beads, while the thickest holds" {
  expect clumps(baked(:wires, heat.cold, 0).homes).size == 2  // The wires and the bed.

  pieces = clumps(baked(:wires, 850, 90).homes)
  expect pieces.count(piece => 8 <= piece.size <= 80 and dish.row(piece[0]) < 25) >= 8
  expect pieces.any(
    piece => piece.count(site => 64 <= dish.row(site) <= 74 and 40 < dish.column(site) < 216) > 350
  )
}

test "touching grains grow necks" {
  // These sites make four upright lines, which cross twelve of the necks between grains.
  lines = dish.sites_where(
    site => dish.column(site) is 73 | 74 | 109 | 110 | 145 | 146 | 181 | 182 and dish.row(site) < 70
  )
  (before, after) = (baked(:grains, heat.cold, 0), baked(:grains, 850, 120))
  expect 12 <= lines.count(site => before.has_atom(site)) <= 12 * 5
  expect lines.count(site => after.has_atom(site)) >= 12 * 9
}

test "scattered gaps collect into a few holes, which are nearly hexagons" {
  set_time_limit(2m)
  expect holes(baked(:sponge, heat.cold, 0)).size > 250

  var world = World(1)
  world.load(:sponge)
  for step in 0..300 { world.step(900 - 2 * step, none, fast_pace) }
  large = holes(world.lattice).filter(hole => hole.size >= 15)
  expect large.size < 30 and large.sum(hole => hole.size) > 400

  // A hexagon of n sites has the fewest possible bonds across its edge, which is 2√(12n - 3).
  edge = large.sum(hole => hole.sum(site => world.lattice.neighbors(site)))
  least = large.sum(hole => (2.0 * F64(12 * hole.size - 3).sqrt()).to_int_clamped(0, 1000))
  expect edge * 100 < least * 110
}

// A drag along a level line, in the short moves that a pointer makes. Each is `stride` atoms long.
fn drag(edit world: World, tool: Tool, from_x: Int, to_x: Int, y: F32, stride: Int = 1) {
  for stroke in drag_along(tool, y, F32(from_x), F32(to_x), (to_x - from_x) / stride) {
    world.apply(tool, stroke)
  }
}

fn sites_under(stroke: Stroke) -> List<dish.Site> {
  dish.sites_where(
    site => plane.distance_to_line(plane.center(site), stroke.from, stroke.to) <= stroke.radius
  )
}

test "a wire that's built in the open space under the slab is whole" {
  var world = World(1)
  drag(edit world, :build, 30, 70, 68)
  wire = sites_under(Stroke { from: vec2(30, 68), to: vec2(70, 68), radius: 1.5 })
  expect wire.count(site => world.lattice.has_atom(site)) == 168
}

test "Build takes a tall heap of chips from its top, and leaves none hanging" {
  var world = World(1)
  for y in [15, 20, 25] { drag(edit world, :carve, 20, 108, F32(y)) }

  // The slab ends at row 65.
  heap_top = dish.sites_where(site => 66 <= dish.row(site) < 76)
  expect heap_top.count(site => world.lattice.has_atom(site)) > 50

  drag(edit world, :build, 10, 120, 4)
  expect heap_top.count(site => world.lattice.has_atom(site)) == 0
}

// The bed as README.md words it, followed from the atoms' moves alone. `heap` has the sites where
// chips have landed, and `drawn` the atoms that Build has drawn with or over.
type PlainBed { heap: Set<dish.Site> = Set(), drawn: Set<Int> = Set() }

fn PlainBed.has(self, site: dish.Site) -> Bool { dish.row(site) >= 76 or @heap.has(site) }

fn PlainBed.spares(self, lattice: Lattice) -> List<dish.Site> {
  drawn_homes = Set.of(@drawn.map(atom => lattice.homes[atom]))
  lattice.homes.filter(home => @has(home) and not drawn_homes.has(home)).sorted()
}

fn moved_atoms(before: Lattice, after: Lattice) -> List<Int> {
  List.filled_by(4800, atom => atom).filter(atom => after.homes[atom] != before.homes[atom])
}

fn PlainBed.follow(edit self, job: Job, before: Lattice, after: Lattice) {
  path = sites_under(job.stroke())
  if job.tool is :build | :scratch | :punch | :carve {
    for site in path { @heap.swap_remove(site) }
  }

  moved = moved_atoms(before, after)
  for atom in moved { @heap.swap_remove(before.homes[atom]) }
  if job.tool == :build {
    deepest = moved.map(atom => dish.row(before.homes[atom])).max() else 0
    @heap.retain(site => dish.row(site) >= deepest)
    for site in path {
      if after.occupants[site] is some(atom) { @drawn.add(atom) }
    }
  } else {
    for atom in moved {
      @heap.add(after.homes[atom])
      @drawn.swap_remove(atom)
    }
  }
}

// This cuts enough from any specimen to heap chips above the lowest 13 rows.
const first_cuts: List<(Job, Bool)> = [
  (Job { tool: :carve, from: (0, 58), to: (128, 58), is_wide: true }, false),
  (Job { tool: :carve, from: (0, 46), to: (128, 46), is_wide: true }, false),
]

test "Build uses just the spare atoms, from the top down, whatever was cut, built or warmed before" (
  specimen: Specimen,
  starts_heaped: Bool,
  jobs: List<(Job, Bool)>,
) {
  set_time_limit(2m)
  var world = World(1), plain = PlainBed {}
  world.load(specimen)

  // The atoms that a specimen leaves on the floor are spare, and none of its own.
  on_floor = clumps(world.lattice.homes.sorted().reversed())[0]
  expect plain.spares(world.lattice) == on_floor.sorted()

  for (drawn, builds) in if starts_heaped { first_cuts + jobs } else { jobs } {
    job = if builds { Job { ..drawn, tool: :build } } else { drawn }
    if job.tool == :warm {
      for _ in 0..5 { world.step(2400, none, 10.0) }
    }

    before = world.lattice
    were_spare = Set.of(plain.spares(before))
    world.apply(job.tool, job.stroke())
    plain.follow(job, before, world.lattice)
    expect dish.sites_where(site => world.bed.has(site) != plain.has(site)) == []
    expect world.bed.spares(world.lattice) == plain.spares(world.lattice)
    if job.tool != :build { continue }

    (moved, path) = (moved_atoms(before, world.lattice), Set.of(sites_under(job.stroke())))
    expect moved.all(atom => were_spare.has(before.homes[atom]))
    left = world.lattice.homes.filter(home => were_spare.has(home) and not path.has(home))
    deepest = moved.map(atom => dish.row(before.homes[atom])).max() else 0
    expect left.all(home => dish.row(home) >= deepest)
    expect path.all(site => world.lattice.has_atom(site)) or left.is_empty()
  }
}

test "Build leaves a low wire alone after it's been warmed, but not after a new specimen" {
  var world = World(1)
  drag(edit world, :build, 30, 70, 67)
  flame = Flame { at: vec2(50, 67), radius: 3, kelvin: 900 }
  cold = world.lattice
  for _ in 0..60 { world.step(heat.cold, flame, fast_pace) }
  expect world.lattice != cold

  drag(edit world, :build, 0, 128, 4)
  wire = sites_under(Stroke { from: vec2(30, 67), to: vec2(70, 67), radius: 1.5 })
  expect world.lattice.homes.count(home => dish.row(home) > 65) == wire.size

  world.load(:slab)
  for y in [4, 8] { drag(edit world, :build, 0, 128, F32(y)) }
  expect world.lattice.homes.count(home => dish.row(home) > 65) == 0
}

test "chips don't pass through the ring's wall" {
  var world = World(1)
  world.load(:cutouts)
  [hole] = holes(world.lattice) else panic("Shapes has one hole")
  for row in [8, 14, 20, 26, 32] { drag(edit world, :carve, 2, 126, y_of(row), stride: 2) }
  expect hole.count(site => world.lattice.is_vacant(site)) == 90
}

test "a groove inside the bed doesn't fill in behind the tool" {
  var world = World(1)
  y = y_of(86)
  drag(edit world, :scratch, 70, 110, y, stride: 2)
  groove = sites_under(Stroke { from: vec2(70, y), to: vec2(110, y), radius: Tool.scratch.radius })
  expect groove.count(site => world.lattice.is_vacant(site)) == 121
}

test "Build draws just as many atoms as were spare" {
  var world = World(1)
  for (row, spare, drawn) in [(3, 577, 380), (7, 197, 197), (10, 0, 0)] {
    before = world.lattice
    expect world.bed.spares(before).size == spare
    drag(edit world, :build, 2, 126, y_of(row), stride: 2)
    expect moved_atoms(before, world.lattice).size == drawn
  }
}

test "a punch still clears its path when every empty site is sealed in" {
  var world = World(1)
  (top, floor) = (plane.row_height, 88 * plane.row_height)
  corners = [vec2(1, floor), vec2(1, top), vec2(127, top), vec2(127, floor)]
  for k in 0..3 {
    world.apply(:build, Stroke { from: corners[k], to: corners[k + 1], radius: 0.75 })
  }

  for site in dish.sites_where(site => world.lattice.is_vacant(site)) {
    for direction in 0..6 { expect dish.is_inside(dish.neighbor(site, direction)) }
  }

  punch = Stroke { from: vec2(64, 34), to: vec2(64, 34), radius: 5 }
  expect sites_under(punch).count(site => world.lattice.has_atom(site)) > 80
  world.apply(:punch, punch)
  expect sites_under(punch).count(site => world.lattice.has_atom(site)) == 0
  expect Set.of(world.lattice.homes).size == 4800
}

test "Build takes the whole of a warmed heap, and no atom that's off it" {
  set_time_limit(2m)
  var world = World(1), landings = Set<dish.Site>()
  for row in [14, 20, 26, 32] {
    before = world.lattice
    drag(edit world, :carve, 2, 126, y_of(row), stride: 2)
    for home in world.lattice.homes {
      if not before.has_atom(home) { landings.add(home) }
    }
  }

  for _ in 0..3 * steps_per_second { world.step(800, none, fast_pace) }
  while world.heat.coolest > heat.cold { world.step(heat.cold, none, fast_pace) }
  cooled = world.lattice
  bed_sites = dish.sites_where(site => landings.has(site) or dish.row(site) >= 76)
  expect dish.sites_where(site => world.bed.has(site)) == bed_sites
  expect dish.row(bed_sites[0]) < 72

  for row in 3..=31 by 4 { drag(edit world, :build, 2, 126, y_of(row), stride: 2) }

  expect dish.sites_where(site => world.bed.has(site) != (dish.row(site) >= 76)) == []
  expect bed_sites.count(site => world.lattice.has_atom(site)) == 0
  for atom, home in cooled.homes {
    expect bed_sites.has(home) or world.lattice.homes[atom] == home
  }
}
