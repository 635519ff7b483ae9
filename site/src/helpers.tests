// The helpers that the tests of the rules share. The page's tests have theirs in page_tests/.
import shading { Vec2, vec2 }
import ./dish
import ./figures { Figures }
import ./lattice { Lattice }
import ./plane
import ./specimens { Specimen }
import ./tools { Stroke, Tool }

// These are the ticks in a step at each of the page's paces.
pub const hops_pace = 0.15
pub const slow_pace = 12.0
pub const fast_pace = 250.0

pub fn fresh_slab() -> Lattice {
  var lattice = Lattice()
  Specimen.slab.arrange(edit lattice)
  lattice
}

pub fn y_of(row: Int) -> F32 { F32(row) * plane.row_height }

// The strokes of a drag along a level line: one where it's pressed, and then some equal moves.
pub fn drag_along(tool: Tool, y: F32, from_x: F32, to_x: F32, moves: Int) -> List<Stroke> {
  points = List.filled_by(moves + 1, k => vec2(from_x + (to_x - from_x) * F32(k) / F32(moves), y))
  List.filled_by(moves + 1, k => Stroke {
    from: points[max(k - 1, 0)],
    to: points[k],
    radius: tool.radius,
  })
}

// A place in the dish, for a test to draw at random. Its height is in atoms above the floor.
pub type Across = Int where 0 <= it <= 128
pub type Height = Int where 0 <= it <= 77

fn point_of(place: (Across, Height)) -> Vec2 { vec2(F32(place.0), F32(77 - place.1)) }

// A stroke of a tool, at its usual size or twice that.
pub data Job { tool: Tool, from: (Across, Height), to: (Across, Height), is_wide: Bool }

pub fn Job.stroke(self) -> Stroke {
  radius = @tool.radius * (if @is_wide { 2 } else { 1 })
  Stroke { from: point_of(@from), to: point_of(@to), radius }
}

// Counts bonds from the atoms' coordinates alone, with none of the lattice's own steps.
pub fn recount_bonds(lattice: Lattice) -> Int {
  places = Set.of(lattice.homes.map(home => (dish.column(home), dish.row(home))))
  var bonds = 0
  for (column, row) in places {
    bonds += [(column + 2, row), (column - 1, row + 1), (column + 1, row + 1)].count(
      place => places.has(place)
    )
  }

  bonds
}

// Splits some sites into the groups that hang together.
pub fn clumps(sites: [dish.Site]) -> List<List<dish.Site>> {
  var unseen = Set.of(sites), found = List<List<dish.Site>>()
  for first in sites {
    if not unseen.has(first) { continue }
    _ = unseen.swap_remove(first)
    var clump: List<dish.Site> = [first], next = 0
    while next < clump.size {
      for direction in 0..6 {
        site = dish.neighbor(clump[next], direction)
        if unseen.has(site) {
          _ = unseen.swap_remove(site)
          clump.push(site)
        }
      }

      next += 1
    }

    found.push(clump)
  }

  found
}

// The figures as README.md words them, with none of the program's own searches.
pub fn recount(lattice: Lattice) -> Figures {
  gaps = clumps(dish.sites_where(site => lattice.is_vacant(site)))
  Figures {
    bonds: recount_bonds(lattice),
    holes: gaps.count(gap => not gap.any(touches_rim)),
    pieces: clumps(lattice.homes).size,
  }
}

pub fn touches_rim(site: dish.Site) -> Bool {
  [0, 1, 2, 3, 4, 5].any(direction => not dish.is_inside(dish.neighbor(site, direction)))
}
