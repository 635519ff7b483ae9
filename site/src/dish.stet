// The dish is a honeycomb of sites, numbered in reading order, with a rim one site thick. Its rows
// are alternately one site longer and shorter, so each neighbor is a fixed step away in that
// numbering, whichever row a site is in.

pub const rows = 90

// Every other row is shifted by half a site, so columns are half a site wide.
pub const columns = 257
pub const site_count = rows * columns / 2

// Spare atoms lie in a bed at the bottom, which always has this row and those below it.
pub const bed_row = 76

pub const east = 1
pub const southwest = (columns - 1) / 2
pub const southeast = (columns + 1) / 2

pub type Site = Int where 0 <= it < site_count

// Directions go clockwise from the east.
pub type Direction = Int where 0 <= it < 6

const steps: [i32; 6] = [east, southeast, southwest, -east, -southeast, -southwest]

pub fn row(site: Site) -> Int { 2 * site / columns }

pub fn column(site: Site) -> Int { 2 * site % columns }

// Whether an atom may sit here, which it may anywhere but on the rim.
pub fn is_inside(site: Site) -> Bool {
  claim if result { southeast <= site < site_count - southeast }

  1 <= row(site) < rows - 1 and 2 <= column(site) < columns - 2
}

// The sites inside the rim that pass a test, in reading order.
pub fn sites_where(passes: fn(Site) -> Bool) -> List<Site> {
  claim every site: Site { result.has(site) == (is_inside(site) and passes(site)) }
  claim result.all_distinct(site => site)
  claim every later in 0..result.size {
    every earlier in 0..later { result[earlier] < result[later] }
  }

  var sites = List<Site>()
  for site in 0..site_count {
    invariant every other: Site {
      sites.has(other) == (other < site and is_inside(other) and passes(other))
    }

    if is_inside(site) and passes(site) { sites.push(site) }
  }

  sites
}

pub fn neighbor(site: Site, direction: Direction) -> Site {
  require is_inside(site)

  site + steps[direction]
}

// Whether a site is one of the outermost that an atom may sit on.
pub fn is_beside_rim(site: Site) -> Bool {
  require is_inside(site)
  claim result == any direction in 0..6 { not is_inside(neighbor(site, direction)) }

  not (2 <= row(site) < rows - 2 and 4 <= column(site) < columns - 4)
}

// Whether two sites' centers are exactly one atom apart. A row is √3 times as high as a column is
// wide, and an atom is two columns across.
pub spec fn touch(a: Site, b: Site) -> Bool {
  (across, down) = (column(a) - column(b), row(a) - row(b))
  across * across + 3 * down * down == 4
}

// The six steps lead to just the sites that touch this one, and never wrap around an edge.
pub proof fn neighbors_are_the_sites_that_touch(site: Site, other: Site) {
  require is_inside(site)
  claim touch(site, other) == any direction in 0..6 { neighbor(site, direction) == other }
}
