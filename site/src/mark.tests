import ./dish { Site }

test "the mark is on just the bed's sites, and its line parts them from the rest" (
  heap: List<Site>,
) {
  var bed = Bed()
  for site in heap { bed.add_chip(0, site) }
  (tiles, edges) = of(bed)
  sites = dish.sites_where(site => dish.row(site) >= 76 or heap.has(site))
  expect tiles.map(tile => tile.at) == sites.map(plane.center)

  var sides = 0
  for site in sites {
    for direction in 0..6 {
      other = dish.neighbor(site, direction)
      if not dish.is_inside(other) or dish.row(other) >= 76 or heap.has(other) { continue }
      sides += 1
      expect edges.any(edge => edge.parts(site, other))
    }
  }

  expect edges.size == sides
}

// A side runs between two corners of both cells, so its ends are 1/√3 from each other and from both
// centers.
fn Edge.parts(self, site: Site, other: Site) -> Bool {
  (a, b) = (plane.center(site), plane.center(other))
  [@from - @to, @from - a, @from - b, @to - a, @to - b].all(
    way => (way.length() - 0.57735).abs() < 0.001
  )
}
