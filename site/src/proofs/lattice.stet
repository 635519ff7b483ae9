part of lattice

// Putting an atom on an empty site adds one bond for each of its neighbors, and no others.
proof fn filling_adds_neighbors(empty: [Atom?], filled: [Atom?], site: Site) {
  require empty.size == site_count and filled.size == site_count
  require southeast <= site < site_count - southeast
  require empty[site] is none and filled[site] is not none
  require every other in 0..site_count { other == site or filled[other] == empty[other] }
  claim bonds_in(filled) == bonds_in(empty) + neighbors_in(empty, site)

  filling_adds_pairs(empty, filled, site, east)
  filling_adds_pairs(empty, filled, site, southwest)
  filling_adds_pairs(empty, filled, site, southeast)
}

// Along one direction, only two pairs change: the one that starts at the site, and the one that
// ends there. So go by way of a count in which just the first has changed.
proof fn filling_adds_pairs(empty: [Atom?], filled: [Atom?], site: Int, step: Int) {
  require filled.size == empty.size and 0 < step <= site < empty.size
  require empty[site] is none and filled[site] is not none
  require every other in 0..empty.size { other == site or filled[other] == empty[other] }
  claim pairs(filled, step)
    == pairs(empty, step) + Int(holds(empty, site - step)) + Int(holds(empty, site + step))

  sites = range_list(0, empty.size)
  count_differs_at(
    sites,
    site,
    at => holds(empty, at) and holds(empty, at + step),
    at => holds(filled, at) and holds(empty, at + step),
  )
  count_differs_at(
    sites,
    site - step,
    at => holds(filled, at) and holds(empty, at + step),
    at => holds(filled, at) and holds(filled, at + step),
  )
}
