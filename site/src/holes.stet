// Which empty sites are sealed off from the dish's rim, so that nothing could fall into them.
import ./dish { Direction, Site }
import ./lattice { Lattice }

part proofs/holes

// Whether some sites are empty, and walled in by atoms. So none of them is beside the rim, or
// beside an empty site that isn't one of them. `sites` has a flag for each site of the dish.
pub spec fn is_walled_in(lattice: Lattice, sites: [Bool]) -> Bool {
  sites.size == dish.site_count and every site: Site {
    if sites[site] {
      lattice.is_vacant(site) and every direction in 0..6 {
        sites[dish.neighbor(site, direction)] or lattice.has_atom(dish.neighbor(site, direction))
      }
    }
  }
}

// Whether a site is in a sealed hole.
pub spec fn is_sealed(lattice: Lattice, site: Site) -> Bool {
  any hole: List<Bool> { is_walled_in(lattice, hole) and hole[site] }
}

// Flags the sites that are in sealed holes. Air spreads in from the rim, and those are the empty
// sites that it never reaches.
pub fn sealed_sites(lattice: Lattice) -> List<Bool> {
  claim result.size == dish.site_count
  claim every site: Site { result[site] == is_sealed(lattice, site) }

  var front = dish.sites_where(site => lattice.is_vacant(site) and dish.is_beside_rim(site))
  var is_airless = List.filled_by(
    dish.site_count,
    site => lattice.is_vacant(site) and not dish.is_beside_rim(site),
  )
  prove every site: Site {
    if is_sealed(lattice, site) { is_airless[site] }
  }

  while front.pop() is some(site) {
    invariant is_spreading(lattice, is_airless, front)

    for direction in 0..6 {
      invariant is_spreading(lattice, is_airless, front + [site])
      invariant every done in 0..direction { not is_airless[dish.neighbor(site, done)] }

      next = dish.neighbor(site, direction)
      if is_airless[next] {
        proof air_spreads(lattice, site, direction)
        is_airless[next] = false
        front.push(next)
      }
    }
  }

  proof what_is_left_is_walled_in(lattice, is_airless)
  is_airless
}
