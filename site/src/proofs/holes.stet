part of holes

// Air has reached the rim's neighbors and no sealed hole, and can only spread from the front.
spec fn is_spreading(lattice: Lattice, is_airless: [Bool], front: [Site]) -> Bool {
  is_airless.size == dish.site_count
    and (every site in front { lattice.is_vacant(site) and not is_airless[site] })
    and (every site: Site {
      if is_sealed(lattice, site) { is_airless[site] }
    })
    and (every site: Site {
      if is_airless[site] { lattice.is_vacant(site) and not dish.is_beside_rim(site) }
    })
    and every site: Site {
      if lattice.is_vacant(site) and not is_airless[site] and not front.has(site) {
        every direction in 0..6 { not is_airless[dish.neighbor(site, direction)] }
      }
    }
}

// A sealed hole would take in any empty site beside it.
proof fn air_spreads(lattice: Lattice, site: Site, direction: Direction) {
  require lattice.is_vacant(site) and not is_sealed(lattice, site)

  spec next = dish.neighbor(site, direction)
  claim not is_sealed(lattice, next)
}

proof fn what_is_left_is_walled_in(lattice: Lattice, is_airless: List<Bool>) {
  require is_spreading(lattice, is_airless, [])
  claim is_walled_in(lattice, is_airless)
  claim every site: Site { is_airless[site] == is_sealed(lattice, site) }
}
