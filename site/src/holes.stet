// Which empty sites are sealed off from the dish's rim, so that nothing could fall into them.
import ./dish { Site }
import ./lattice { Lattice }

// Whether some sites are empty, and walled in by atoms. So none of them is beside the rim, or
// beside an empty site that isn't one of them. `sites` has a flag for each site of the dish.
pub spec fn is_walled_in(lattice: Lattice, sites: [Bool]) -> Bool {
  sites.size == dish.site_count
    and every site: Site {
      if sites[site] {
        lattice.is_vacant(site)
          and every direction in 0..6 {
            sites[dish.neighbor(site, direction)]
              or lattice.has_atom(dish.neighbor(site, direction))
          }
      }
    }
}

// Whether a site is in a sealed hole.
pub spec fn is_sealed(lattice: Lattice, site: Site) -> Bool {
  any hole: List<Bool> { is_walled_in(lattice, hole) and hole[site] }
}
