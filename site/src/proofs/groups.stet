part of groups

// Every member before `start` has been crossed off, and no member of a group that begins later.
// Only from the front can the crossing off go any further.
spec fn is_crossed_off(members: [Bool], unseen: [Bool], start: Int, front: [Site]) -> Bool {
  members.size == dish.site_count
    and unseen.size == dish.site_count
    and (every site in front { members[site] and not unseen[site] })
    and (every site: Site {
      if unseen[site] { members[site] and site >= start }
    })
    and (every site: Site {
      if is_in_group_from(members, site, start) { unseen[site] }
    })
    and every site: Site {
      if members[site] {
        dish.is_inside(site)
          and if not unseen[site] and not front.has(site) {
            every direction in 0..6 { not unseen[dish.neighbor(site, direction)] }
          }
      }
    }
}

proof fn neighbors_share_a_group(members: [Bool], site: Site, direction: Direction, start: Int) {
  require members.size == dish.site_count and members[site] and dish.is_inside(site)
  require not is_in_group_from(members, site, start)

  spec next = dish.neighbor(site, direction)
  claim not is_in_group_from(members, next, start)
}

// With no front, what's unseen is whole groups, and none of them has an earlier site.
proof fn unseen_groups_start_here(members: [Bool], unseen: List<Bool>, first: Site) {
  require is_crossed_off(members, unseen, first, [])
  claim unseen[first] == is_in_group_from(members, first, first)
  claim every site: Site {
    if is_in_group_from(members, site, first + 1) { site != first and unseen[site] }
  }
}
