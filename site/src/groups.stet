// Counts the groups that some sites fall into, when those that touch belong together. A list of
// sites here has a flag for each site of the dish.
import ./dish { Direction, Site }

part proofs/groups

// Whether `portion` is some of the `members`, and touches none of the rest. So it's made of whole
// groups.
spec fn stands_apart(members: [Bool], portion: [Bool]) -> Bool {
  members.size == dish.site_count and portion.size == dish.site_count and every site: Site {
    if portion[site] {
      members[site] and dish.is_inside(site) and every direction in 0..6 {
        portion[dish.neighbor(site, direction)] == members[dish.neighbor(site, direction)]
      }
    }
  }
}

// Whether a site is in a group that has no site before `start`, in reading order.
spec fn is_in_group_from(members: [Bool], site: Site, start: Int) -> Bool {
  any portion: List<Bool> {
    stands_apart(members, portion) and portion[site] and every other: Site {
      if portion[other] { other >= start }
    }
  }
}

// Each group has just one first site, so there are as many groups as there are of those.
pub spec fn groups_in(members: [Bool]) -> Int {
  range_list(0, dish.site_count).count(site => is_in_group_from(members, site, site))
}

// Each member that's still unseen starts a new group, which is then crossed off.
pub fn count(members: List<Bool>) -> Int {
  require members.size == dish.site_count
  proved require every site: Site {
    if members[site] { dish.is_inside(site) }
  }

  claim result == groups_in(members)

  var unseen = members, groups = 0
  for first in 0..dish.site_count {
    invariant is_crossed_off(members, unseen, first, [])
    invariant groups == range_list(0, first).count(site => is_in_group_from(members, site, site))

    proof unseen_groups_start_here(members, unseen, first)
    if not unseen[first] { continue }
    groups += 1
    unseen[first] = false
    var front: List<Site> = [first]
    while front.pop() is some(site) {
      invariant is_crossed_off(members, unseen, first + 1, front)

      for direction in 0..6 {
        invariant is_crossed_off(members, unseen, first + 1, front + [site])
        invariant every done in 0..direction { not unseen[dish.neighbor(site, done)] }

        next = dish.neighbor(site, direction)
        if unseen[next] {
          proof neighbors_share_a_group(members, site, direction, first + 1)
          unseen[next] = false
          front.push(next)
        }
      }
    }
  }

  groups
}
