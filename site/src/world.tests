import shading { vec2 }
import ./dish
import ./plane

test "a flame mends bonds under it, and leaves the rest of the slab alone" {
  var world = World(1)
  before = world.lattice
  flame = Flame { at: vec2(47, 32), radius: 10, kelvin: 900 }
  for _ in 0..120 { world.step(heat.cold, flame, 100.0) }

  expect world.lattice.bonds > before.bonds + 15
  for site in 0..dish.site_count {
    if (plane.center(site) - flame.at).length() > 15 {
      expect world.lattice.occupants[site] == before.occupants[site]
    }
  }
}
