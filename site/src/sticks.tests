import ./heat
import ./world { World }

test "there's one stick for each bond" {
  var world = World(1)
  for _ in 0..60 { world.step(heat.cold, none, 1.0) }
  expect of(world.lattice, balls.of(world, true)).size == world.lattice.bonds
}
