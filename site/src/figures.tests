import ./helpers { recount }
import ./specimens { Specimen }
import ./world { World }

test "each fresh specimen has its own Bonds, Holes and Pieces" {
  (specimen, bonds, holes, pieces) = each(
    (Specimen.slab, 13_569, 3, 2),
    (Specimen.sponge, 12_007, 430, 2),
    (Specimen.wires, 12_557, 6, 2),
    (Specimen.grains, 13_321, 32, 2),
    (Specimen.cutouts, 13_348, 1, 9),
    (Specimen.mist, 7_663, 17, 642),
  )
  var lattice = Lattice()
  specimen.arrange(edit lattice)
  expect of(lattice) == Figures { bonds, holes, pieces }
}

// Boiling leaves lone atoms, and gaps both at the rim and just short of it.
test "the figures agree with a plain count as a specimen boils" {
  var world = World(1)
  world.load(each(Specimen.all))
  for _ in 0..5 {
    for _ in 0..4 { world.step(2400, none, 20.0) }
    expect of(world.lattice) == recount(world.lattice)
  }
}
