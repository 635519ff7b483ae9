import ./specimens { Specimen }

test "in a minute, the rover glides to many parts of a specimen" {
  var lattice = Lattice(), rover = Rover(plane.middle, 1), visited = Set<(Int, Int)>()
  each(Specimen.sponge, Specimen.wires).arrange(edit lattice)
  for _ in 0..3600 {
    before = rover.at
    rover.step(lattice)
    expect (rover.at - before).length() < 0.26
    visited.add(((rover.at.x / 16).to_int_clamped(), (rover.at.y / 16).to_int_clamped()))
  }

  expect visited.size >= 10
}
