// An atom changes its site at once, but the eye needs to see it go. A Trip says where to draw it
// meanwhile, and has no effect on the rules.
import shading { Vec2, smoothstep }
import ./dish { Site }
import ./lattice { Lattice }
import ./plane

const glide_steps: F32 = 8

// `progress` runs from 0.0 to 1.0. An atom that a tool has moved flies over the others, and one
// that hops glides along the floor.
pub data Trip { from: Vec2, to: Site, progress: F32 = 1, steps: F32 = 1, is_flight: Bool = false }

pub fn at_rest(lattice: Lattice) -> List<Trip> {
  lattice.homes.map(home => Trip { from: plane.center(home), to: home })
}

pub fn Trip.position(self) -> Vec2 { @from.mix(plane.center(@to), smoothstep(0, 1, @progress)) }

pub fn Trip.is_flying(self) -> Bool { @is_flight and @progress < 1 }

// How high the atom is off the floor, from 0.0 to 1.0.
pub fn Trip.height(self) -> F32 {
  if @is_flight { 4 * @progress * (1 - @progress) } else { 0 }
}

// Sends each atom that has been moved flying to its new site. Some are slower than others, so that
// a lump falls as a shower.
pub fn launch(edit trips: List<Trip>, lattice: Lattice) {
  for atom, edit trip in trips {
    to = lattice.homes[atom]
    if to == trip.to { continue }
    steps = 22 + shading.random(atom) * 28
    trip = Trip { from: trip.position(), to, progress: 0, steps, is_flight: true }
  }
}

// Moves every trip on by a step, and follows the hops that were made in it. When hops come too fast
// to watch, gliding would only smear the edges, so the atoms are drawn just where they are.
pub fn advance(edit trips: List<Trip>, lattice: Lattice, glides: Bool) {
  for atom, to in lattice.homes {
    if to == trips[atom].to and trips[atom].progress == 1 { continue }
    edit trip = trips[atom]
    if to != trip.to and not trip.is_flying() {
      trip = Trip {
        from: trip.position(),
        to,
        progress: if glides { 0 } else { 1 },
        steps: glide_steps,
      }
    }

    trip.to = to
    trip.progress = min(trip.progress + 1 / trip.steps, 1)
  }
}
