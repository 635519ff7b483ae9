// Carries the flame from flaw to flaw while nobody else is holding it.
import shading { Vec2 }
import ./dice { Dice }
import ./dish { Site }
import ./lattice { Lattice }
import ./plane

// It moves by this many atoms in a step at most, and spends this many steps on each flaw.
const top_speed: F32 = 0.25
const steps_per_visit = 130

pub type Rover { pub readonly at: Vec2, goal: Vec2, steps_left: Int = steps_per_visit, dice: Dice }

pub fn Rover.new(at: Vec2, seed: u32) -> Rover { Rover { at, goal: at, dice: Dice(seed) } }

pub fn Rover.step(edit self, lattice: Lattice) {
  way = @goal - @at
  @at += way.normalize_or_zero() * min(way.length() * 0.06, top_speed)
  if way.length() < 3 { @steps_left -= 1 }
  if @steps_left > 0 { return }

  @goal = @next_goal(lattice)
  @steps_left = steps_per_visit
}

// Takes the nearest of a few random places on an edge, so it works its way across the crystal
// without getting stuck. Most of them are flaws, but one may be on a flat face, such as a wire's.
fn Rover.next_goal(edit self, lattice: Lattice) -> Vec2 {
  edges = lattice.homes.filter(home => lattice.neighbors(home) < 6 and @may_visit(home))
  flaws = edges.filter(home => lattice.neighbors(home) != 4)
  if flaws.is_empty() { return @at }

  var goal = @any_of(edges)
  for _ in 0..3 {
    flaw = @any_of(flaws)
    if (flaw - @at).length() < (goal - @at).length() { goal = flaw }
  }

  goal
}

// It leaves the bed's lowest rows alone, and doesn't pick the place where it already is.
fn Rover.may_visit(self, site: Site) -> Bool {
  dish.row(site) < dish.bed_row and (plane.center(site) - @at).length() > 8
}

fn Rover.any_of(edit self, sites: [Site]) -> Vec2 {
  plane.center(sites[@dice.below(u16(sites.size))])
}
