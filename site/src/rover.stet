// Carries the flame from flaw to flaw while nobody else is holding it.
import shading { Vec2 }
import ./dice { Dice }
import ./dish
import ./lattice { Lattice }
import ./plane

// It moves by this many atoms in a step at most, and spends this many steps on each flaw.
const top_speed: F32 = 0.25
const steps_per_visit = 130

pub type Rover { pub readonly at: Vec2, goal: Vec2, steps_left: Int = steps_per_visit, dice: Dice }

pub fn Rover.new(at: Vec2, seed: u32) -> Rover { Rover { at, goal: at, dice: Dice(seed) } }

pub fn Rover.step(edit self, lattice: Lattice) {
  way = @goal - @at
  @at += way.normalize_or_zero() * min(way.length() * 0.06, top_speed)
  if way.length() < 3 { @steps_left -= 1 }
  if @steps_left > 0 { return }

  @goal = @next_goal(lattice)
  @steps_left = steps_per_visit
}

// Takes the nearest of a few random flaws, so it works its way across the crystal without getting
// stuck. A flaw is any atom that's neither in the bulk nor on a flat face.
fn Rover.next_goal(edit self, lattice: Lattice) -> Vec2 {
  flaws = lattice.homes
    .filter(home => dish.row(home) < dish.bed_row and lattice.neighbors(home) is not 4 | 6)
    .map(plane.center)
    .filter(flaw => (flaw - @at).length() > 8)
  if flaws.is_empty() { return @at }
  choices = List.filled_by(4, _ => flaws[@dice.below(u16(flaws.size))])
  choices.min_by(flaw => (flaw - @at).length_squared().to_int_clamped(0, 100_000))
    else panic("there are four")
}
