// What a person can do to the crystal. No tool makes or destroys an atom: those that are cut away
// fall to the bed at the bottom of the dish, and those that are added come from it.
import shading { Vec2, abs }
import ./dice { Dice }
import ./dish { Site }
import ./lattice { Lattice }
import ./plane

// A tool acts once for each press, all along a drag, or at every step while it's held down.
pub type Timing = press | drag | hold

// `radius` is in atoms, at the usual size.
pub table Tool | title: Str | timing: Timing | radius: F32 | hint: Str {
  warm         | "Warm"     | :hold          | 10.0        | "Hold to warm the atoms under the pointer."
  scratch      | "Scratch"  | :drag          | 0.9         | "Drag to cut a thin groove. The chips fall to the bed."
  punch        | "Punch"    | :press         | 5.0         | "Click to punch out a hole."
  carve        | "Carve"    | :drag          | 2.8         | "Drag to carve the crystal into any shape."
  pepper       | "Pepper"   | :hold          | 9.0         | "Hold to knock out single atoms, and leave scattered gaps."
  build        | "Build"    | :drag          | 1.5         | "Drag to draw with atoms from the bed. If it runs out, carve some more."
}

pub data Stroke { from: Vec2, to: Vec2, radius: F32 }

fn Stroke.covers(self, site: Site) -> Bool {
  plane.distance_to_line(plane.center(site), @from, @to) <= @radius
}

// The share of the atoms under it that the pepper knocks out at each step.
const pepper_share: F32 = 0.008

pub fn Tool.apply(self, edit lattice: Lattice, stroke: Stroke, edit dice: Dice) {
  match self {
    :warm => {}
    :scratch | :punch | :carve => cut(edit lattice, stroke, 1, edit dice)
    :pepper => cut(edit lattice, stroke, pepper_share, edit dice)
    :build => build(edit lattice, stroke)
  }
}

fn cut(edit lattice: Lattice, stroke: Stroke, share: F32, edit dice: Dice) {
  chips = lattice.homes.filter(home => stroke.covers(home) and dice.fraction() < share)
  if chips.is_empty() { return }
  var landings = dish.sites_where(site => lattice.is_vacant(site) and not stroke.covers(site))
  landings.sort_by(site => height_in_heap(site, stroke))
  carry(edit lattice, chips, landings)
}

fn build(edit lattice: Lattice, stroke: Stroke) {
  gaps = dish.sites_where(site => lattice.is_vacant(site) and stroke.covers(site))
  spares = dish.sites_where(
    site => dish.row(site) >= dish.bed_row and lattice.has_atom(site) and not stroke.covers(site)
  )
  carry(edit lattice, spares, gaps)
}

// Chips fill the lowest places first, and favor those under the tool, so they pile up like sand.
fn height_in_heap(site: Site, stroke: Stroke) -> Int {
  at = plane.center(site)
  ((abs(at.x - stroke.to.x) * 0.12 - at.y) * 100).to_int_clamped(-100_000, 100_000)
}

// Moves the atom on each of `sources` to the matching one of `gaps`, until either list runs out.
fn carry(edit lattice: Lattice, sources: [Site], gaps: [Site]) {
  for k in 0..min(sources.size, gaps.size) {
    lattice.move(lattice.occupants[sources[k]] else panic("a source has no atom"), gaps[k])
  }
}
