// What a person can do to the crystal. No tool makes or destroys an atom: those that are cut away
// fall to the bed at the bottom of the dish, and those that are added come from it.
import shading { Vec2, abs }
import ./bed { Bed }
import ./dice { Dice }
import ./dish { Site }
import ./holes { is_sealed }
import ./lattice { Atom, Lattice }
import ./plane

// A tool acts once for each press, all along a drag, or at every step while it's held down.
pub type Timing = press | drag | hold

// `radius` is in atoms, at the usual size.
pub table Tool | title: Str | timing: Timing | radius: F32 | hint: Str {
  warm         | "Warm"     | :hold          | 10.0        | "Hold to warm the atoms under the pointer."
  scratch      | "Scratch"  | :drag          | 0.9         | "Drag to cut a thin groove. The chips fall to the bed."
  punch        | "Punch"    | :press         | 5.0         | "Click to punch out a hole."
  carve        | "Carve"    | :drag          | 2.8         | "Drag to carve the crystal into any shape."
  pepper       | "Pepper"   | :hold          | 9.0         | "Hold to knock out single atoms, and leave scattered gaps."
  build        | "Build"    | :drag          | 1.5         | "Drag to draw with atoms from the bed."
}

pub data Stroke { from: Vec2, to: Vec2, radius: F32 }

fn Stroke.covers(self, site: Site) -> Bool {
  plane.distance_to_line(plane.center(site), @from, @to) <= @radius
}

// The share of the atoms under it that the pepper knocks out at each step.
const pepper_share: F32 = 0.008

// The cutting tools take atoms out from under a stroke, and Build brings them in from the bed.
pub spec fn Tool.may_move(
  self,
  stroke: Stroke,
  bed: Bed,
  atom: Atom,
  from: Site,
  to: Site,
) -> Bool {
  match self {
    :warm => false
    :scratch | :punch | :carve | :pepper => stroke.covers(from) and not stroke.covers(to)
    :build => bed.is_spare(atom, from) and not stroke.covers(from) and stroke.covers(to)
  }
}

// No atom is left under the stroke, unless the rest of the dish is full.
pub spec fn is_cleared(lattice: Lattice, stroke: Stroke) -> Bool {
  (every home in lattice.homes { not stroke.covers(home) })
    or every site: Site { stroke.covers(site) or not lattice.is_vacant(site) }
}

// No chip has landed in a hole that was sealed, unless no other site outside the stroke is empty.
pub spec fn is_kept_out_of_holes(before: Lattice, after: Lattice, stroke: Stroke) -> Bool {
  (every home in after.homes { not is_sealed(before, home) }) or every site: Site {
    stroke.covers(site) or is_sealed(before, site) or not after.is_vacant(site)
  }
}

// No gap is left under the stroke, unless the rest of the bed is empty.
pub spec fn is_filled(lattice: Lattice, bed: Bed, stroke: Stroke) -> Bool {
  (every site: Site { not (stroke.covers(site) and lattice.is_vacant(site)) })
    or every atom, home in lattice.homes { stroke.covers(home) or not bed.is_spare(atom, home) }
}

spec fn is_emptied(before: Lattice, after: Lattice, site: Site) -> Bool {
  before.has_atom(site) and not after.has_atom(site)
}

// No spare atom is left in a higher row than one that was taken.
pub spec fn is_taken_from_top(before: Lattice, after: Lattice, bed: Bed, stroke: Stroke) -> Bool {
  every atom, home in after.homes {
    if bed.is_spare(atom, home) and not stroke.covers(home) {
      every site: Site {
        if is_emptied(before, after, site) { dish.row(site) <= dish.row(home) }
      }
    }
  }
}

// Whether a stroke takes a site out of the heap.
spec fn Tool.removes(self, stroke: Stroke, before: Lattice, after: Lattice, site: Site) -> Bool {
  match self {
    :warm => false
    :scratch | :punch | :carve => stroke.covers(site)
    :pepper => is_emptied(before, after, site)
    :build => stroke.covers(site) or is_emptied(before, after, site) or any lower: Site {
      dish.row(lower) > dish.row(site) and is_emptied(before, after, lower)
    }
  }
}

// A stroke has changed the bed just as README.md says. The lowest 13 rows start at row 76.
pub spec fn Tool.has_updated(
  self,
  old_bed: Bed,
  bed: Bed,
  stroke: Stroke,
  before: Lattice,
  after: Lattice,
) -> Bool {
  (every site: Site {
    bed.has(site)
      == (dish.row(site) >= 76
        or (self is not :build and after.has_atom(site) and not before.has_atom(site))
        or (old_bed.has(site) and not @removes(stroke, before, after, site)))
  })
    and every atom, home in after.homes {
      bed.is_drawn[atom]
        == if self is :build {
          old_bed.is_drawn[atom] or stroke.covers(home)
        } else {
          old_bed.is_drawn[atom] and home == before.homes[atom]
        }
    }
}

pub fn Tool.apply(self, edit lattice: Lattice, edit bed: Bed, stroke: Stroke, edit dice: Dice) {
  claim every atom, home in old lattice.homes {
    lattice.homes[atom] == home or @may_move(stroke, old bed, atom, home, lattice.homes[atom])
  }

  claim if self is :scratch | :punch | :carve { is_cleared(lattice, stroke) }
  claim if self is not :build { is_kept_out_of_holes(old lattice, lattice, stroke) }
  claim if self is :build { is_filled(lattice, old bed, stroke) }
  claim if self is :build { is_taken_from_top(old lattice, lattice, old bed, stroke) }
  claim @has_updated(old bed, bed, stroke, old lattice, lattice)

  // Every chip can be built with, and nothing that Build has drawn is left for it to take. No other
  // spare atom is left stranded as the bed shrinks, unless a cut had nowhere to put it.
  claim every atom, home in lattice.homes {
    bed.is_spare(atom, home)
      == if self is :build {
        (old bed).is_spare(atom, home) and not stroke.covers(home)
      } else {
        home != (old lattice.homes)[atom]
          or ((old bed).is_spare(atom, home)
            and (dish.row(home) >= 76 or not @removes(stroke, old lattice, lattice, home)))
      }
  }

  match self {
    :warm => {}
    :scratch | :punch | :carve => {
      bed.shrink(site => stroke.covers(site))
      cut(edit lattice, edit bed, stroke, 1, edit dice)
    }
    :pepper => cut(edit lattice, edit bed, stroke, pepper_share, edit dice)
    :build => build(edit lattice, edit bed, stroke)
  }
}

fn cut(edit lattice: Lattice, edit bed: Bed, stroke: Stroke, share: F32, edit dice: Dice) {
  claim every atom, home in old lattice.homes {
    lattice.homes[atom] == home or (stroke.covers(home) and not stroke.covers(lattice.homes[atom]))
  }

  claim if share == 1 { is_cleared(lattice, stroke) }
  claim is_kept_out_of_holes(old lattice, lattice, stroke)

  // As with Pepper, only the sites that this empties leave the heap.
  claim Tool.pepper.has_updated(old bed, bed, stroke, old lattice, lattice)

  chips = lattice.homes.filter(home => stroke.covers(home) and dice.fraction() < share)
  if chips.is_empty() { return }
  landings = landings_for(lattice, stroke)
  prove every chip in chips { stroke.covers(chip) }
  prove if share == 1 {
    every home in lattice.homes { chips.has(home) == stroke.covers(home) }
  }

  carry(edit lattice, chips, landings)
  bed.shrink(site => not lattice.has_atom(site) and chips.has(site))

  // The landings were all empty, so the atoms on them now are just the chips.
  prove every atom, home in lattice.homes {
    landings.has(home) == (home != (old lattice.homes)[atom])
  }

  spec shrunk = bed
  for k, site in landings {
    invariant every other: Site {
      bed.has(other)
        == (shrunk.has(other) or (landings[..k].has(other) and lattice.has_atom(other)))
    }

    invariant every atom, home in lattice.homes {
      bed.is_drawn[atom] == (shrunk.is_drawn[atom] and not landings[..k].has(home))
    }

    if lattice.occupants[site] is some(chip) { bed.add_chip(chip, site) }
  }
}

fn build(edit lattice: Lattice, edit bed: Bed, stroke: Stroke) {
  claim every atom, home in old lattice.homes {
    lattice.homes[atom] == home
      or Tool.build.may_move(stroke, old bed, atom, home, lattice.homes[atom])
  }

  claim is_filled(lattice, old bed, stroke)
  claim is_taken_from_top(old lattice, lattice, old bed, stroke)
  claim Tool.build.has_updated(old bed, bed, stroke, old lattice, lattice)
  claim every atom, home in lattice.homes {
    bed.is_spare(atom, home) == ((old bed).is_spare(atom, home) and not stroke.covers(home))
  }

  gaps = dish.sites_where(site => lattice.is_vacant(site) and stroke.covers(site))
  spares = bed.spares(lattice).filter(site => not stroke.covers(site))
  carry(edit lattice, spares, gaps)

  taken = spares[..min(spares.size, gaps.size)]
  deepest = taken.last().map(dish.row) else 0
  bed.shrink(site => stroke.covers(site) or dish.row(site) < deepest or taken.has(site))

  // The spares are in order, so the rows that were given up have none left outside the stroke.
  prove every site: Site { taken.has(site) == is_emptied(old lattice, lattice, site) }
  prove every site in taken { dish.row(site) <= deepest }
  prove every site in spares { taken.has(site) or dish.row(site) >= deepest }
  for atom, home in lattice.homes {
    if stroke.covers(home) { bed.set_drawn(atom) }
  }
}

// The sites that a stroke's chips may take, in order. Those in sealed holes are the last resort.
fn landings_for(lattice: Lattice, stroke: Stroke) -> List<Site> {
  claim result.all_distinct(site => site)
  claim every site: Site {
    result.has(site) == (lattice.is_vacant(site) and not stroke.covers(site))
  }

  claim every later in 0..result.size {
    every earlier in 0..later {
      if is_sealed(lattice, result[earlier]) { is_sealed(lattice, result[later]) }
    }
  }

  is_in_hole = holes.sealed_sites(lattice)
  var room = dish.sites_where(site => lattice.is_vacant(site) and not stroke.covers(site))
  room.sort_by(site => height_in_heap(site, stroke))
  room.filter(site => not is_in_hole[site]) + room.filter(site => is_in_hole[site])
}

// Chips fill the lowest places first, and favor those under the tool, so they pile up like sand.
fn height_in_heap(site: Site, stroke: Stroke) -> Int {
  at = plane.center(site)
  ((abs(at.x - stroke.to.x) * 0.12 - at.y) * 100).to_int_clamped(-100_000, 100_000)
}

// The first `count` atoms have been carried, and every other is where it was.
spec fn is_carried(
  before: Lattice,
  after: Lattice,
  sources: [Site],
  gaps: [Site],
  count: Int,
) -> Bool {
  require 0 <= count <= min(sources.size, gaps.size)

  (every k in 0..count { after.occupants[gaps[k]] == before.occupants[sources[k]] })
    and every atom, home in before.homes { after.homes[atom] == home or sources[..count].has(home) }
}

// Moves the atom on each of `sources` to the matching one of `gaps`, until either list runs out.
fn carry(edit lattice: Lattice, sources: [Site], gaps: [Site]) {
  proved require sources.all_distinct(site => site), gaps.all_distinct(site => site)
  proved require every site in sources { lattice.has_atom(site) }
  proved require every site in gaps { lattice.is_vacant(site) }
  claim every atom, home in old lattice.homes {
    lattice.homes[atom] == home or (sources.has(home) and gaps.has(lattice.homes[atom]))
  }

  claim (every site in sources { not lattice.has_atom(site) })
    or every site in gaps { lattice.has_atom(site) }

  claim every k, site in sources { lattice.has_atom(site) == (k >= gaps.size) }
  claim every k, site in gaps { lattice.has_atom(site) == (k < sources.size) }

  for k in 0..min(sources.size, gaps.size) {
    invariant is_carried(old lattice, lattice, sources, gaps, k)

    lattice.move(lattice.occupants[sources[k]] else panic("a source has no atom"), gaps[k])
  }
}
