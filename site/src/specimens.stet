// The shapes that the atoms can be laid out in. Every specimen uses the same atoms, and those that
// it doesn't need lie in a bed at the bottom of the dish.
import shading { Vec2, abs, vec2 }
import ./dish { Site }
import ./lattice { Lattice, atom_count }
import ./plane { distance_to_line }

pub table Specimen | title: Str  | hint: Str {
  slab             | "Scratches" | "Hold the flame on a scratch. It pinches off into holes, and they round themselves."
}

// Moves as few atoms as it can to make the specimen.
pub fn Specimen.arrange(self, edit lattice: Lattice) {
  wanted = @sites()
  gaps = wanted.filter(site => lattice.is_vacant(site))
  is_wanted = Set.of(wanted)
  var next = 0
  for atom in 0..atom_count {
    if is_wanted.has(lattice.homes[atom]) { continue }
    lattice.move(atom, gaps[next])
    next += 1
  }
}

// The specimen's own sites, and then enough of the bed to give every atom a place.
fn Specimen.sites(self) -> List<Site> {
  var shape = List<Site>(), bed = List<Site>()
  for site in reverse 0..dish.site_count {
    if not dish.is_inside(site) { continue }
    if @covers(plane.center(site) - center) { shape.push(site) } else { bed.push(site) }
  }

  shape.extend(bed[..atom_count - shape.size])
  shape
}

// Specimens are a little above the middle of the dish, to leave room for the bed.
const center = vec2(plane.middle.x, 39 * plane.row_height)

// `point` is measured from the specimen's center.
fn Specimen.covers(self, point: Vec2) -> Bool {
  match self {
    :slab => in_plate(point, 50, 23) and not in_flaw(point)
  }
}

// A long hexagon, whose sides all follow rows of atoms.
fn in_plate(point: Vec2, half_width: F32, half_height: F32) -> Bool {
  abs(point.y) < half_height and abs(point.x) + abs(point.y) * 0.57735 < half_width
}

fn in_flaw(point: Vec2) -> Bool {
  distance_to_line(point, vec2(-38, 9), vec2(6, -13)) < 1.0
    or distance_to_line(point, vec2(-24, -15), vec2(-6, 16)) < 0.7
    or distance_to_line(point, vec2(22, -26), vec2(15, -6)) < 1.3
    or distance_to_line(point, vec2(4, 17), vec2(22, 10)) < 0.8
    or (abs(point.x - 32) < 5 and abs(point.y) < 5)
}
