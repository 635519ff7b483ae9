// The shapes that the atoms can be laid out in. Every specimen uses the same atoms, and those that
// it doesn't need lie in a bed at the bottom of the dish.
import shading { Vec2, vec2 }
import ./dish { Site }
import ./lattice { Lattice, atom_count }
import ./plane
import ./shapes

pub table Specimen | title: Str  | hint: Str {
  slab             | "Scratches" | "Warm a scratch. It pinches off into holes, and they round themselves."
  sponge           | "Gaps"      | "Scattered gaps wander until they meet, and collect into six-sided holes."
  wires            | "Wires"     | "Thin wires break into beads. Thick ones hold out for much longer."
  grains           | "Grains"    | "Grains that touch grow necks, and close off the pores between them."
  cutouts          | "Shapes"    | "Round a shape off with strong heat, then cool it slowly to grow flat faces."
  mist             | "Mist"      | "Loose atoms gather into islands, and the large ones eat the small."
}

pub fn Specimen.next(self) -> Specimen { Specimen.all[(Int(self) + 1) % Specimen.all.size] }

// Moves as few atoms as it can to make the specimen.
pub fn Specimen.arrange(self, edit lattice: Lattice) {
  wanted = @sites()
  gaps = wanted.filter(site => lattice.is_vacant(site))
  is_wanted = Set.of(wanted)
  var next = 0
  for atom in 0..atom_count {
    if is_wanted.has(lattice.homes[atom]) { continue }
    lattice.move(atom, gaps[next])
    next += 1
  }
}

// The specimen's own sites, and then enough of the bed to give every atom a place.
fn Specimen.sites(self) -> List<Site> {
  var shape = List<Site>(), bed = List<Site>()
  for site in reverse 0..dish.site_count {
    if not dish.is_inside(site) { continue }
    if @covers(plane.center(site) - center) { shape.push(site) } else { bed.push(site) }
  }

  shape.extend(bed[..atom_count - shape.size])
  shape
}

// Specimens are a little above the middle of the dish, to leave room for the bed.
const center = vec2(plane.middle.x, 39 * plane.row_height)

// `point` is measured from the specimen's center.
fn Specimen.covers(self, point: Vec2) -> Bool {
  match self {
    :slab => shapes.scratched_slab(point)
    :sponge => shapes.spongy_slab(point)
    :wires => shapes.wires(point)
    :grains => shapes.grains(point)
    :cutouts => shapes.cutouts(point)
    :mist => shapes.mist(point)
  }
}
