// The outline of each specimen. A point is measured in atoms from the specimen's center.
import shading { Vec2, abs, cos, floor, round, vec2 }
import ./plane { distance_to_line, row_height }

pub fn scratched_slab(point: Vec2) -> Bool {
  is_flaw = distance_to_line(point, vec2(-38, 9), vec2(6, -13)) < 1.0
    or distance_to_line(point, vec2(-24, -15), vec2(-6, 16)) < 0.7
    or distance_to_line(point, vec2(22, -26), vec2(15, -6)) < 1.3
    or distance_to_line(point, vec2(4, 17), vec2(22, 10)) < 0.8
    or (abs(point.x - 32) < 5 and abs(point.y) < 5)
  plate(point, 50, 23) and not is_flaw
}

pub fn spongy_slab(point: Vec2) -> Bool {
  plate(point, 53, 25) and (speckle(point) > 0.17 or not plate(point, 50, 22.5))
}

// Seven wires hang between two posts, and go from two to five rows thick.
pub fn wires(point: Vec2) -> Bool {
  row = round(point.y / row_height) + 32
  wire = floor(row / 10)
  is_wire = 0 <= wire < 7 and row - wire * 10 < 2 + floor(wire / 2) and abs(point.x) < 50
  is_wire or (abs(abs(point.x) - 53) < 7 and abs(point.y) < 30.5)
}

// Fifteen round grains, each of which just touches the next.
pub fn grains(point: Vec2) -> Bool {
  nearest = (point / 18).map(round)
  abs(nearest.x) <= 2 and abs(nearest.y) <= 1 and (point - nearest * 18).length() < 8.9
}

// Two rows of four shapes, which all want to be hexagons.
pub fn cutouts(point: Vec2) -> Bool {
  cell = (point / vec2(31, 32)).map(floor)
  local = point - (cell + vec2(0.5, 0.5)) * vec2(31, 32) + vec2(0, 1)
  (x, y, reach) = (abs(local.x), abs(local.y), local.length())
  match (cell.x.to_int_clamped(-3, 2), cell.y.to_int_clamped(-2, 1)) {
    (-2, -1) => reach < 12                                             // A disc.
    (-1, -1) => reach < 10.5 + 3.5 * cos(5 * local.x.atan2(-local.y))  // A star.
    (0, -1) => max(x, y) < 11                                          // A square.
    (1, -1) => reach < 12 + 1.8 * cos(9 * local.x.atan2(-local.y))     // A cog.
    (-2, 0) => max(x, y) < 12 and min(x, y) < 5.5                      // A cross.
    (-1, 0) => y < 12 and x < (local.y + 12) * 0.58                    // A triangle.
    (0, 0) => 5 < reach < 12.5                                         // A ring.
    (1, 0) => x + y < 13.5                                             // A diamond.
    else => false
  }
}

pub fn mist(point: Vec2) -> Bool { point.y < 31 and speckle(point) < 0.36 }

// A long hexagon, whose sides all follow rows of atoms.
fn plate(point: Vec2, half_width: F32, half_height: F32) -> Bool {
  abs(point.y) < half_height and abs(point.x) + abs(point.y) * 0.57735 < half_width
}

// A number from 0.0 to 1.0 that looks random, and is always the same for the same site.
fn speckle(point: Vec2) -> F32 {
  shading.random(
    round(point.x * 2 + 1000 * round(point.y / row_height + 50)).to_int_clamped(0, 1_000_000)
  )
}
