// The dish under the atoms: a dark honeycomb, which glows where it's hot.
import gpu
import graphics { Grid }
import shading { Rgb, Vec2, abs, modulo, rgb, smoothstep, srgb, vec2 }
import ./dish
import ./heat { Heat }
import ./hop { Kelvin }
import ./plane

pub const table_color = srgb(0x07090f)
const dish_color = srgb(0x0b0f1b)
const ridge_color = srgb(0x151c30)
const rim_color = srgb(0x35415f)

// Warmth is 0.0 in the cold, about 0.8 at the flame's usual heat, and 1.35 at the hottest.
pub fn warmth_of(kelvin: Kelvin) -> F32 {
  above_cold = F32(max(kelvin - heat.cold, 0))
  above_cold * 2 / (above_cold + 1150)
}

// How warm a site looks. As an eye would, this gets used to warmth that's everywhere, so a hot oven
// is a dull red that doesn't drown the atoms' colors, and the flame still shows against it.
pub fn glow_at(field: Heat, site: dish.Site) -> F32 {
  warmth_of(field.kelvins[site]) - warmth_of(field.coolest) * 0.72
}

// The light that something this warm gives off, from a dull red to gold.
pub fn ember(warmth: F32) -> Rgb {
  rgb(1.1 * warmth, 0.3 * warmth * warmth, 0.03 * warmth.powi(3)) * (warmth * 1.6 / (0.6 + warmth))
}

// The even rows line up in a square grid, which is fine enough for something as smooth as heat.
pub fn glow_map(field: Heat) -> Grid<F32> {
  (width, height) = ((dish.columns + 1) / 2, dish.rows / 2)
  cells =
    List.filled_by(width * height, at => glow_at(field, at / width * dish.columns + at % width))
  var grid = Grid.filled(width, height, F32(0))
  grid.cells = gpu.Buffer.of(cells)
  grid
}

// `blur` is the width of a pixel. The honeycomb is faint while bonds are drawn across it.
pub fn color_at(point: Vec2, glows: Grid<F32>, blur: F32, is_faint: Bool) -> Rgb {
  cell = point / vec2(1, 2 * plane.row_height) + vec2(0.5, 0.5)
  glow = ember(glows.sample(cell / vec2(F32(glows.width), F32(glows.height)), shading.mix))
  ridge = smoothstep(0.47 - blur, 0.5, hex_distance(point)) * (if is_faint { 0.1 } else { 1 })
  inside = dish_color.mix(ridge_color, ridge) + glow * (0.035 + ridge * 0.55)

  beyond = distance_past_rim(point)
  rim = smoothstep(0.06 + blur, 0, abs(beyond))
  inside.mix(table_color, smoothstep(0, blur, beyond)).mix(rim_color + glow * 0.5, rim)
}

// This is 0.0 at the center of a site, and 0.5 all round its six sides.
fn hex_distance(point: Vec2) -> F32 {
  min(distance_in_even_rows(point), distance_in_even_rows(point + vec2(0.5, plane.row_height)))
}

fn distance_in_even_rows(point: Vec2) -> F32 {
  x = abs(modulo(point.x + 0.5, 1) - 0.5)
  y = abs(modulo(point.y + plane.row_height, 2 * plane.row_height) - plane.row_height)
  max(x, x * 0.5 + y * plane.row_height)
}

// The rim is a rectangle with rounded corners.
fn distance_past_rim(point: Vec2) -> F32 {
  past = (point - plane.middle).map(abs) - plane.middle + vec2(1, 1)
  vec2(max(past.x, 0), max(past.y, 0)).length() - 1
}
