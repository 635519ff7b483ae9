// The bed as it's drawn: a faint tint on its floor, and a hairline along its edge. Packed atoms
// hide the floor, so it's the line that shows where a heap ends and the crystal begins.
import shading { Quad, Rgba, Vec2, smoothstep, srgb, vec2 }
import ./bed { Bed }
import ./dish
import ./plane

const tint = srgb(0x12100a)
const line_color = srgb(0xc9b48a)

// One site of the bed.
pub data Tile { at: Vec2 }

// A side that a site of the bed shares with one that isn't.
pub data Edge { from: Vec2, to: Vec2 }

pub fn of(bed: Bed) -> (List<Tile>, List<Edge>) {
  var tiles = List<Tile>(), edges = List<Edge>()
  for site in dish.sites_where(site => bed.has(site)) {
    at = plane.center(site)
    tiles.push(Tile { at })
    for direction in 0..6 {
      other = dish.neighbor(site, direction)
      if not bed.has(other) and dish.is_inside(other) {
        edges.push(side_between(at, plane.center(other)))
      }
    }
  }

  (tiles, edges)
}

fn side_between(a: Vec2, b: Vec2) -> Edge {
  (middle, half) = ((a + b) / 2, vec2(a.y - b.y, b.x - a.x) * (plane.row_height / 3))
  Edge { from: middle - half, to: middle + half }
}

pub fn Tile.quad(self) -> Quad { Quad.square(@at, 0.6) }

// A tile fills its six-sided cell, with no blur, so that tiles meet with no seam.
pub fn Tile.color_at(self, point: Vec2) -> Rgba {
  offset = (point - @at).map(shading.abs)
  tint.with_alpha(
    if max(offset.x, offset.x * 0.5 + offset.y * plane.row_height) <= 0.5 { 1 } else { 0 }
  )
}

// `blur` is the width of a pixel, so the line is as thin and as clear at every zoom.
pub fn Edge.quad(self, blur: F32) -> Quad { Quad.stroke(@from, @to, blur * 1.5) }

pub fn Edge.color_at(self, point: Vec2, blur: F32) -> Rgba {
  line_color.with_alpha(smoothstep(blur, 0, plane.distance_to_line(point, @from, @to)) * 0.4)
}
