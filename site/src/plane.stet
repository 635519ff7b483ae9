// Where the dish's sites are on the plane. An atom is 1.0 across, and y runs down.
import shading { Vec2, saturate, vec2 }
import ./dish { Site }

pub const row_height: F32 = 0.8660254
pub const size = vec2(F32(dish.columns - 1) / 2, F32(dish.rows - 1) * row_height)
pub const middle = size / 2

pub fn center(site: Site) -> Vec2 {
  vec2(F32(dish.column(site)) / 2, F32(dish.row(site)) * row_height)
}

pub fn distance_to_line(point: Vec2, from: Vec2, to: Vec2) -> F32 {
  line = to - from
  along = saturate((point - from).dot(line) / max(line.length_squared(), 0.0001))
  (point - from - line * along).length()
}
