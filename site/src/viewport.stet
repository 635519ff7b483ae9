// Which part of the plane the canvas shows.
import shading { Camera2d, Vec2, vec2 }
import ./plane

// The dish is shown with this much room round it, in atoms.
const margin: F32 = 2

// `size` is the canvas's size in CSS pixels.
pub type Viewport { size: Vec2 = vec2(1, 1) }

pub fn Viewport.new() -> Viewport { Viewport {} }

pub fn Viewport.resize(edit self, width: F64, height: F64) {
  @size = vec2(F32(max(width, 1.0)), F32(max(height, 1.0)))
}

pub fn Viewport.camera(self) -> Camera2d {
  whole = plane.size + vec2(margin, margin) * 2
  size = @size * max(whole.x / @size.x, whole.y / @size.y)
  Camera2d { top_left: plane.middle - size / 2, size }
}

// The point of the plane that's drawn at a pixel.
pub fn Viewport.point_under(self, x: F64, y: F64) -> Vec2 {
  camera = @camera()
  camera.top_left + vec2(F32(x), F32(y)) / @size * camera.size
}
