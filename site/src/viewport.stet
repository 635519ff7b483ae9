// Which part of the plane the canvas shows.
import shading { Camera2d, Vec2, vec2 }
import extra/gestures
import extra/zoomable/zoom { Extent, Zoom }
import ./plane

pub const most_zoom = 8.0

// With no zoom, the canvas shows the dish and a margin of two atoms.
const whole = plane.size + vec2(4, 4)

// `size` is the canvas's size in CSS pixels.
pub type Viewport { pub readonly size: Vec2 = vec2(1, 1), pub readonly zoom: Zoom = Zoom() }

pub fn Viewport.new() -> Viewport { Viewport {} }

pub fn Viewport.resize(edit self, width: F64, height: F64) {
  @size = vec2(F32(max(width, 1.0)), F32(max(height, 1.0)))
}

pub fn Viewport.follow(edit self, motion: gestures.Motion) {
  (across, down) = @extents()
  @zoom.follow(motion, across, down, most_zoom)
}

// Zooms about the middle of the canvas.
pub fn Viewport.zoom_by(edit self, scale: F64) {
  @follow(gestures.Motion { x: F64(@size.x / 2), y: F64(@size.y / 2), scale })
}

// The point of the plane that's drawn at a pixel.
pub fn Viewport.point_under(self, x: F64, y: F64) -> Vec2 {
  (across, down) = @extents()
  share = vec2(
    F32(zoom.point_at(x, @zoom.x, @zoom.scale, across)),
    F32(zoom.point_at(y, @zoom.y, @zoom.scale, down)),
  )
  plane.middle + (share - vec2(0.5, 0.5)) * whole
}

// The pixel at which a point of the plane is drawn, which may be off the canvas.
pub fn Viewport.pixel_of(self, point: Vec2) -> (F64, F64) {
  camera = @camera()
  pixel = (point - camera.top_left) / camera.size * @size
  (F64(pixel.x), F64(pixel.y))
}

pub fn Viewport.camera(self) -> Camera2d {
  top_left = @point_under(0.0, 0.0)
  Camera2d { top_left, size: @point_under(F64(@size.x), F64(@size.y)) - top_left }
}

fn Viewport.extents(self) -> (Extent, Extent) {
  fitted = whole * min(@size.x / whole.x, @size.y / whole.y)
  (Extent.new(F64(@size.x), F64(fitted.x)), Extent.new(F64(@size.y), F64(fitted.y)))
}

test "the whole dish fits a canvas of any shape, without being stretched" {
  (width, height) = each((1600.0, 400.0), (390.0, 800.0))
  var viewport = Viewport()
  viewport.resize(width, height)
  camera = viewport.camera()
  far_corner = camera.top_left + camera.size
  expect camera.top_left.x < 0 and camera.top_left.y < 0
  expect far_corner.x > plane.size.x and far_corner.y > plane.size.y
  expect (F64(camera.size.x / camera.size.y) - width / height).abs() < 0.001
}
