// The circle that shows how far the tool reaches.
import shading { Camera2d, Quad, Rgba, Vec2, abs, smoothstep, srgb, vec2 }

const color = srgb(0xffe9c9)

pub data Ring { at: Vec2, radius: F32 }

pub fn Ring.quad(self) -> Quad { Quad.square(@at, @radius + 1) }

// Whether any of what's inside the ring is in the camera's view.
pub fn Ring.reaches(self, camera: Camera2d) -> Bool {
  past = @offset_in(camera) - camera.size / 2
  vec2(max(past.x, 0), max(past.y, 0)).length() < @radius
}

// Whether all of the view is inside the ring, which then doesn't show.
pub fn Ring.surrounds(self, camera: Camera2d) -> Bool {
  (@offset_in(camera) + camera.size / 2).length() < @radius
}

fn Ring.offset_in(self, camera: Camera2d) -> Vec2 {
  (@at - camera.top_left - camera.size / 2).map(abs)
}

// `blur` is the width of a pixel.
pub fn Ring.color_at(self, point: Vec2, blur: F32) -> Rgba {
  color.with_alpha(smoothstep(blur * 1.5, 0, abs((point - @at).length() - @radius)) * 0.55)
}

test "a ring shows from when it comes over a side or a corner, until it's all round the view" {
  camera = Camera2d { top_left: vec2(10, 20), size: vec2(8, 6) }
  for (at, nearest, farthest) in [
    (vec2(14, 23), F32(0), F32(5)),
    (vec2(6, 21), F32(4), F32(13)),
    (vec2(22, 29), F32(5), F32(15)),
  ] {
    expect Ring { at, radius: nearest + 0.1 }.reaches(camera)
    expect not Ring { at, radius: nearest - 0.1 }.reaches(camera)
    expect Ring { at, radius: farthest + 0.1 }.surrounds(camera)
    expect not Ring { at, radius: farthest - 0.1 }.surrounds(camera)
  }
}
