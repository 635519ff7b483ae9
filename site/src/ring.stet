// The circle that shows how far the tool reaches.
import shading { Quad, Rgba, Vec2, abs, smoothstep, srgb }

const color = srgb(0xffe9c9)

pub data Ring { at: Vec2, radius: F32 }

pub fn Ring.quad(self) -> Quad { Quad.square(@at, @radius + 1) }

// `blur` is the width of a pixel.
pub fn Ring.color_at(self, point: Vec2, blur: F32) -> Rgba {
  color.with_alpha(smoothstep(blur * 1.5, 0, abs((point - @at).length() - @radius)) * 0.55)
}
