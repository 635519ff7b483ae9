// Draws the world.
import browser
import gpu
import graphics as g
import shading { Camera2d, Quad, Rgb, Vec2, smoothstep, srgb }
import ./palette
import ./plane
import ./world { World }

data Ball { at: Vec2, color: Rgb }

pub fn draw(canvas: HTMLCanvasElement, world: World) {
  frame = g.Frame.new(canvas)
  scale = max(plane.size.x / F32(frame.width), plane.size.y / F32(frame.height))
  size = shading.vec2(F32(frame.width), F32(frame.height)) * scale
  balls = world.lattice.homes.map(home => Ball {
    at: plane.center(home),
    color: palette.color_for(world.lattice.neighbors(home)),
  })

  frame.render_to_screen(srgb(0x080b14), (edit pass) => {
    pass.camera = Camera2d { top_left: plane.middle - size / 2, size }
    pass.draw_quads(
      gpu.Buffer.of(balls),
      :alpha,
      ball => Quad.square(ball.at, 0.5),
      (pixel, ball) => ball.color.with_alpha(
        smoothstep(0.5, 0.5 - scale, (pixel.position_2d() - ball.at).length())
      ),
    )
  })
}
