// Draws the world, from the floor up.
import browser
import gpu
import graphics { Frame, RenderPass, Texture }
import shading { Camera2d }
import ./balls { Ball }
import ./floor
import ./mark { Edge, Tile }
import ./ring { Ring }
import ./sticks { Stick }
import ./world { World }

pub fn draw(
  canvas: HTMLCanvasElement,
  world: World,
  camera: Camera2d,
  ring: Ring?,
  shows_bonds: Bool,
) {
  var frame = Frame.new(canvas)
  blur = camera.size.y / F32(frame.height)

  // Close up, halos would only fog the gaps.
  haze = shading.smoothstep(-10, 80, camera.size.y)
  atoms = balls.of(world, shows_bonds)
  glows = floor.glow_map(world.heat)
  (tiles, edges) = mark.of(world.bed)
  halos = draw_halos(edit frame, gpu.Buffer.of(atoms.filter(ball => ball.shine > 0)), camera)

  frame.render_to_screen(floor.table_color, (edit pass) => {
    pass.camera = camera
    pass.fill(pixel => floor.color_at(pixel.position_2d(), glows, blur, shows_bonds))
    draw_tiles(edit pass, tiles)
    if shows_bonds {
      draw_sticks(edit pass, sticks.of(world.lattice, atoms), blur)
    }

    draw_balls(edit pass, atoms.filter(ball => not ball.is_flying), blur)
    draw_edges(edit pass, edges, blur)
    draw_balls(edit pass, atoms.filter(ball => ball.is_flying), blur)
    pass.fill_with_alpha(:add, pixel => pixel.sample(halos, pixel.uv).rgb().with_alpha(haze))
    if ring is some(shown) { draw_ring(edit pass, shown, blur) }
  })
}

fn draw_tiles(edit pass: RenderPass, tiles: [Tile]) {
  pass.draw_quads(
    gpu.Buffer.of(tiles),
    :add,
    tile => tile.quad(),
    (pixel, tile) => tile.color_at(pixel.position_2d()),
  )
}

fn draw_edges(edit pass: RenderPass, edges: [Edge], blur: F32) {
  pass.draw_quads(
    gpu.Buffer.of(edges),
    :alpha,
    edge => edge.quad(blur),
    (pixel, edge) => edge.color_at(pixel.position_2d(), blur),
  )
}

fn draw_sticks(edit pass: RenderPass, bonds: [Stick], blur: F32) {
  pass.draw_quads(
    gpu.Buffer.of(bonds),
    :alpha,
    stick => stick.quad(),
    (pixel, stick) => stick.color_at(pixel.position_2d(), blur),
  )
}

fn draw_balls(edit pass: RenderPass, atoms: [Ball], blur: F32) {
  pass.draw_quads(
    gpu.Buffer.of(atoms),
    :alpha,
    ball => ball.quad(),
    (pixel, ball) => ball.color_at(pixel.position_2d(), blur),
  )
}

fn draw_ring(edit pass: RenderPass, ring: Ring, blur: F32) {
  pass.draw_quads(
    gpu.Buffer.of([ring]),
    :alpha,
    drawn => drawn.quad(),
    (pixel, drawn) => drawn.color_at(pixel.position_2d(), blur),
  )
}

// Only the atoms on an edge give off light. Halos are soft, so a small picture will do. Each frame
// keeps some of the last one's, which calms the flicker of a hot edge and gives loose atoms a short
// tail.
fn draw_halos(edit frame: Frame, atoms: gpu.Buffer<Ball>, camera: Camera2d) -> Texture {
  (width, height) = (frame.width.ceil_div(3), frame.height.ceil_div(3))
  frame.render_to_persistent_texture(0, width, height, (edit pass, before) => {
    pass.camera = camera
    pass.fill(pixel => pixel.sample(before, pixel.uv).rgb() * 0.6)
    pass.draw_quads(
      atoms,
      :add,
      ball => ball.halo_quad(),
      (pixel, ball) => ball.halo_at(pixel.position_2d()),
    )
  })
}
