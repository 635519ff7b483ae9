// The canvas. It passes the pointer to the bench, steps the world, and draws it on each frame.
import browser
import gpu
import graphics
import ./bench
import ./picture
import ./viewport { Viewport }
import ./world

const step_ms = 1000.0 / F64(world.steps_per_second)

var screen: HTMLCanvasElement? = none
var has_gpu: Bool? = none
var shown = Viewport()

// A browser may take its GPU away, as after a long sleep, and then have none for a while. The atoms
// are on the CPU, so they outlast that.
task find_gpu {
  loop {
    @has_gpu = await gpu.start()
    if @has_gpu == true {
      await gpu.lost()
      @has_gpu = none
    }

    await sleep(2s)
  }
}

task play {
  run while @has_gpu == true and @screen is some(canvas)

  var last_frame = await Window.next_frame(), unspent = step_ms / 2.0
  loop {
    now = await Window.next_frame()

    // A frame takes one step at most. On a slow device the world then slows down, where catching
    // up would only make the frames later still.
    unspent = min(unspent + now - last_frame, 1.75 * step_ms)
    last_frame = now
    if unspent >= step_ms {
      bench.step()
      unspent -= step_ms
    }

    graphics.resize_to_display(canvas)
    @shown.resize(F64(canvas.client_width), F64(canvas.client_height))
    picture.draw(canvas, bench.state, bench.reach, @shown.camera())
  }
}

pub view Stage() {
  <div class="stage">
    <canvas
      role="img"
      aria-label="A crystal in a dish, with each atom colored by its number of neighbors"
      on.mount={@screen = element}
      on.pointerdown={if event.button == 0 { bench.press(@shown.point_under(event.x, event.y)) }}
      on.pointermove={bench.move_to(@shown.point_under(event.x, event.y))}
      on.pointerup={bench.release()}
      on.pointercancel={bench.release()}
      on.pointerleave={bench.leave()}
    ></canvas>
    if @has_gpu == false { <p role="alert">"This page needs WebGPU."</p> }
  </div>
}
