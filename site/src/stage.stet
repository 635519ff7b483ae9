// The canvas. It steps the world and draws it on each frame, and hands its own events on.
import browser
import graphics
import ./bench
import ./device
import ./keyboard
import ./lens
import ./picture
import ./pointers
import ./settings
import ./world

const step_ms = 1000.0 / F64(world.steps_per_second)

var screen: HTMLCanvasElement? = none

task play {
  run while device.has_gpu == true and @screen is some(canvas)

  var last_frame = await Window.next_frame(), unspent = step_ms / 2.0
  loop {
    now = await Window.next_frame()
    bench.pass_time(now)
    keyboard.lift_space_if_ring_is_hidden()

    // A frame takes one step at most. On a slow device the world then slows down, where catching
    // up would only make the frames later still.
    unspent = min(unspent + now - last_frame, 1.75 * step_ms)
    last_frame = now
    if unspent >= step_ms {
      bench.step()
      unspent -= step_ms
    }

    graphics.resize_to_display(canvas)
    lens.resize(F64(canvas.client_width), F64(canvas.client_height))
    picture.draw(canvas, bench.lab.world, lens.shown.camera(), bench.ring, settings.shows_bonds)
  }
}

pub view Stage() {
  <div class="stage" class.locked={bench.is_running}>
    <canvas
      role="application"
      tabindex="0"
      aria-describedby="keys-hint"
      aria-label="A crystal in a dish, with each atom colored by its number of neighbors"
      on.mount={@screen = element}
      on.pointerdown={pointers.press(pointers.of(event))}
      on.pointermove={pointers.move(pointers.of(event))}
      on.pointerup={pointers.lift(pointers.of(event))}
      on.pointercancel={pointers.lift(pointers.of(event))}
      on.pointerleave={pointers.leave(pointers.of(event))}
      on.contextmenu.prevent={}
      on.wheel.prevent={lens.turn_wheel(event)}
      on.keydown={keyboard.press_key(event)}
      on.keyup={keyboard.lift_key(event)}
      on.blur={keyboard.lose_focus()}
    ></canvas>
    <p id="keys-hint">
      "Arrows move the ring. Hold Space to use the tool. Shift and arrows move the view."
    </p>
    if device.has_gpu == false { <p role="alert">"This page needs WebGPU."</p> }
  </div>
}
