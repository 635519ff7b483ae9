// The canvas. It passes the pointer to the bench, steps the world, and draws it on each frame.
import browser
import gpu
import graphics
import extra/gestures
import extra/zoomable/buttons
import ./bench
import ./hand { Hand, Intent }
import ./picture
import ./settings
import ./viewport { Viewport }
import ./world { World }

const step_ms = 1000.0 / F64(world.steps_per_second)

var screen: HTMLCanvasElement? = none
var has_gpu: Bool? = none
var shown = Viewport()
var pointers = Hand()

// A browser may take its GPU away, as after a long sleep, and then have none for a while. The atoms
// are on the CPU, so they outlast that.
task find_gpu {
  loop {
    @has_gpu = await gpu.start()
    if @has_gpu == true {
      await gpu.lost()
      @has_gpu = none
    }

    await sleep(2s)
  }
}

task play {
  run while @has_gpu == true and @screen is some(canvas)

  var last_frame = await Window.next_frame(), unspent = step_ms / 2.0
  loop {
    now = await Window.next_frame()
    bench.pass_time(now)

    // A frame takes one step at most. On a slow device the world then slows down, where catching
    // up would only make the frames later still.
    unspent = min(unspent + now - last_frame, 1.75 * step_ms)
    last_frame = now
    if unspent >= step_ms {
      bench.step()
      unspent -= step_ms
    }

    graphics.resize_to_display(canvas)
    @shown.resize(F64(canvas.client_width), F64(canvas.client_height))
    picture.draw(canvas, bench.state, @shown.camera(), bench.reach, settings.shows_bonds)
  }
}

fn obey(intent: Intent?, event: PointerEvent) {
  asked = intent else return
  point = @shown.point_under(event.x, event.y)
  match asked {
    :press if event.touch => bench.touch(point, event.time_stamp)
    :press => bench.press(point)
    :move((x, y)) => bench.move(@shown.point_under(x, y), point)
    :release => bench.release()
    :leave => bench.leave()
    :interrupt => bench.interrupt(event.time_stamp)
    :pan(motion) => @shown.follow(motion)
  }
}

fn turn_wheel(event: PointerEvent) {
  claim never uses World.apply

  @shown.follow(gestures.wheel(event, always_zooms: true))
}

pub view Stage() {
  live scale = @shown.zoom.scale

  <div class="stage">
    <canvas
      role="img"
      aria-label="A crystal in a dish, with each atom colored by its number of neighbors"
      on.mount={@screen = element}
      on.pointerdown={obey(@pointers.press(event), event)}
      on.pointermove={obey(@pointers.move(event), event)}
      on.pointerup={obey(@pointers.lift(event), event)}
      on.pointercancel={obey(@pointers.lift(event), event)}
      on.pointerleave={obey(@pointers.leave(event), event)}
      on.contextmenu.prevent={}
      on.wheel.prevent={turn_wheel(event)}
    ></canvas>
    <div class="zoom">
      <buttons.Buttons
        can_zoom_in={@scale < viewport.most_zoom}
        can_zoom_out={@scale > 1.0}
        on.zoom={@shown.zoom_by(value)}
      />
    </div>
    if @has_gpu == false { <p role="alert">"This page needs WebGPU."</p> }
  </div>
}
