// The canvas. It passes the pointer to the bench, steps the world, and draws it on each frame.
import browser
import gpu
import graphics
import extra/gestures
import extra/zoomable/buttons
import ./bench
import ./picture
import ./settings
import ./viewport { Viewport }
import ./world { World }

const step_ms = 1000.0 / F64(world.steps_per_second)

var screen: HTMLCanvasElement? = none
var has_gpu: Bool? = none
var shown = Viewport()
var pointers = gestures.Pointers.new()
var is_panning = false

// Where the pointer last was. It's kept as a pixel, since the view may shift under a drag, and a
// stroke from its old point of the plane would cut across everything between.
var last_pixel = (0.0, 0.0)

// The id of the pointer that's pressing the tool, if one is.
var holder: Int? = none

// A browser may take its GPU away, as after a long sleep, and then have none for a while. The atoms
// are on the CPU, so they outlast that.
task find_gpu {
  loop {
    @has_gpu = await gpu.start()
    if @has_gpu == true {
      await gpu.lost()
      @has_gpu = none
    }

    await sleep(2s)
  }
}

task play {
  run while @has_gpu == true and @screen is some(canvas)

  var last_frame = await Window.next_frame(), unspent = step_ms / 2.0
  loop {
    now = await Window.next_frame()
    bench.pass_time(now)

    // A frame takes one step at most. On a slow device the world then slows down, where catching
    // up would only make the frames later still.
    unspent = min(unspent + now - last_frame, 1.75 * step_ms)
    last_frame = now
    if unspent >= step_ms {
      bench.step()
      unspent -= step_ms
    }

    graphics.resize_to_display(canvas)
    @shown.resize(F64(canvas.client_width), F64(canvas.client_height))
    picture.draw(canvas, bench.state, @shown.camera(), bench.reach, settings.shows_bonds)
  }
}

// One finger or the main button works the tool. A second finger or any other button moves the view.
fn press(event: PointerEvent) {
  @pointers.press(event)
  @is_panning = event.button != 0 or @pointers.count() > 1
  @holder = if @is_panning { none } else { event.id }
  @last_pixel = (event.x, event.y)
  point = @shown.point_under(event.x, event.y)
  if @is_panning {
    bench.interrupt(event.time_stamp)
  } else if event.touch {
    bench.touch(point, event.time_stamp)
  } else {
    bench.press(point)
  }
}

// A mouse may pass over the dish while a finger is at work, and has no part in that.
fn is_bystander(event: PointerEvent) -> Bool { @holder is some(id) and id != event.id }

fn move(event: PointerEvent) {
  if is_bystander(event) { return }
  motion = @pointers.move(event)
  if not @is_panning {
    (x, y) = replace(edit @last_pixel, (event.x, event.y))
    bench.move(@shown.point_under(x, y), @shown.point_under(event.x, event.y))
  } else if motion is some(gesture) {
    @shown.follow(gesture)
  }
}

fn lift(event: PointerEvent) {
  if is_bystander(event) { return }
  @holder = none
  @pointers.lift(event)
  if @pointers.count() == 0 { @is_panning = false }
  bench.release()
}

fn leave(event: PointerEvent) {
  if is_bystander(event) { return }
  @holder = none
  bench.leave()
}

fn turn_wheel(event: PointerEvent) {
  claim never uses World.apply

  @shown.follow(gestures.wheel(event, always_zooms: true))
}

pub view Stage() {
  live scale = @shown.zoom.scale

  <div class="stage">
    <canvas
      role="img"
      aria-label="A crystal in a dish, with each atom colored by its number of neighbors"
      on.mount={@screen = element}
      on.pointerdown={press(event)}
      on.pointermove={move(event)}
      on.pointerup={lift(event)}
      on.pointercancel={lift(event)}
      on.pointerleave={leave(event)}
      on.contextmenu.prevent={}
      on.wheel.prevent={turn_wheel(event)}
    ></canvas>
    <div class="zoom">
      <buttons.Buttons
        can_zoom_in={@scale < viewport.most_zoom}
        can_zoom_out={@scale > 1.0}
        on.zoom={@shown.zoom_by(value)}
      />
    </div>
    if @has_gpu == false { <p role="alert">"This page needs WebGPU."</p> }
  </div>
}
