// The canvas. It passes the pointer to the bench, steps the world, and draws it on each frame.
import browser
import gpu
import graphics
import extra/gestures
import extra/zoomable/buttons
import ./bench
import ./hand { Hand, Intent }
import ./lattice { Lattice }
import ./picture
import ./settings
import ./viewport { Viewport }
import ./world

const step_ms = 1000.0 / F64(world.steps_per_second)

// An arrow key moves the ring by this many pixels, or with Shift, the view by this many.
const ring_step = 10.0
const view_step = 50.0

var screen: HTMLCanvasElement? = none
var has_gpu: Bool? = none
var shown = Viewport()
var pointers = Hand()

pub live is_held = @pointers.is_down()

// A browser may take its GPU away, as after a long sleep, and then have none for a while. The atoms
// are on the CPU, so they outlast that.
task find_gpu {
  loop {
    @has_gpu = await gpu.start()
    if @has_gpu == true {
      await gpu.lost()
      @has_gpu = none
    }

    await sleep(2s)
  }
}

task play {
  run while @has_gpu == true and @screen is some(canvas)

  var last_frame = await Window.next_frame(), unspent = step_ms / 2.0
  loop {
    now = await Window.next_frame()
    bench.pass_time(now)

    // A frame takes one step at most. On a slow device the world then slows down, where catching
    // up would only make the frames later still.
    unspent = min(unspent + now - last_frame, 1.75 * step_ms)
    last_frame = now
    if unspent >= step_ms {
      bench.step()
      unspent -= step_ms
    }

    graphics.resize_to_display(canvas)
    @shown.resize(F64(canvas.client_width), F64(canvas.client_height))
    picture.draw(canvas, bench.lab.world, @shown.camera(), bench.reach, settings.shows_bonds)
  }
}

fn obey(intent: Intent?, event: PointerEvent) {
  asked = intent else return
  point = @shown.point_under(event.x, event.y)
  match asked {
    :press if event.touch => bench.touch(point, event.time_stamp)
    :press => bench.press(point)
    :move((x, y)) => bench.move(@shown.point_under(x, y), point)
    :release => bench.release()
    :leave => bench.leave()
    :interrupt => bench.interrupt(event.time_stamp)
    :pan(motion) => move_view(motion)
  }
}

fn move_view(motion: gestures.Motion) {
  bench.end_tour()
  @shown.follow(motion)
}

fn zoom_by(scale: F64) {
  bench.end_tour()
  @shown.zoom_by(scale)
}

fn turn_wheel(event: PointerEvent) {
  claim never uses Lattice.move

  move_view(gestures.wheel(event, always_zooms: true))
}

// The keyboard is one more pointer, with an id that no browser gives. It takes over the ring where
// that is, or else starts in the middle.
fn key_pointer(across: F64 = 0.0, down: F64 = 0.0) -> PointerEvent {
  (width, height) = (F64(@shown.size.x), F64(@shown.size.y))
  (x, y) = if bench.reach is none { (width / 2.0, height / 2.0) } else { @pointers.last_pixel }
  PointerEvent { id: -2, x: (x + across).clamp(0.0, width), y: (y + down).clamp(0.0, height) }
}

table arrow(key: Str) -> (F64, F64)? {
  "ArrowLeft"  => (-1.0, 0.0)
  "ArrowRight" => (1.0, 0.0)
  "ArrowUp"    => (0.0, -1.0)
  "ArrowDown"  => (0.0, 1.0)
  else         => none
}

fn press_key(event: KeyEvent) {
  if event.ctrl or event.alt or event.meta { return }
  if event.key == " " {
    event.prevent_default()
    if not event.repeat { press_space() }
  } else if arrow(event.key) is some((across, down)) {
    event.prevent_default()
    if event.shift {
      lift_space()
      move_view(gestures.Motion { x: 0.0, y: 0.0, dx: -across * view_step, dy: -down * view_step })

      move_ring(0.0, 0.0)
    } else {
      move_ring(across * ring_step, down * ring_step)
    }
  }
}

fn move_ring(across: F64, down: F64) {
  pointer = key_pointer(across, down)
  obey(@pointers.move(pointer), pointer)
}

// Nothing is cut until the ring has shown where.
fn press_space() {
  pointer = key_pointer()
  obey(
    if bench.reach is none { @pointers.move(pointer) } else { @pointers.press(pointer) },
    pointer,
  )
}

fn lift_space() {
  pointer = key_pointer()
  obey(@pointers.lift(pointer), pointer)
}

// A key that's let go elsewhere is never reported.
fn lose_focus() {
  lift_space()
  pointer = key_pointer()
  obey(@pointers.leave(pointer), pointer)
}

pub view Stage() {
  <div class="stage" class.locked={bench.is_running}>
    <canvas
      role="application"
      tabindex="0"
      aria-describedby="keys-hint"
      aria-label="A crystal in a dish, with each atom colored by its number of neighbors"
      on.mount={@screen = element}
      on.pointerdown={obey(@pointers.press(event), event)}
      on.pointermove={obey(@pointers.move(event), event)}
      on.pointerup={obey(@pointers.lift(event), event)}
      on.pointercancel={obey(@pointers.lift(event), event)}
      on.pointerleave={obey(@pointers.leave(event), event)}
      on.contextmenu.prevent={}
      on.wheel.prevent={turn_wheel(event)}
      on.keydown={press_key(event)}
      on.keyup={if event.key == " " { lift_space() }}
      on.blur={lose_focus()}
    ></canvas>
    <p id="keys-hint">
      "Arrows move the ring. Hold Space to use the tool. Shift and arrows move the view."
    </p>
    if @has_gpu == false { <p role="alert">"This page needs WebGPU."</p> }
  </div>
}

pub view ZoomButtons() {
  live scale = @shown.zoom.scale

  <div class="zoom">
    <buttons.Buttons
      can_zoom_in={@scale < viewport.most_zoom}
      can_zoom_out={@scale > 1.0}
      on.zoom={zoom_by(value)}
    />
  </div>
}
