// The canvas. It passes the pointer to the bench, steps the world, and draws it on each frame.
import browser
import graphics
import extra/gestures
import ./bench
import ./device
import ./hand { Hand, Intent }
import ./lens
import ./picture
import ./ring { Ring }
import ./settings
import ./world

const step_ms = 1000.0 / F64(world.steps_per_second)

// An arrow key moves the ring by this many pixels, or with Shift, the view by this many.
const ring_step = 10.0
const view_step = 50.0

// The keyboard is one more pointer, with an id that no browser gives.
const key_id = -2

var screen: HTMLCanvasElement? = none
var pointers = Hand()

pub live is_held = @pointers.is_down()

task play {
  run while device.has_gpu == true and @screen is some(canvas)

  var last_frame = await Window.next_frame(), unspent = step_ms / 2.0
  loop {
    now = await Window.next_frame()
    bench.pass_time(now)
    lift_space_if_blind()

    // A frame takes one step at most. On a slow device the world then slows down, where catching
    // up would only make the frames later still.
    unspent = min(unspent + now - last_frame, 1.75 * step_ms)
    last_frame = now
    if unspent >= step_ms {
      bench.step()
      unspent -= step_ms
    }

    graphics.resize_to_display(canvas)
    lens.resize(F64(canvas.client_width), F64(canvas.client_height))
    picture.draw(canvas, bench.lab.world, lens.shown.camera(), bench.reach, settings.shows_bonds)
  }
}

fn obey(intent: Intent?, event: PointerEvent) {
  asked = intent else return
  point = lens.shown.point_under(event.x, event.y)
  match asked {
    :press => bench.begin_press(point, if event.touch { event.time_stamp } else { none })
    :move((x, y)) => bench.move(lens.shown.point_under(x, y), point)
    :release => bench.release()
    :leave => bench.leave()
    :interrupt => bench.interrupt(event.time_stamp)
    :pan(motion) => lens.move_view(motion)
  }
}

// The ring keeps to its point of the plane, so the view may have left it behind.
fn ring_in_view() -> Ring? {
  ring = try bench.reach
  if device.has_gpu == true and ring.reaches(lens.shown.camera()) { ring } else { none }
}

// Nothing is cut unless the ring shows where. Warm cuts nothing, and close up its ring may be wider
// than the view.
fn ring_for_space() -> Ring? {
  ring = try ring_in_view()
  if bench.tool != :warm and ring.surrounds(lens.shown.camera()) { none } else { ring }
}

// The keyboard takes over the ring where that's drawn, or else starts in the middle. No step
// takes it off the canvas, or any further off.
fn key_pointer(across: F64 = 0.0, down: F64 = 0.0) -> PointerEvent {
  (width, height) = (F64(lens.shown.size.x), F64(lens.shown.size.y))
  (x, y) = ring_in_view().map(ring => lens.shown.pixel_of(ring.at)) else (width / 2.0, height / 2.0)
  PointerEvent {
    id: key_id,
    x: (x + across).clamp(min(x, 0.0), max(x, width)),
    y: (y + down).clamp(min(y, 0.0), max(y, height)),
  }
}

table arrow(key: Str) -> (F64, F64)? {
  "ArrowLeft"  => (-1.0, 0.0)
  "ArrowRight" => (1.0, 0.0)
  "ArrowUp"    => (0.0, -1.0)
  "ArrowDown"  => (0.0, 1.0)
  else         => none
}

fn press_key(event: KeyEvent) {
  if event.ctrl or event.alt or event.meta { return }
  if event.key == " " {
    event.prevent_default()
    if not event.repeat { press_space() }
  } else if arrow(event.key) is some((across, down)) {
    event.prevent_default()
    if event.shift {
      // The ring keeps its place on the canvas.
      pointer = key_pointer()
      lift_space()
      lens.move_view(gestures.Motion {
        x: 0.0,
        y: 0.0,
        dx: -across * view_step,
        dy: -down * view_step,
      })

      move_ring(pointer)
    } else {
      move_ring(key_pointer(across * ring_step, down * ring_step))
    }
  }
}

// The keys go by the ring, and not by the pixel where a pointer last was.
fn move_ring(pointer: PointerEvent) {
  lift_space_if_blind()
  intent = @pointers.move(pointer)
  if intent is some(:move(_)) and bench.reach is some(ring) {
    bench.move(ring.at, lens.shown.point_under(pointer.x, pointer.y))
  } else {
    obey(intent, pointer)
  }
}

fn press_space() {
  pointer = key_pointer()
  ring = ring_for_space() else return move_ring(pointer)
  intent = @pointers.press(pointer)
  if intent == :press { bench.begin_press(ring.at, none) } else { obey(intent, pointer) }
}

fn lift_space_if_blind() {
  if @pointers.holder == key_id and ring_for_space() is none { lift_space() }
}

fn lift_space() {
  pointer = key_pointer()
  obey(@pointers.lift(pointer), pointer)
}

// A key that's let go elsewhere is never reported.
fn lose_focus() {
  lift_space()
  pointer = key_pointer()
  obey(@pointers.leave(pointer), pointer)
}

pub view Stage() {
  <div class="stage" class.locked={bench.is_running}>
    <canvas
      role="application"
      tabindex="0"
      aria-describedby="keys-hint"
      aria-label="A crystal in a dish, with each atom colored by its number of neighbors"
      on.mount={@screen = element}
      on.pointerdown={obey(@pointers.press(event), event)}
      on.pointermove={obey(@pointers.move(event), event)}
      on.pointerup={obey(@pointers.lift(event), event)}
      on.pointercancel={obey(@pointers.lift(event), event)}
      on.pointerleave={obey(@pointers.leave(event), event)}
      on.contextmenu.prevent={}
      on.wheel.prevent={lens.turn_wheel(event)}
      on.keydown={press_key(event)}
      on.keyup={if event.key == " " { lift_space() }}
      on.blur={lose_focus()}
    ></canvas>
    <p id="keys-hint">
      "Arrows move the ring. Hold Space to use the tool. Shift and arrows move the view."
    </p>
    if device.has_gpu == false { <p role="alert">"This page needs WebGPU."</p> }
  </div>
}
