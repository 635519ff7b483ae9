// The keys that work the dish while it has the focus. They make one more pointer, which goes by the
// ring: the arrows move it from there, and Space presses there. The shortcuts are in commands.stet.
import extra/gestures
import ./bench
import ./device
import ./lens
import ./pointers { Pointer }
import ./ring { Ring }

// No browser gives a pointer this id.
const id = -2

// An arrow key moves the ring by this many pixels, or with Shift, the view by this many.
const ring_step = 10.0
const view_step = 50.0

table arrow(key: Str) -> (F64, F64)? {
  "ArrowLeft"  => (-1.0, 0.0)
  "ArrowRight" => (1.0, 0.0)
  "ArrowUp"    => (0.0, -1.0)
  "ArrowDown"  => (0.0, 1.0)
  else         => none
}

pub fn press_key(event: KeyEvent) {
  if event.ctrl or event.alt or event.meta { return }
  if event.key == " " {
    event.prevent_default()
    if not event.repeat { press_space() }
  } else if arrow(event.key) is some((across, down)) {
    event.prevent_default()
    if event.shift {
      move_view(across * view_step, down * view_step)
    } else {
      move_ring(ring_pixel(across: across * ring_step, down: down * ring_step))
    }
  }
}

pub fn lift_key(event: KeyEvent) {
  if event.key == " " { lift_space() }
}

// A key that's let go elsewhere is never reported.
pub fn lose_focus() {
  lift_space()
  pointers.leave(pointer_at(ring_pixel()))
}

// With no ring to work in, Space just brings one into view.
fn press_space() {
  ring = ring_for_space() else return move_ring(ring_pixel())
  pointers.press(Pointer { ..pointer_at(ring_pixel()), at: ring.at })
}

fn lift_space() { pointers.lift(pointer_at(ring_pixel())) }

pub fn lift_space_if_ring_is_hidden() {
  if pointers.is_holder(id) and ring_for_space() is none { lift_space() }
}

fn move_ring(to: (F64, F64)) {
  lift_space_if_ring_is_hidden()
  pointers.move(pointer_at(to))
}

// The ring keeps its place on the canvas, and cuts nothing on the way.
fn move_view(across: F64, down: F64) {
  pixel = ring_pixel()
  lift_space()
  lens.move_view(gestures.Motion { x: 0.0, y: 0.0, dx: -across, dy: -down })
  move_ring(pixel)
}

// The keys' pointer, which has come to a pixel from the ring.
fn pointer_at(pixel: (F64, F64)) -> Pointer {
  (x, y) = pixel
  at = lens.shown.point_under(x, y)
  Pointer { event: PointerEvent { id, x, y }, from: bench.ring?.at else at, at }
}

// Where the ring is drawn, or else the middle of the canvas, and then a step from there. No step
// takes it off the canvas, or any further off.
fn ring_pixel(across: F64 = 0.0, down: F64 = 0.0) -> (F64, F64) {
  (width, height) = (F64(lens.shown.size.x), F64(lens.shown.size.y))
  (x, y) = ring_in_view().map(ring => lens.shown.pixel_of(ring.at)) else (width / 2.0, height / 2.0)
  ((x + across).clamp(min(x, 0.0), max(x, width)), (y + down).clamp(min(y, 0.0), max(y, height)))
}

// The ring keeps to its point of the plane, so the view may have left it behind.
fn ring_in_view() -> Ring? {
  ring = try bench.ring
  if device.has_gpu == true and ring.reaches(lens.shown.camera()) { ring } else { none }
}

// Nothing is cut unless the ring shows where. Warm cuts nothing, and close up its ring may be wider
// than the view.
fn ring_for_space() -> Ring? {
  ring = try ring_in_view()
  if bench.tool != :warm and ring.surrounds(lens.shown.camera()) { none } else { ring }
}
