// Tells what the pointers on the dish are asking for. One finger or the main button works the tool.
// A second finger or any other button moves the view.
import extra/gestures

// `interrupt` ends a press in order to move the view, which each `pan` then does.
pub type Intent = press | move | release | leave | interrupt | pan(gestures.Motion)

pub type Hand {
  pointers: gestures.Pointers = gestures.Pointers.new(),
  is_panning: Bool = false,
  // The id of the pointer that's pressing the tool, if one is.
  pub readonly holder: Int? = none,
  // Where the pointer last was. It's kept as a pixel, since the view may shift under a drag, and a
  // stroke from its old point of the plane would cut across everything between.
  pub readonly last_pixel: (F64, F64) = (0.0, 0.0),
}

pub fn Hand.new() -> Hand { Hand {} }

// Whether any pointer is down, even one that no longer works the tool.
pub fn Hand.is_down(self) -> Bool { @pointers.count() > 0 }

pub fn Hand.press(edit self, event: PointerEvent) -> Intent? {
  if @is_bystander(event) and not event.touch { return none }
  @pointers.press(event)
  @is_panning = event.button != 0 or @pointers.count() > 1
  @holder = if @is_panning { none } else { event.id }
  @last_pixel = (event.x, event.y)
  if @is_panning { :interrupt } else { :press }
}

pub fn Hand.move(edit self, event: PointerEvent) -> Intent? {
  if @is_bystander(event) { return none }
  motion = @pointers.move(event)

  // A browser reports a second button as a move.
  if @holder is not none and event.button > 0 {
    (@holder, @is_panning) = (none, true)
    return :interrupt
  }

  if @is_panning { return :pan(try motion) }
  @last_pixel = (event.x, event.y)
  :move
}

pub fn Hand.lift(edit self, event: PointerEvent) -> Intent? {
  if @is_bystander(event) { return none }
  @holder = none
  @pointers.lift(event)
  if @pointers.count() == 0 { @is_panning = false }
  :release
}

pub fn Hand.leave(edit self, event: PointerEvent) -> Intent? {
  if @is_bystander(event) { return none }
  @holder = none
  :leave
}

// A mouse may pass over the dish or click on it while a finger is at work, and has no part in that.
fn Hand.is_bystander(self, event: PointerEvent) -> Bool { @holder is some(id) and id != event.id }
