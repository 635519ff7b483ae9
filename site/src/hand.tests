// These are the browser's numbers. A move in which no button changes has `no_button`.
const no_button = -1
const main_button = 0
const right_button = 2

fn mouse(x: F64, button: Int) -> PointerEvent { PointerEvent { x, y: 50.0, id: 0, button } }

test "a drag with the right button moves the view, and presses no tool" {
  var hand = Hand()
  expect hand.press(mouse(100.0, right_button)) == :interrupt
  expect hand.move(mouse(160.0, no_button)) is some(:pan(motion)) and motion.dx == 60.0
  expect hand.lift(mouse(160.0, right_button)) == :release
  expect hand.press(mouse(160.0, main_button)) == :press
}

// Only the first button down and the last one up are a press and a lift. The others come as moves.
test "the right button takes over from the main one, and cuts nothing" {
  var hand = Hand()
  expect hand.press(mouse(100.0, main_button)) == :press
  expect hand.move(mouse(100.0, right_button)) == :interrupt
  expect hand.move(mouse(100.0, main_button)) is none
  expect hand.move(mouse(160.0, no_button)) is some(:pan(motion)) and motion.dx == 60.0
}

// Each of these is put down if it's up, and lifted if it's down.
table Contact | id: Int | button: Int {
  main        | 0       | 0
  middle      | 0       | 1
  right       | 0       | 2
  thumb       | 1       | 0
  forefinger  | 2       | 0
}

// Whatever goes down first works the tool, if it's a finger or the main button. It stops when it's
// lifted, or when a finger or another button of its own joins it, and for no other reason. A mouse
// that's pressed while a finger works is left out until its next press.
test "the tool follows just the pointer that holds it, whatever the buttons and fingers do" (
  changes: List<Contact>,
) {
  var hand = Hand(), down = List<Contact>(), x = 0.0, is_pressed = false
  var worker: Contact? = none, is_mouse_left_out = false
  for contact in changes {
    event = PointerEvent { x, id: contact.id, touch: contact.id != 0, button: contact.button }
    lands = not down.has(contact)
    down.retain(other => other != contact)
    if not event.touch and lands and down.all(other => other.id != 0) {
      is_mouse_left_out = worker is not none
    }

    is_first = down.all(other => event.touch and other.id == 0 and is_mouse_left_out)
    if event.touch or worker?.id == contact.id { worker = none }
    if lands and is_first and contact.button == main_button { worker = contact }

    intent = if down.any(other => other.id == contact.id) {
      hand.move(event)
    } else if lands {
      hand.press(event)
    } else {
      hand.lift(event)
    }

    if lands { down.push(contact) }
    if intent == :press { is_pressed = true }
    if intent == :release or intent == :interrupt { is_pressed = false }
    expect is_pressed == (worker is not none)

    x += 20.0
    for id in 0..3 {
      if id != 0 and not down.any(other => other.id == id) { continue }
      from = hand.last_pixel
      moved = hand.move(PointerEvent { x, id, touch: id != 0, button: no_button })
      if worker is some(holder) {
        expect if id == holder.id {
          moved == :move and from == (x - 20.0, 0.0)
        } else {
          moved is none
        }
      }
    }
  }
}
