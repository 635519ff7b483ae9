// These are the browser's numbers. A move in which no button changes has `no_button`.
const no_button = -1
const main_button = 0
const right_button = 2

fn mouse(x: F64, button: Int) -> PointerEvent { PointerEvent { x, y: 50.0, id: 0, button } }

test "a drag with the right button moves the view, and presses no tool" {
  var hand = Hand()
  expect hand.press(mouse(100.0, right_button)) == :interrupt
  expect hand.move(mouse(160.0, no_button)) is some(:pan(motion)) and motion.dx == 60.0
  expect hand.lift(mouse(160.0, right_button)) == :release
  expect hand.press(mouse(160.0, main_button)) == :press
}

// Only the first button down and the last one up are a press and a lift. The others come as moves.
test "the right button takes over from the main one, and cuts nothing" {
  var hand = Hand()
  expect hand.press(mouse(100.0, main_button)) == :press
  expect hand.move(mouse(100.0, right_button)) == :interrupt
  expect hand.move(mouse(100.0, main_button)) is none
  expect hand.move(mouse(160.0, no_button)) is some(:pan(motion)) and motion.dx == 60.0
}
