import shading { vec2 }

// The work is numbered by its place, so a test can tell what came out, and in what order.
fn flame(number: Int) -> Flame { Flame { at: vec2(F32(number), 0), radius: 10, kelvin: 800 } }

fn work(number: Int) -> Work {
  Work { tool: :carve, stroke: Stroke { from: vec2(0, 0), to: vec2(F32(number), 0), radius: 3 } }
}

// Frames are 10 ms apart here. A press lasts for `frames`, and the next begins `rest` frames later.
type Frames = Int where 0 <= it <= 40
data Press { frames: Frames, ends_in_second_finger: Bool, rest: Frames }

test "all but a pinch's work is done, once, in order, and within a quarter of a second" (
  presses: List<Press>,
) {
  var backlog = Backlog(), frame = 0, wanted = List<Int>()
  var strokes = List<(Work, Int)>(), flames = List<(Flame, Int)>()
  for press in presses + [Press { frames: 0, ends_in_second_finger: false, rest: 40 }] {
    is_pinch = press.ends_in_second_finger and press.frames <= 25
    backlog.hold(F64(frame * 10))
    for passed in 0..=press.frames + press.rest {
      backlog.pass_time(F64(frame * 10))
      if passed == press.frames {
        if press.ends_in_second_finger {
          backlog.interrupt(F64(frame * 10))
        } else {
          backlog.finish()
        }
      } else if passed < press.frames {
        backlog.add_stroke(work(frame))
        backlog.add_flame(flame(frame))
        if not is_pinch { wanted.push(frame) }
      }

      for due in backlog.take_strokes() { strokes.push((due, frame)) }
      if backlog.take_flame() is some(due) { flames.push((due, frame)) }
      frame += 1
    }
  }

  expect strokes.map(done => done.0) == wanted.map(work)
  expect flames.map(done => done.0) == wanted.map(flame)

  // That's by the first frame that's more than 250 ms after it was asked for.
  for k, asked in wanted {
    expect strokes[k].1 <= asked + 26 and flames[k].1 <= asked + 26
  }
}

test "a second finger goes by when it landed, though no frame has come since the first" {
  (gap, kept) = each((250.0, 0), (250.1, 1))
  var backlog = Backlog()
  backlog.hold(1000.0)
  backlog.add_stroke(work(1))
  backlog.interrupt(1000.0 + gap)
  expect backlog.take_strokes().size == kept
}

test "the mouse's flame doesn't wait for what's left of a finger's" {
  var backlog = Backlog()
  backlog.hold(0.0)
  backlog.add_flame(flame(1))
  backlog.finish()
  backlog.add_flame(flame(2))
  expect backlog.take_flame() == flame(2)
  expect backlog.take_flame() == flame(1)
}

test "cancelling a press drops its work, but not what's left of an earlier one's warming" {
  var backlog = Backlog()
  backlog.add_flame(flame(1))
  backlog.finish()
  backlog.hold(0.0)
  backlog.add_stroke(work(2))
  backlog.add_flame(flame(2))
  backlog.cancel()
  backlog.finish()
  expect backlog.take_strokes() == []
  expect backlog.take_flame() == flame(1) and backlog.take_flame() is none
}
