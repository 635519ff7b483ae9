// Carries out what the pointers on the dish ask for, whether that's a mouse, a finger or the keys.
import shading { Vec2 }
import ./bench
import ./hand { Hand, Intent }
import ./lens

// A pointer's event, with the points of the plane that it has come `from` and is now `at`.
pub data Pointer { event: PointerEvent, from: Vec2, at: Vec2 }

var hand = Hand()

// A pointer may still be down when its press has ended.
pub live is_any_down = @hand.is_down()

pub fn is_holder(id: Int) -> Bool { @hand.holder == id }

// A mouse or a finger goes by pixels, in the view as it is now.
pub fn of(event: PointerEvent) -> Pointer {
  (x, y) = @hand.last_pixel
  Pointer {
    event,
    from: lens.shown.point_under(x, y),
    at: lens.shown.point_under(event.x, event.y),
  }
}

pub fn press(pointer: Pointer) { obey(@hand.press(pointer.event), pointer) }

pub fn move(pointer: Pointer) { obey(@hand.move(pointer.event), pointer) }

pub fn lift(pointer: Pointer) { obey(@hand.lift(pointer.event), pointer) }

pub fn leave(pointer: Pointer) { obey(@hand.leave(pointer.event), pointer) }

fn obey(intent: Intent?, pointer: Pointer) {
  asked = intent else return
  Pointer { event, from, at } = pointer
  match asked {
    :press => bench.begin_press(at, if event.touch { event.time_stamp } else { none })
    :move => bench.move(from, at)
    :release => bench.release()
    :leave => bench.leave()
    :interrupt => bench.interrupt(event.time_stamp)
    :pan(motion) => lens.move_view(motion)
  }
}
