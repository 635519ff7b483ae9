// The page's state: the world, and what the person is doing to it.
import shading { Vec2 }
import ./heat { Flame }
import ./world { World }

pub var state = World(1)

// Where the pointer is on the plane, if it's over the canvas.
pub var pointer: Vec2? = none
pub var is_pressed = false

pub fn point_at(point: Vec2?) { @pointer = point }

pub fn press(point: Vec2) { (@pointer, @is_pressed) = (point, true) }

pub fn release() { @is_pressed = false }

pub fn step() {
  flame = if @is_pressed { @pointer.map(at => Flame { at, radius: 10, kelvin: 800 }) } else { none }
  @state.step(heat.cold, flame, 300.0)
}
