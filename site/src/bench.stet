// The page's state: the world, and what the person is doing to it.
import shading { Vec2, vec2 }
import ./heat { Flame }
import ./ring { Ring }
import ./rover { Rover }
import ./settings
import ./specimens { Specimen }
import ./tools { Stroke, Tool }
import ./world { World }

pub var state = World(1)
pub var tool = Tool.warm

// Where the pointer is on the plane, if it's over the canvas.
var pointer: Vec2? = none
var is_pressed = false

// It starts on the longest scratch.
var roamer = Rover(vec2(32, 40), 1)

var is_touring = true

live radius = radius_of(@tool)
pub live reach = @pointer.map(at => Ring { at, radius: @radius })

fn radius_of(choice: Tool) -> F32 { choice.radius * F32(settings.size_percent) / 100 }

pub fn choose(specimen: Specimen) {
  end_tour()
  @state.load(specimen)
}

// A page that's only being watched shows each specimen in turn. That ends for good at the first
// touch or key, so nobody's carving is swept away.
task tour {
  run while @is_touring

  loop {
    await sleep(45s)
    @state.load(@state.specimen.next())
  }
}

pub fn end_tour() { @is_touring = false }

pub fn pick(choice: Tool) { @tool = choice }

pub fn press(point: Vec2) {
  settings.stop_roaming()
  (@pointer, @is_pressed) = (point, true)
  use_tool(point, point)
}

pub fn move_to(point: Vec2) {
  if @is_pressed and @tool.timing == :drag { use_tool(@pointer else point, point) }
  @pointer = point
}

pub fn release() { @is_pressed = false }

pub fn leave() { (@pointer, @is_pressed) = (none, false) }

fn use_tool(from: Vec2, to: Vec2) { @state.apply(@tool, Stroke { from, to, radius: @radius }) }

fn flame() -> Flame? {
  is_held = @is_pressed and @tool == :warm
  at = if settings.flame_roams { @roamer.at } else if is_held { try @pointer } else { return none }
  Flame { at, radius: radius_of(:warm), kelvin: settings.flame }
}

pub fn step() {
  if settings.flame_roams and settings.pace != :paused { @roamer.step(@state.lattice) }
  if @is_pressed and @tool.timing == :hold and @pointer is some(at) { use_tool(at, at) }
  @state.step(settings.oven, flame(), settings.pace.tries)
}
