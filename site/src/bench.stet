// The page's state: the lab, and what the person is doing to it.
import shading { Vec2, vec2 }
import ./backlog { Backlog, Work }
import ./heat { Flame }
import ./lab { Lab }
import ./recipe { Recipe }
import ./results { Sample }
import ./ring { Ring }
import ./rover { Rover }
import ./settings
import ./specimens { Specimen }
import ./tools { Stroke, Tool }

part bench/pressing

pub var lab = Lab(1)
pub var tool = Tool.warm

// Where the pointer is on the plane, if it's over the canvas.
var pointer: Vec2? = none

// It starts on the longest scratch.
var roamer = Rover(vec2(32, 40), 1)

var is_touring = true

pub live is_running = @lab.run() is not none
pub live can_undo = @lab.can_undo()

live radius = radius_of(@tool)
pub live ring = @pointer.map(at => Ring { at, radius: @radius })

fn radius_of(choice: Tool) -> F32 { choice.radius * F32(settings.size_percent) / 100 }

fn flame_at(at: Vec2) -> Flame {
  Flame { at, radius: radius_of(:warm), kelvin: settings.flame }
}

pub fn step() {
  if settings.flame_roams and settings.pace != :paused { @roamer.step(@lab.world.lattice) }
  hold_tool()

  held = @backlog.take_flame()
  flame = if settings.flame_roams { flame_at(@roamer.at) } else { held }
  @lab.step(settings.oven, flame, settings.pace.ticks)
}

pub fn choose(specimen: Specimen) {
  end_tour()
  end_press(:crystal_replaced)
  @lab.load(specimen)
}

// A page that's only being watched shows each specimen in turn. That ends for good at the first
// touch, key or move of the view, so nothing that someone's carving or watching is swept away.
task tour {
  run while @is_touring

  loop {
    await sleep(45s)
    @lab.load(@lab.world.specimen.next())
  }
}

pub fn end_tour() { @is_touring = false }

pub fn start_run(recipe: Recipe) {
  if @is_running { return }
  end_tour()
  settings.stop_roaming()
  end_press(:run_starting)
  settings.turn_oven_off()
  @lab.start(recipe)
}

pub fn stop_run() { @lab.stop() }

pub fn bring_back(sample: Sample) {
  if @is_running { return }
  settings.stop_roaming()
  settings.turn_oven_off()
  end_press(:crystal_replaced)
  @lab.bring_back(sample)
}
