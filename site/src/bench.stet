// The page's state: the lab, and what the person is doing to it.
import shading { Vec2, vec2 }
import ./backlog { Backlog, Work }
import ./heat { Flame }
import ./lab { Lab }
import ./recipe { Recipe }
import ./results { Sample }
import ./ring { Ring }
import ./rover { Rover }
import ./settings
import ./specimens { Specimen }
import ./tools { Stroke, Tool }

pub var lab = Lab(1)
pub var tool = Tool.warm

// Where the pointer is on the plane, if it's over the canvas.
var pointer: Vec2? = none
var is_pressed = false
var pending = Backlog()

// It starts on the longest scratch.
var roamer = Rover(vec2(32, 40), 1)

var is_touring = true

// Undo knows of a press for just as long as it's held, from when its tool is any but Warm.
tested claim if @is_pressed { @tool == :warm or @lab.press is not none } else { @lab.press is none }

pub live is_running = @lab.run is not none
pub live can_undo = @lab.can_undo()

live radius = radius_of(@tool)
pub live reach = @pointer.map(at => Ring { at, radius: @radius })

fn radius_of(choice: Tool) -> F32 { choice.radius * F32(settings.size_percent) / 100 }

pub fn choose(specimen: Specimen) {
  end_tour()
  drop_press()
  @lab.load(specimen)
}

// Ends any press, and drops the work that was meant for a crystal that's going.
fn drop_press() { (@is_pressed, @pending) = (false, Backlog()) }

// A page that's only being watched shows each specimen in turn. That ends for good at the first
// touch, key or move of the view, so nothing that someone's carving or watching is swept away.
task tour {
  run while @is_touring

  loop {
    await sleep(45s)
    @lab.load(@lab.world.specimen.next())
  }
}

pub fn end_tour() { @is_touring = false }

pub fn start_run(recipe: Recipe) {
  if @is_running { return }
  end_tour()
  settings.stop_roaming()

  // A finger's warming lags behind it, so what's left of that is played out now.
  release()
  while @pending.take_flame() is some(flame) {
    @lab.step(settings.oven, flame, settings.pace.tries)
  }

  settings.turn_oven_off()
  @lab.start(recipe)
}

pub fn stop_run() { @lab.stop() }

pub fn bring_back(sample: Sample) {
  if @is_running { return }
  settings.stop_roaming()
  settings.turn_oven_off()
  drop_press()
  @lab.bring_back(sample)
}

pub fn undo() {
  if @lab.press is not none {
    @is_pressed = false
    @pending.cancel()
  }

  @lab.undo()
}

pub fn pick(choice: Tool) {
  if @is_running { return }
  @tool = choice
  if @is_pressed { @lab.begin_press(choice) }
}

// A press that begins during a run leaves no work waiting, and isn't taken up when the run ends.
pub fn press(point: Vec2) {
  settings.stop_roaming()

  // A browser may never report that the last press was let go, as with Space while ⌘ is down.
  @lab.end_press()
  (@pointer, @is_pressed) = (point, not @is_running)
  if @is_pressed { use_tool(point, point) }
}

// A finger's press, whose work waits to see whether a second finger is coming.
pub fn touch(point: Vec2, now: F64) {
  @pending.hold(now)
  press(point)
}

pub fn move(from: Vec2, to: Vec2) {
  if @is_pressed and @tool.timing == :drag { use_tool(from, to) }
  @pointer = to
}

pub fn release() {
  @is_pressed = false
  @pending.finish()
  catch_up()
}

// The press gives way to moving the view.
pub fn interrupt(now: F64) {
  leave()
  @pending.interrupt(now)
  catch_up()
}

pub fn pass_time(now: F64) {
  @pending.pass_time(now)
  catch_up()
}

pub fn leave() {
  (@pointer, @is_pressed) = (none, false)
  catch_up()
}

fn use_tool(from: Vec2, to: Vec2) {
  // Undo has to know of a finger's press while all of its work is still waiting.
  @lab.begin_press(@tool)
  @pending.add_stroke(Work { tool: @tool, stroke: Stroke { from, to, radius: @radius } })
  catch_up()
}

fn catch_up() {
  for work in @pending.take_strokes() { @lab.apply(work.tool, work.stroke) }
  if not @is_pressed { @lab.end_press() }
}

fn flame_at(at: Vec2) -> Flame {
  Flame { at, radius: radius_of(:warm), kelvin: settings.flame }
}

pub fn step() {
  if settings.flame_roams and settings.pace != :paused { @roamer.step(@lab.world.lattice) }
  if @is_pressed and @tool.timing == :hold and @pointer is some(at) {
    if @tool == :warm { @pending.add_flame(flame_at(at)) } else { use_tool(at, at) }
  }

  held = @pending.take_flame()
  flame = if settings.flame_roams { flame_at(@roamer.at) } else { held }
  @lab.step(settings.oven, flame, settings.pace.tries)
}
