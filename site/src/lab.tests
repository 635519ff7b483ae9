import shading { vec2 }
import ./plane
import ./recipe { quench, slow_cool }

// These are the ticks in a step at the page's paces.
const slow_pace = 12.0
const fast_pace = 250.0

// The ticket's punch, at a tool size of 90%.
const punch_at = vec2(72, 42 * plane.row_height)
const punch = Stroke { from: punch_at, to: punch_at, radius: 4.5 }

fn Lab.is_all_at(self, kelvin: Kelvin) -> Bool { @world.heat.kelvins.all(other => other == kelvin) }

test "at the slow pace, a run holds and then cools on time, through a minute's pause" {
  set_time_limit(2m)
  var lab = Lab(1), steps = 0
  lab.start(Recipe { kelvin: 1000, hold: 3000, cooling: 6000 })
  while lab.run is some(run) {
    ticks = run.ticks()
    expect ticks == steps * 12
    if ticks <= 3000 { expect lab.is_all_at(1000) }
    if ticks == 6000 {
      expect lab.is_all_at(510)
      paused = copy lab
      for _ in 0..3600 { lab.step(cold, none, 0.0) }
      expect lab.run == paused.run and lab.world.lattice == paused.world.lattice
      expect lab.is_all_at(510)
    }

    lab.step(cold, none, slow_pace)
    steps += 1
  }

  // That's 12.5 seconds.
  expect steps == 750 and lab.is_all_at(20)
}

test "the tools, the flame, the oven and a second Run make no difference to a run" {
  var left_alone = Lab(1), meddled = Lab(1)
  left_alone.start(slow_cool)
  meddled.start(slow_cool)
  for tool in Tool.all {
    meddled.apply(tool, punch)
    meddled.start(quench)
    meddled.step(1000, Flame { at: punch_at, radius: 10, kelvin: 2400 }, slow_pace)
    left_alone.step(cold, none, slow_pace)
    expect meddled == left_alone
  }
}

test "Stop or a new specimen ends a run at 20 K, and then nothing moves" {
  loads = each(false, true)
  var lab = Lab(1)
  lab.start(slow_cool)
  for _ in 0..5 { lab.step(cold, none, fast_pace) }
  if loads { lab.load(:wires) } else { lab.stop() }
  expect lab.run is none and lab.is_all_at(20)

  stopped = lab.world.lattice
  for _ in 0..60 { lab.step(cold, none, fast_pace) }
  expect lab.world.lattice == stopped
}

test "Stop leaves a warm dish warm when there's no run" {
  var lab = Lab(1)
  lab.step(800, none, slow_pace)
  warm = copy lab
  lab.stop()
  expect lab == warm
}
