// Heat treatments: the recipe, a run's progress, and what a run locks.
import test_tabs { css, open_tab, wait }
import ../tools { Tool }
import ./common {
  Holder, close_in_step, drag, figure, figures_on, land, open_page, open_page_with, pixel_of,
  point_at, progress, readings, recipe_on, row_on, set_recipe,
}

with test_tabs

test "the presets fill in the recipe, which offers each value in its ranges and no other" {
  tab = open_tab("/")
  set_recipe(tab, 300, 50_000, 200_000)
  expect recipe_on(tab) == ["300", "50000", "200000"]
  tab.click("Slow cool")
  expect recipe_on(tab) == ["2400", "5000", "50000"]
  tab.click("Quench")
  expect recipe_on(tab) == ["2400", "5000", "0"]

  expect tab.texts(css(".recipe option"))
    == List.filled_by(106, k => "{(300 + 20 * k).with_commas()} K")
      + List.filled_by(50, k => "{(1000 + 1000 * k).with_commas()}")
      + List.filled_by(201, k => "{(1000 * k).with_commas()}")
}

test "Run ends the tour and the roaming, turns the oven off, and locks all that could meddle" {
  tab = open_tab("/")
  tab.type("Oven", "800")
  tab.click("Run")
  expect progress(tab) == ["2,400 K", "0 of 5,000 ticks"]
  expect tab.value("Oven") == "20" and not tab.is_checked("Let the flame roam")
  expect tab.has_text(css("#tool-hint"), "A run locks the tools")

  locked = Tool.all.map(tool => Text(tool.title))
    + ["Flame", "Oven", "Tool size", "Let the flame roam", "Quench", "Slow cool"]
    + ["Temperature", "Hold (ticks)", "Cooling (ticks)"]
  expect locked.all(control => tab.is_disabled(control))
  expect tab.attribute("Run", "aria-disabled") == "true"
  for control in ["Pause", "Slow", "Show bonds", "Zoom in", "How it works"] {
    expect tab.is_enabled(control)
  }

  tab.press("3")
  wait(46s)
  expect tab.texts(css("[aria-pressed=true]")) == ["Scratches", "Warm", "Fast"]

  tab.click("Stop")
  expect progress(tab) == [] and locked.all(control => tab.is_enabled(control))
  expect not tab.has_text(css("#tool-hint"), "A run locks the tools")
}

test "a run shows its temperature and its ticks, which follow the pace" {
  set_time_limit(6m)
  tab = open_page()
  tab.click("Slow")
  set_recipe(tab, 400, 1000, 2000)
  tab.click("Run")

  // A test's frames are 16 ms apart, and the stage then takes 19 steps in every 20 frames.
  wait(960ms)
  expect progress(tab) == ["400 K", "684 of 3,000 ticks"]
  wait(960ms)
  tab.press("p")
  expect progress(tab) == ["330 K", "1,368 of 3,000 ticks"]

  paused = readings(tab)
  wait(500ms)
  expect progress(tab) == ["330 K", "1,368 of 3,000 ticks"] and readings(tab) == paused

  tab.click("Fast")
  wait(300ms)
  expect progress(tab) == []
}

test "no mouse, finger or key cuts during a run, then or later" {
  set_time_limit(6m)
  tab = open_page_with(:punch)
  tab.click("Pause")
  tab.click("Slow cool")
  tab.click("Run")
  drag(tab, 72.0, 72.0, 42)
  land(tab, 40.0, 50)
  tab.finger_up()
  tab.focus(css("canvas"))
  for key in ["right", "space"] { tab.press(key) }
  wait(300ms)
  expect figures_on(tab) == (13_569, 3, 2)

  // This finger's work would still be waiting when the run stops.
  land(tab, 72.0, 42)
  tab.press_in("Stop", "enter")
  wait(300ms)
  tab.finger_up()
  expect figures_on(tab) == (13_569, 3, 2)
  expect row_on(tab, 1) == [
    "1. Scratches Stopped at 0 ticks",
    "2,400 K, hold 5,000, cool 50,000",
    "13,569 → 13,569",
    "3 → 3",
    "2 → 2",
  ]

  drag(tab, 72.0, 72.0, 42)
  expect figures_on(tab) == (13_533, 4, 2)
}

test "a press that spans a run's start or its end does nothing once it's over" {
  set_time_limit(6m)
  (tool, presses_first) = (each(Tool.carve, Tool.pepper), each(true, false))
  tab = open_page_with(tool)
  tab.click("Pause")
  point_at(tab, 10.0, 10)  // No atom is within reach here.
  if presses_first { tab.pointer_down() }
  tab.press_in("Run", "enter")
  if not presses_first { tab.pointer_down() }
  tab.press_in("Stop", "enter")
  point_at(tab, 72.0, 42)
  wait(100ms)
  expect progress(tab) == [] and figure(tab, "change") == 0
}

// The run is stopped before its first step, so what's shown is what it began with.
fn readings_at_start(tool: Tool, holder: Holder) -> List<Text> {
  began = Clock.monotonic()
  tab = open_page_with(tool)
  tab.type("Flame", "2400")
  holder.press(tab, pixel_of(tab, 47.0, 37.0))
  wait(150ms)
  for button in ["Run", "Stop"] { tab.press_in(button, "enter") }
  wait(300ms)
  expect figure(tab, "change") != 0
  close_in_step(tab, Clock.monotonic() - began)
}

test "Run first does a finger's waiting work, so it starts from what the mouse would have left" {
  set_time_limit(6m)
  tool = each(Tool.punch, Tool.pepper, Tool.warm)
  expect readings_at_start(tool, :finger) == readings_at_start(tool, :mouse)
}
