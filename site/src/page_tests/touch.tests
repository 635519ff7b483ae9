// Fingers on the dish: first one alone, and then a second.
import random
import test_tabs { css, wait }
import ../tools { Tool }
import ./common {
  Holder, can_undo, close_in_step, drag, figure, land, look, open_page, open_page_with, point_at,
  readings, run_for, seen_at, slide, spread,
}

with test_tabs

test "a brief tap punches one hole" {
  set_time_limit(6m)
  tab = open_page_with(:punch)
  land(tab, 72.0, 42)
  wait(40ms)
  tab.finger_up()
  wait(210ms)
  expect figure(tab, "bonds") == 13_533
}

test "a quick drag of a finger scratches its whole path" {
  set_time_limit(6m)
  tab = open_page_with(:scratch)
  land(tab, 30.0, 60)
  wait(50ms)
  slide(tab, 44.0, 60)
  wait(40ms)
  tab.finger_up()
  run_for(tab, 1s)
  look(tab)
  for x in 30..=44 { expect seen_at(tab, F64(x), 60) == "empty" }
  expect seen_at(tab, 37.0, 56) == "indigo"
}

test "a finger's work doesn't spill onto a specimen that's chosen while it waits" {
  set_time_limit(6m)
  tab = open_page_with(:punch)
  land(tab, 72.0, 42)
  tab.press("r")
  wait(300ms)
  tab.finger_up()
  expect figure(tab, "bonds") == 13_569
}

// A pixel over the upper part of the slab. With its scratches, every tool has work to do there.
fn any_pixel(edit rng: random.Rng) -> (F64, F64) {
  (F64(200 + rng.below(400)), F64(120 + rng.below(160)))
}

fn up_to(edit rng: random.Rng, most: Duration) -> Duration {
  Duration.from_ms(rng.below(most.ms() + 1))
}

// Makes some taps and drags, brief and long, which are drawn by the tool's number.
fn readings_after_strokes(tool: Tool, holder: Holder) -> List<Text> {
  began = Clock.monotonic()
  tab = open_page_with(tool)
  var rng = random.new(u64(Int(tool)))
  for slides in [0, 1, 3] {
    var at = any_pixel(edit rng)
    holder.press(tab, at)
    for _ in 0..slides {
      wait(90ms + up_to(edit rng, 30ms))
      to = (at.0 + F64(8 * (rng.below(13) - 6)), at.1 + F64(8 * (rng.below(9) - 4)))
      holder.move(tab, at, to, moves: 8)
      at = to
    }

    wait(up_to(edit rng, 100ms))
    holder.let_go(tab)

    // Atoms go on hopping until the warmth has faded.
    wait(if tool == :warm { 2400ms } else { up_to(edit rng, 100ms) })
  }

  expect figure(tab, "change") != 0
  close_in_step(tab, Clock.monotonic() - began)
}

// The mouse has no second finger to wait for, so it says what a finger's work should come to.
test "one finger leaves the same crystal as the mouse does, however it taps or drags" {
  set_time_limit(6m)
  tool = each(Tool.all)
  expect readings_after_strokes(tool, :finger) == readings_after_strokes(tool, :mouse)
}

fn readings_after_scratch(mouse_strays: Bool, clicks: Bool = false) -> List<Text> {
  tab = open_page_with(:scratch)
  land(tab, 30.0, 60)
  slide(tab, 37.0, 60)
  if mouse_strays {
    if clicks { drag(tab, 80.0, 80.0, 30) } else { point_at(tab, 80.0, 30) }
    tab.hover("Punch")
  }

  slide(tab, 44.0, 60)
  tab.finger_up()
  expect figure(tab, "change") < 0
  shown = readings(tab)
  tab.close()
  shown
}

test "a mouse that crosses the dish neither joins a finger's drag nor ends it" {
  set_time_limit(6m)
  expect readings_after_scratch(true) == readings_after_scratch(false)
}

test "a click of the mouse takes nothing from a finger's drag" {
  set_time_limit(6m)
  expect readings_after_scratch(true, clicks: true) == readings_after_scratch(false)
}

test "a pinch zooms, and doesn't carve" {
  set_time_limit(6m)
  tab = open_page()
  tab.click("Carve")
  expect tab.is_disabled("Zoom out")
  tab.finger_down(css("canvas"), 60.0, 250.0, finger: 1)
  tab.finger_down(css("canvas"), 300.0, 250.0, finger: 2)
  tab.finger_move(css("canvas"), 500.0, 250.0, finger: 2)
  tab.finger_up(finger: 1)
  tab.finger_move(css("canvas"), 400.0, 250.0, finger: 2)
  tab.finger_up(finger: 2)
  expect tab.is_enabled("Zoom out")
  expect figure(tab, "change") == 0
}

test "a pinch over the crystal zooms, and leaves no mark" {
  set_time_limit(6m)
  (tool, x, row, gap) = each(
    (Tool.punch, 72.0, 42, 100ms),
    (Tool.scratch, 72.0, 42, 100ms),
    (Tool.carve, 72.0, 42, 100ms),
    (Tool.pepper, 72.0, 42, 100ms),
    (Tool.build, 64.0, 6, 40ms),
    (Tool.warm, 47.0, 37, 240ms),
  )
  tab = open_page_with(tool)
  land(tab, x, row)
  wait(gap)
  spread(tab, x, row)
  tab.finger_up(finger: 1)
  tab.finger_up(finger: 2)
  wait(400ms)
  expect tab.is_enabled("Zoom out")
  expect figure(tab, "bonds") == 13_569 and tab.texts(css("#change")) == ["+0"]
}

test "a pinch's first finger doesn't carve, before the second lands or after it lifts" {
  set_time_limit(6m)
  tab = open_page_with(:carve)
  land(tab, 72.0, 42)
  slide(tab, 72.0, 42, right: -20.0)
  wait(200ms)
  spread(tab, 72.0, 42)
  tab.finger_up(finger: 2)
  for x in [60.0, 50.0, 40.0, 30.0] {
    slide(tab, x, 42)
    wait(250ms)
  }

  tab.finger_up(finger: 1)
  wait(300ms)
  expect figure(tab, "bonds") == 13_569
}

test "a pinch whose second finger lands in the canvas's top right corner punches no hole" {
  set_time_limit(6m)
  tab = open_page_with(:punch)
  tab.resize(1100, 680)
  wait(50ms)
  land(tab, 72.0, 42)
  tab.finger_down(css(".stage"), tab.bounding_box(css("canvas")).width - 24.0, 24.0, finger: 2)
  tab.finger_up(finger: 1)
  expect figure(tab, "bonds") == 13_569
}

test "a finger that slides off the dish still holds its press, so a pinch drops its work" {
  set_time_limit(6m)
  tab = open_page_with(:carve)
  fresh = readings(tab)
  land(tab, 72.0, 42)
  slide(tab, 72.0, -10)
  wait(100ms)
  land(tab, 90.0, 55, finger: 2)
  for finger in [1, 2] { tab.finger_up(finger: finger) }
  wait(300ms)
  expect readings(tab) == fresh and not can_undo(tab)
}

test "no touch that moves the view changes the crystal, whatever its fingers do" {
  set_time_limit(6m)
  tool = each(Tool.all)
  tab = open_page_with(tool)
  before = readings(tab)
  var rng = random.new(u64(Int(tool)))
  for gap in [0ms, up_to(edit rng, 250ms), 250ms] {
    (x, y) = any_pixel(edit rng)
    tab.finger_down(css("canvas"), x, y, finger: 1)
    wait(gap / 2)
    if rng.below(2) == 0 {
      tab.finger_move(css("canvas"), x + 30.0, y + 20.0, finger: 1)
    }

    wait(gap - gap / 2)
    tab.finger_down(css("canvas"), x + 90.0, y, finger: 2)

    // From here on, any of three fingers may land, slide or lift, as long as one stays down.
    var down = Set.of([1, 2])
    for _ in 0..8 {
      finger = 1 + rng.below(3)
      (left, top) = any_pixel(edit rng)
      if not down.has(finger) {
        tab.finger_down(css("canvas"), left, top, finger: finger)
        down.add(finger)
      } else if down.size > 1 and rng.below(2) == 0 {
        tab.finger_up(finger: finger)
        down.swap_remove(finger)
      } else {
        tab.finger_move(css("canvas"), left, top, finger: finger)
      }

      wait(up_to(edit rng, 100ms))
      expect readings(tab) == before
    }

    if rng.below(2) == 0 {
      tab.cancel_touch()
    } else {
      for finger in down { tab.finger_up(finger: finger) }
    }
  }

  wait(400ms)
  expect readings(tab) == before
}

test "a late second finger zooms, and the hole that the first one punched stays" {
  set_time_limit(6m)
  tab = open_page_with(:punch)
  land(tab, 72.0, 42)
  wait(270ms)  // That's a quarter of a second, and a frame.
  expect figure(tab, "bonds") == 13_533

  wait(730ms)
  spread(tab, 72.0, 42)
  wait(300ms)
  expect tab.is_enabled("Zoom out") and figure(tab, "bonds") == 13_533
}

test "a late second finger stops the pepper, and its gaps stay" {
  set_time_limit(6m)
  tab = open_page_with(:pepper)
  land(tab, 72.0, 42)
  wait(300ms)
  peppered = figure(tab, "change")
  spread(tab, 72.0, 42)
  wait(300ms)
  expect figure(tab, "change") == peppered < -100
}

test "a finger that lands while Space is held stops the tool, and moves the view" {
  set_time_limit(6m)
  tab = open_page_with(:pepper)
  tab.press_in(css("canvas"), "right")
  tab.key_down("space")
  wait(100ms)
  land(tab, 80.0, 44)
  peppered = figure(tab, "change")
  slide(tab, 110.0, 44)
  wait(100ms)
  expect figure(tab, "change") == peppered < 0 and tab.is_enabled("Zoom out")
}
