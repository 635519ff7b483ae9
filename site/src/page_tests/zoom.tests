// Moving the view with the mouse, the zoom buttons or the window, which cuts nothing.
import test_tabs { css, wait }
import ../tools { Tool }
import ./common { close_in_step, figure, open_page, open_page_with, point_at, readings, turn_wheel }

with test_tabs

test "the wheel zooms in and out, and leaves no mark with any tool" {
  set_time_limit(6m)
  tab = open_page()
  before = readings(tab)
  for tool in Tool.all {
    tab.click(tool.title)

    // Every tool has work to do here, beside a scratch.
    point_at(tab, 47.0, 37)
    turn_wheel(tab, -300.0)
    wait(50ms)
    expect tab.is_enabled("Zoom out")
    tab.scroll_by(css("canvas"), 120.0, 0.0)
    point_at(tab, 60.0, 30)
    for _ in 0..4 { turn_wheel(tab, 300.0) }
    wait(50ms)
    expect tab.is_disabled("Zoom out") and readings(tab) == before
  }
}

test "the right button, which moves the view, doesn't punch where the left one does" {
  set_time_limit(6m)
  tab = open_page_with(:punch)
  tab.right_click(css("canvas"))
  wait(50ms)
  expect figure(tab, "change") == 0

  tab.click(css("canvas"))
  expect figure(tab, "change") < 0
}

type ViewChange = wheel | button | window

// Presses close up, shifts the view so that the pointer is far from there, and drags a little way.
fn readings_after_shift(tool: Tool, change: ViewChange, lets_go: Bool) -> List<Text> {
  tab = open_page_with(tool)
  for _ in 0..2 { tab.click("Zoom in") }
  tab.point_at(css("canvas"), 200.0, 150.0)
  tab.pointer_down()
  if lets_go { tab.pointer_up() }
  pressed = readings(tab)
  match change {
    :wheel => for _ in 0..6 { turn_wheel(tab, 300.0) }
    :button => for _ in 0..2 { tab.press_in("Zoom out", "enter") }
    :window => tab.resize(1688, 760)
  }

  wait(50ms)
  expect readings(tab) == pressed
  expect tab.is_disabled("Zoom out") == (change != :window)

  if lets_go { tab.pointer_down() }
  tab.point_at(css("canvas"), 230.0, 150.0)
  tab.pointer_up()
  shown = readings(tab)
  expect shown != pressed
  tab.close()
  shown
}

test "shifting the view during a drag cuts nothing between the old place and the new" {
  set_time_limit(6m)
  (tool, change) = each(
    (Tool.carve, ViewChange.wheel),
    (Tool.scratch, ViewChange.button),
    (Tool.carve, ViewChange.window),
  )
  expect readings_after_shift(tool, change, false) == readings_after_shift(tool, change, true)
}

fn readings_after_holding(tool: Tool, turns_wheel: Bool) -> List<Text> {
  began = Clock.monotonic()
  tab = open_page_with(tool)
  for _ in 0..2 { tab.click("Zoom in") }
  tab.point_at(css("canvas"), 200.0, 150.0)
  tab.pointer_down()
  for _ in 0..6 {
    wait(48ms)
    if turns_wheel { turn_wheel(tab, 300.0) }
  }

  tab.pointer_up()
  expect figure(tab, "change") != 0 and tab.is_disabled("Zoom out") == turns_wheel
  close_in_step(tab, Clock.monotonic() - began)
}

test "a tool that's held still does the same work, whether or not the wheel turns" {
  set_time_limit(6m)
  tool = each(Tool.warm, Tool.pepper, Tool.punch)
  expect readings_after_holding(tool, true) == readings_after_holding(tool, false)
}
