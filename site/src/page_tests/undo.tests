// Undo, once a press has ended.
import test_tabs { css, wait }
import ./common {
  can_undo, drag, expect_crystal, expect_fresh, expect_punched, figure, figures_on, land, look,
  open_page, open_page_with, open_punched_page, point_at, readings, run_for, seen_at, spare, spread,
  tap_undo,
}

with test_tabs

test "Undo takes back a punch, by its button or its keys, and while paused" {
  set_time_limit(6m)
  tab = open_page()
  for way in ["Undo", "ctrl+z", "meta+z", "paused"] {
    expect not can_undo(tab)
    if way == "paused" { tab.click("Pause") }
    tab.click("Punch")
    drag(tab, 72.0, 72.0, 42)
    expect_punched(tab)
    expect can_undo(tab)
    if way.ends_with("+z") { tab.press(way) } else { tab.click("Undo") }
    expect_fresh(tab)
  }

  expect not can_undo(tab) and tab.is_focused("Undo")
  run_for(tab, 1s)
  look(tab)
  expect seen_at(tab, 72.0, 42) == "indigo"
}

test "there's one step of Undo, and no redo" {
  set_time_limit(6m)
  tab = open_punched_page()
  drag(tab, 72.0, 72.0, 22)
  tab.press_in("Temperature", "ctrl+z")
  tab.focus("Undo")
  expect_punched(tab)
  punched = readings(tab)
  for key in ["ctrl+z", "ctrl+shift+z", "enter"] {
    tab.press(key)
    expect readings(tab) == punched and not can_undo(tab)
  }

  run_for(tab, 1s)
  look(tab)
  expect seen_at(tab, 72.0, 42) == "empty" and seen_at(tab, 72.0, 22) == "indigo"
}

test "a drag of twenty moves is undone at once" {
  set_time_limit(6m)
  tab = open_page_with(:carve)
  for row in [14, 20, 26] { drag(tab, 2.0, 126.0, row) }
  tab.click("Build")
  heaped = (readings(tab), spare(tab))
  tab.click("Carve")
  drag(tab, 2.0, 126.0, 32, moves: 20)
  tab.click("Build")
  expect spare(tab) != heaped.1
  tab.click("Undo")
  expect (readings(tab), spare(tab)) == heaped
}

test "a press that changes its tool is still one press, which one Undo takes back" {
  set_time_limit(6m)
  tab = open_page_with(:punch)
  point_at(tab, 72.0, 42)
  tab.pointer_down()
  tab.press("4")
  point_at(tab, 72.0, 58)
  tab.pointer_up()
  expect_crystal(tab, (13_525, 3, 2), 726)
  tab.click("Undo")
  expect_fresh(tab)
  expect not can_undo(tab)
}

test "Undo takes back a line of Build, and a second of Pepper" {
  set_time_limit(6m)
  tab = open_page_with(:build)
  drag(tab, 10.0, 60.0, 4)
  expect figure(tab, "pieces") == 3
  tab.click("Undo")
  expect_fresh(tab)

  tab.click("Pepper")
  point_at(tab, 72.0, 42)
  tab.pointer_down()
  wait(1s)
  tab.pointer_up()
  expect figure(tab, "change") < -100
  tab.click("Undo")
  expect_fresh(tab)
}

test "Undo fills a punched hole, and keeps the healing that came after it" {
  set_time_limit(6m)
  tab = open_punched_page()
  tab.click("Warm")
  point_at(tab, 32.0, 46)
  tab.pointer_down()
  wait(3s)
  tab.pointer_up()
  wait(3s)
  (bonds, holes, pieces) = figures_on(tab)
  chart = tab.attribute(css(".chart polyline"), "points")
  expect bonds > 13_533
  tab.click("Undo")
  expect_crystal(tab, (bonds + 36, holes - 1, pieces), 577)

  // Only the chart's end has followed Bonds, so the same punch brings the same line back.
  tab.click("Punch")
  drag(tab, 72.0, 72.0, 42)
  expect tab.attribute(css(".chart polyline"), "points") == chart
}

test "neither a punch of empty space nor a pinch uses up the step, and the view stays" {
  set_time_limit(6m)
  tab = open_punched_page()
  drag(tab, 64.0, 64.0, 6)
  land(tab, 40.0, 50)
  wait(100ms)
  spread(tab, 40.0, 50)
  for finger in [1, 2] { tab.finger_up(finger: finger) }
  tab.click("Undo")
  expect_fresh(tab)
  expect tab.is_enabled("Zoom out")
}

test "Undo takes back just a Build over spare atoms, even after presses that changed nothing" {
  set_time_limit(6m)
  tab = open_punched_page()
  tab.click("Build")
  drag(tab, 20.0, 40.0, 87)
  expect_crystal(tab, (13_533, 4, 2), 596)
  if each(false, true) {
    drag(tab, 20.0, 40.0, 87)
    tab.click("Punch")
    drag(tab, 64.0, 64.0, 6)
  }

  tab.click("Undo")
  expect_punched(tab)
  expect not can_undo(tab)
}

test "Build over solid crystal changes nothing, so Undo takes back the press before it" {
  set_time_limit(6m)
  tab = open_punched_page()
  tab.click("Build")
  drag(tab, 55.0, 65.0, 20)
  expect_punched(tab)
  tab.click("Undo")
  expect_fresh(tab)
  expect not can_undo(tab)
}

test "a third finger's tap on Undo takes back the press that a late second finger ended" {
  set_time_limit(6m)
  tab = open_page_with(:punch)
  land(tab, 72.0, 42)
  wait(400ms)
  land(tab, 90.0, 55, finger: 2)
  expect figures_on(tab) == (13_533, 4, 2)
  tap_undo(tab, 3)
  expect figures_on(tab) == (13_569, 3, 2)

  for finger in [1, 2] { tab.finger_up(finger: finger) }
  wait(300ms)
  expect figures_on(tab) == (13_569, 3, 2)
}

test "Run, Before and a new specimen leave nothing to undo" {
  set_time_limit(6m)
  tab = open_punched_page()
  for button in ["Pause", "Run", "Stop"] { tab.click(button) }
  expect not can_undo(tab)
  tab.press("ctrl+z")
  expect_punched(tab)

  tab.click("Carve")
  for (button, figures) in [
    ("Before run 1", (13_533, 4, 2)),
    ("After run 1", (13_533, 4, 2)),
    ("Wires", (12_557, 6, 2)),
    ("r", (12_557, 6, 2)),
  ] {
    drag(tab, 64.0, 70.0, 87)
    expect can_undo(tab)
    if button == "r" { tab.press(button) } else { tab.click(button) }
    expect not can_undo(tab)
    tab.press("ctrl+z")
    expect figures_on(tab) == figures
  }
}
