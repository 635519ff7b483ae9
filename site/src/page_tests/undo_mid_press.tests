// Undo or a new specimen, while the mouse, a finger or Space is still down.
import test_tabs { BrowserTab, css, wait }
import ./common {
  Holder, can_undo, drag, expect_fresh, expect_punched, figure, figures_on, land, open_page,
  open_page_with, open_punched_page, pixel_of, point_at, readings, slide, tap_undo,
}

with test_tabs

test "Undo during a drag ends it and takes it back, and the next one carves as usual" {
  set_time_limit(6m)
  tab = open_page_with(:carve)
  point_at(tab, 2.0, 20)
  tab.pointer_down()
  point_at(tab, 64.0, 20)
  expect figure(tab, "change") < 0
  tab.press("ctrl+z")
  point_at(tab, 126.0, 20)
  tab.pointer_up()
  expect not can_undo(tab)
  expect_fresh(tab)

  tab.click("Carve")
  drag(tab, 2.0, 126.0, 20)
  expect figure(tab, "change") < 0 and can_undo(tab)
}

test "R ends a drag, with or without Undo after it, and the next one carves as usual" {
  set_time_limit(6m)
  tab = open_page_with(:carve)
  point_at(tab, 20.0, 20)
  tab.pointer_down()
  point_at(tab, 50.0, 20)
  tab.press("r")
  if each(true, false) { tab.press("ctrl+z") }
  point_at(tab, 90.0, 20)
  tab.pointer_up()
  expect not can_undo(tab)
  expect_fresh(tab)

  tab.click("Carve")
  drag(tab, 20.0, 90.0, 20)
  expect figure(tab, "change") < 0 and can_undo(tab)
}

test "Undo ends a press of Space, but not a press of Warm" {
  set_time_limit(6m)
  tab = open_page_with(:pepper)
  tab.press_in(css("canvas"), "right")
  tab.key_down("space")
  wait(100ms)
  expect figure(tab, "change") < 0
  tab.press("ctrl+z")
  tab.key_repeat("space")
  wait(100ms)
  tab.key_up("space")
  expect_fresh(tab)

  tab.click("Punch")
  drag(tab, 72.0, 72.0, 42)
  tab.click("Warm")
  point_at(tab, 47.0, 37)
  tab.pointer_down()
  tab.press("ctrl+z")
  expect figures_on(tab) == (13_569, 3, 2)
  wait(1s)
  expect figure(tab, "change") > 15 and not can_undo(tab)
}

test "Undo ends a press that began as Warm, as soon as another tool has been chosen" {
  set_time_limit(6m)
  tab = open_punched_page()
  tab.click("Warm")
  point_at(tab, 64.0, 6)
  tab.pointer_down()
  for key in ["4", "ctrl+z"] { tab.press(key) }
  point_at(tab, 64.0, 30)
  tab.pointer_up()
  expect figures_on(tab) == (13_533, 4, 2) and can_undo(tab)
}

test "Undo ends a press that began as Carve, even once Warm has been chosen" {
  set_time_limit(6m)
  tab = open_punched_page()
  tab.click("Carve")
  point_at(tab, 30.0, 20)
  tab.pointer_down()
  point_at(tab, 50.0, 20)
  expect figures_on(tab) == (13_476, 4, 2)
  for key in ["1", "ctrl+z"] { tab.press(key) }
  expect figures_on(tab) == (13_533, 4, 2) and not can_undo(tab)

  undone = readings(tab)
  point_at(tab, 47.0, 37)
  wait(1s)
  expect readings(tab) == undone
}

test "Undo drops a finger's waiting work, and leaves the press before it alone" {
  set_time_limit(6m)
  tab = open_punched_page()
  tab.click(each("Punch", "Carve", "Pepper"))
  land(tab, 72.0, 22)
  wait(100ms)
  for key in ["ctrl", "z"] { tab.key_down(key) }
  tab.key_repeat("z")
  for key in ["z", "ctrl"] { tab.key_up(key) }
  wait(300ms)
  slide(tab, 60.0, 22)
  tab.finger_up()
  expect_punched(tab)
  tab.click("Undo")
  expect_fresh(tab)
}

test "a click on Undo while Space is held takes back that press, and not the one before" {
  set_time_limit(6m)
  tab = open_punched_page()
  point_at(tab, 64.0, 6)
  tab.key_down("space")
  tab.click("Undo")
  tab.key_repeat("space")
  tab.key_up("space")
  expect figures_on(tab) == (13_533, 4, 2) and can_undo(tab)
  tab.click("Undo")
  expect figures_on(tab) == (13_569, 3, 2)
}

test "a tap on Undo takes back the press that another finger or the mouse is making, and no more" {
  set_time_limit(6m)
  tab = open_page_with(:carve)
  land(tab, 72.0, 42)
  wait(300ms)
  expect figure(tab, "change") < 0
  tap_undo(tab, 2)
  slide(tab, 60.0, 42)
  tab.finger_up()
  expect figures_on(tab) == (13_569, 3, 2) and tab.is_disabled("Zoom out")

  // The mouse's press is in empty space, so the hole is still there to undo.
  tab.click("Punch")
  for by_key in [true, false] {
    drag(tab, 72.0, 72.0, 42)
    point_at(tab, 64.0, 6)
    tab.pointer_down()
    tab.tap("Undo")
    tab.pointer_up()
    expect figures_on(tab) == (13_533, 4, 2)
    if by_key { tab.press_in("Undo", "enter") } else { tab.tap("Undo") }
    expect figures_on(tab) == (13_569, 3, 2)
  }
}

test "Undo heeds each tap of a second finger, whichever finger lifts first" {
  set_time_limit(6m)
  tab = open_punched_page()
  land(tab, 64.0, 6)
  for figures in [(13_533, 4, 2), (13_569, 3, 2)] {
    tap_undo(tab, 2)
    expect figures_on(tab) == figures
  }

  tab.finger_up()
  tab.click("Carve")
  land(tab, 40.0, 22)
  slide(tab, 70.0, 22)
  wait(300ms)
  expect figure(tab, "change") < 0
  tab.finger_down("Undo", 10.0, 10.0, finger: 2)
  for finger in [1, 2] { tab.finger_up(finger: finger) }
  expect_fresh(tab)
}

// Moves down the middle of the dish from one row to another, and waits for a finger's work to show.
fn descend(tab: BrowserTab, holder: Holder, from_row: F64, to_row: F64) {
  holder.hold_on(tab)
  holder.move(tab, pixel_of(tab, 64.0, from_row), pixel_of(tab, 64.0, to_row))
  if holder == :finger { wait(270ms) }
}

type Ending = click | tap | keys | enter | start_over | specimen

fn Ending.end(self, tab: BrowserTab) {
  match self {
    :click => tab.click("Undo")
    :tap => tap_undo(tab, 2)
    :keys => tab.press("ctrl+z")
    :enter => tab.press_in("Undo", "enter")
    :start_over => tab.press("r")
    :specimen => tab.press_in("Scratches", "enter")
  }
}

test "however a press is held, Undo or a specimen ends it, and Undo takes back no other" {
  set_time_limit(6m)
  (holder, first_key) = (each(Holder.all), each("1", "4"))
  tab = open_page()
  for ending in Ending.all {
    // The mouse can't click while it's held, and Space lets go when the focus leaves the dish.
    if (holder, ending) is (:mouse, :click) | (:space, :enter) { continue }
    for cuts in [false, true] {
      for key in ["r", "3"] { tab.press(key) }
      fresh = readings(tab)
      drag(tab, 72.0, 72.0, 42)
      punched = readings(tab)

      // The press is just above the slab, where Carve reaches no atom.
      tab.press(first_key)
      point_at(tab, 64.0, 9)
      holder.press(tab, pixel_of(tab, 64.0, 9.0))
      tab.press("4")
      if cuts { descend(tab, holder, 9.0, 13.0) }
      expect (readings(tab) != punched) == cuts

      ending.end(tab)
      descend(tab, holder, if cuts { 13.0 } else { 9.0 }, 17.0)
      holder.let_go(tab)
      is_undo = ending is not :start_over | :specimen
      expect readings(tab) == if is_undo { punched } else { fresh }
      expect can_undo(tab) == (is_undo and not cuts)
    }
  }
}
