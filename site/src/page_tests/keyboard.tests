// The shortcuts, and the keys that work the dish.
import random
import test_tabs { BrowserTab, css, open_tab, wait }
import extra/gestures
import ../tools { Tool }
import ./common {
  Holder, close_in_step, expect_crystal, figure, look, open_page, open_page_with, pixel_of,
  point_at, readings, run_for, turn_wheel,
}

with test_tabs

test "keys pick a tool, pause, and show the bonds" {
  tab = open_tab("/")
  tab.click("Slow")
  for key in ["3", "p", "b"] { tab.press(key) }
  expect tab.texts(css("[aria-pressed=true]")) == ["Scratches", "Punch", "Pause"]
  expect tab.is_checked("Show bonds")

  tab.press("p")
  expect tab.texts(css("aside [aria-pressed=true]")) == ["Slow"]
}

test "the keyboard alone can reach the dish, and punch a hole" {
  set_time_limit(6m)
  tab = open_page()
  tab.focus("How it works")
  for key in ["3", "tab", "right", "space"] { tab.press(key) }
  expect figure(tab, "change") < 0
}

// Drags from the middle of the canvas across the longest scratch, 10 pixels at a time, and then
// moves on without pressing.
fn readings_after_path(tool: Tool, holder: Holder) -> List<Text> {
  began = Clock.monotonic()
  tab = open_page_with(tool)

  // The page measures its canvas in whole pixels.
  box = tab.bounding_box(css("canvas"))
  var at = (box.width.round() / 2.0, box.height.round() / 2.0)
  tab.focus(css("canvas"))
  for k, way in "left left left up up up up up up up up right down right".words().list() {
    from = at
    at.0 += F64(10 * (Int(way == "right") - Int(way == "left")))
    at.1 += F64(10 * (Int(way == "down") - Int(way == "up")))
    holder.move(tab, from, at)
    match k {
      0 => holder.press(tab, at)
      4 => holder.hold_on(tab)
      12 => holder.let_go(tab)
      else => {}
    }

    wait(16ms)
  }

  expect figure(tab, "change") != 0
  close_in_step(tab, Clock.monotonic() - began)
}

test "the keyboard leaves the same crystal as the mouse does, with every tool" {
  set_time_limit(6m)
  tool = each(Tool.all)
  expect readings_after_path(tool, :space) == readings_after_path(tool, :mouse)
}

test "the arrows take the ring as far as the canvas's edge, and no further" {
  set_time_limit(6m)
  tab = open_page_with(:build)
  tab.focus(css("canvas"))
  for _ in 0..each(45, 60) { tab.press("left") }
  for _ in 0..5 { tab.press("right") }
  tab.press("space")
  expect_crystal(tab, (13_558, 3, 3), 568)
}

test "Shift and an arrow move the view and cut nothing, even while Space is held" {
  set_time_limit(6m)
  tab = open_page_with(:carve)
  tab.click("Zoom in")
  tab.press_in(css("canvas"), "space")
  expect figure(tab, "change") == 0  // That only showed the ring.

  tab.key_down("space")
  carved = readings(tab)
  expect figure(tab, "change") < 0
  for _ in 0..8 { tab.press("shift+right") }
  tab.press("shift+up")
  tab.key_up("space")
  expect readings(tab) == carved

  // The square hole is now in the middle of the canvas, with the bulk to its left.
  look(tab)
  (x, y) = pixel_of(tab, 64.0, 44.5)
  expect [-45.0, -40.0, 0.0].all(left => tab.color_at(css("canvas"), x + left, y - 30.0).b < 70)
  expect [-150.0, -145.0].any(left => tab.color_at(css("canvas"), x + left, y - 30.0).b > 85)
}

// Whether a ring is drawn round a pixel, which is looked for on all four sides. It's paler than the
// floor, the bulk or a hole's edge.
fn has_ring(tab: BrowserTab, at: (F64, F64), radius: F64) -> Bool {
  [(1.0, 0.0), (-1.0, 0.0), (0.0, 1.0), (0.0, -1.0)].all(
    ((across, down)) => [-1.0, 0.0, 1.0].any(off => {
      color =
        tab.color_at(css("canvas"), at.0 + across * (radius + off), at.1 + down * (radius + off))
      min(color.r, min(color.g, color.b)) > 110
    })
  )
}

// How many pixels an atom is across, with no zoom.
fn atom_size(tab: BrowserTab) -> F64 { pixel_of(tab, 1.0, 0.0).0 - pixel_of(tab, 0.0, 0.0).0 }

test "after a resize or the wheel, Space punches inside the ring, and an arrow moves it one step" {
  set_time_limit(6m)
  (by_wheel, key) = (each(false, true), each("space", "left"))
  tab = open_page_with(:punch)
  if by_wheel { point_at(tab, 64.0, 40) }
  tab.focus(css("canvas"))
  for _ in 0..9 { tab.press("right") }
  atoms_right = 90.0 / atom_size(tab)
  if by_wheel { turn_wheel(tab, -300.0) } else { tab.resize(1000, 640) }
  look(tab)

  // After the keys, a test's wheel turns at the middle of the canvas.
  wheel = gestures.wheel(PointerEvent { dy: -300.0 }, always_zooms: true)
  (row, zoom) = if by_wheel { (40.0, wheel.scale) } else { (44.5, 1.0) }
  (x, y) = pixel_of(tab, 64.0 + atoms_right, row, zoom: zoom)
  scale = atom_size(tab) * zoom
  expect has_ring(tab, (x, y), 5.0 * scale)

  tab.press(key)
  run_for(tab, 900ms)
  look(tab)
  if key == "left" {
    expect has_ring(tab, (x - 10.0, y), 5.0 * scale)
  } else {
    expect has_ring(tab, (x, y), 5.0 * scale) and figure(tab, "holes") == 4
    for atoms in [-3.0, 0.0, 3.0] {
      expect tab.color_at(css("canvas"), x + atoms * scale, y).b < 70
    }
  }
}

// Space's work in a view that hasn't shifted says what it should come to in one that has.
test "however the view shifts, Space does the same work, and a held Space goes on from the ring" {
  set_time_limit(6m)
  tool = each(Tool.scratch, Tool.punch, Tool.carve)
  tab = open_page_with(tool)
  var rng = random.new(u64(Int(tool)))
  for _ in 0..3 {
    tab.resize(1188, 760)
    tab.press("r")
    wait(50ms)
    if tab.is_enabled("Zoom out") { tab.click("Show all") }
    point_at(tab, 66.0, 42)
    tab.focus(css("canvas"))
    for _ in 0..3 + rng.below(4) { tab.press(["right", "down"][rng.below(2)]) }
    tab.press("space")
    wanted = readings(tab)
    expect figure(tab, "holes") == 4
    tab.press("r")

    for is_held in [false, true] {
      if rng.below(2) == 0 {
        turn_wheel(tab, -F64(100 + rng.below(200)))
      } else {
        tab.resize(900 + rng.below(700), 640 + rng.below(260))
      }

      wait(50ms)
      if not is_held { tab.key_down("space") }
      expect readings(tab) == wanted
    }

    // A stroke from anywhere else would make a second hole.
    tab.press("right")
    tab.key_up("space")
    expect figure(tab, "holes") == 4
  }
}

test "Space cuts nothing while no ring shows, whether it's out of the view or all round it" {
  set_time_limit(6m)
  tab = open_page_with(:carve)
  fresh = readings(tab)
  for is_held in [false, true] {
    // The ring is left above the slab, and the view closes in on the bulk.
    if tab.is_enabled("Zoom out") { tab.click("Show all") }
    point_at(tab, 72.0, 56)
    tab.focus(css("canvas"))
    for _ in 0..26 { tab.press("up") }
    if is_held { tab.key_down("space") }
    for _ in 0..3 { turn_wheel(tab, -300.0) }
    wait(50ms)
    if is_held { tab.press("down") } else { tab.key_down("space") }
    tab.key_up("space")
    expect readings(tab) == fresh

    // That brought the ring back.
    tab.press("space")
    expect figure(tab, "holes") == 4
    tab.press("r")
  }

  tab.type("Tool size", "200")
  for _ in 0..6 { turn_wheel(tab, -300.0) }
  expect tab.is_disabled("Zoom in")
  tab.press_in(css("canvas"), "5")
  tab.press("up")
  tab.key_down("space")
  wait(100ms)
  tab.key_up("space")
  expect readings(tab) == fresh

  // Warm cuts nothing, and its ring is wider than the closest view, so it still works.
  tab.press("1")
  tab.key_down("space")
  wait(500ms)
  expect figure(tab, "change") > 0
}

test "Pepper that's held by Space stops when the wheel takes its ring out of sight" {
  set_time_limit(6m)
  tab = open_page_with(:pepper)
  tab.focus(css("canvas"))
  for _ in 0..17 { tab.press("up") }
  tab.key_down("space")
  wait(100ms)
  for _ in 0..4 { turn_wheel(tab, -300.0) }
  peppered = figure(tab, "change")
  wait(200ms)
  expect figure(tab, "change") == peppered < 0
}

test "a tool that's held by Space stops when the dish loses the focus" {
  set_time_limit(6m)
  tab = open_page_with(:pepper)
  tab.press_in(css("canvas"), "right")
  tab.key_down("space")
  wait(100ms)
  tab.press("tab")
  peppered = figure(tab, "change")
  tab.key_up("space")
  wait(100ms)
  expect figure(tab, "change") == peppered < 0
}
