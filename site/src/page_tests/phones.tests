// How the page fits a touch screen.
import random
import test_tabs { BoundingBox, BrowserTab, css, open_blank_tab, wait }
import ../specimens { Specimen }
import ./common {
  can_undo, canvas_size, figure, figures_on, is_inside, land, pixel_of, slide, window_of,
}

with test_tabs

// A touch screen makes the buttons and the text larger.
fn open_phone(width: Int, height: Int) -> BrowserTab {
  tab = open_blank_tab()
  tab.add_gpu()
  tab.add_touch_screen()
  tab.set_gpu_drawing(false)
  tab.visit("/")
  tab.tap("Let the flame roam")
  tab.tap("Scratches")
  turn_phone(tab, width, height)
  tab
}

fn turn_phone(tab: BrowserTab, width: Int, height: Int) {
  tab.resize(width, height)
  wait(50ms)
}

test "with a touch screen, the canvas has its size on a tablet, and on phones either way up" {
  set_time_limit(6m)
  tab = open_phone(390, 844)
  for (width, height, size) in [
    (1024, 768, (662.0, 462.0)),
    (844, 390, (505.0, 310.0)),
    (390, 844, (366.0, 225.0)),
    (320, 568, (296.0, 182.0)),
  ] {
    turn_phone(tab, width, height)
    expect canvas_size(tab) == size
  }
}

// Where the dish's rim is in the window.
fn frame_of(tab: BrowserTab) -> BoundingBox {
  canvas = tab.bounding_box(css("canvas"))
  ((left, top), (right, bottom)) = (pixel_of(tab, 0.0, 0.0), pixel_of(tab, 128.0, 89.0))
  BoundingBox { x: canvas.x + left, y: canvas.y + top, width: right - left, height: bottom - top }
}

fn expect_tools_in_sight(tab: BrowserTab, width: Int, height: Int) {
  (window, canvas) = (window_of(width, height), tab.bounding_box(css("canvas")))
  expect is_inside(canvas, window) and frame_of(tab).width >= 280.0
  buttons = css(".toolbar .choices button, .undo")
  expect tab.texts(buttons) == ["Warm", "Scratch", "Punch", "Carve", "Pepper", "Build", "Undo"]
  expect not tab.overflows_horizontally(buttons) and not tab.overflows_horizontally(css("html"))
  for button in tab.bounding_boxes(buttons) {
    expect is_inside(button, window) and button.height >= 44.0 and not button.overlaps(canvas)
  }
}

test "on a phone, either way up, the dish is in sight with the six tools and Undo" {
  set_time_limit(6m)
  tab = open_phone(390, 844)
  for (width, height) in [(844, 390), (800, 360), (667, 375), (390, 844), (375, 553), (320, 568)] {
    turn_phone(tab, width, height)
    expect_tools_in_sight(tab, width, height)
  }
}

// Slides a finger from a pixel of the window, by so many pixels `down`.
fn swipe(tab: BrowserTab, x: F64, y: F64, down: F64) {
  tab.finger_down(css(".page"), x, y - tab.bounding_box(css(".page")).y)
  tab.finger_move(css(".page"), x, y + down - tab.bounding_box(css(".page")).y)
  tab.finger_up()
  wait(50ms)
}

test "on a phone on its side, a swipe beside the dish reaches the other controls, and cuts nothing" {
  set_time_limit(6m)
  tab = open_phone(844, 390)
  tab.tap("Carve")
  frame = frame_of(tab)
  beside = frame.x + frame.width + 30.0
  for (control, y, down) in [
    ("Run", 300.0, -150.0),
    ("Oven", 300.0, -150.0),
    ("Pause", 300.0, -150.0),
    ("Mist", 150.0, 150.0),
  ] {
    for _ in 0..8 {
      if not is_inside(tab.bounding_box(control), window_of(844, 390)) {
        swipe(tab, beside, y, down)
      }
    }

    expect is_inside(tab.bounding_box(control), window_of(844, 390))
  }

  expect figures_on(tab) == (13_569, 3, 2) and tab.value("Oven") == "20"
  expect_tools_in_sight(tab, 844, 390)
  land(tab, 80.0, 70)
  slide(tab, 80.0, 10)
  tab.finger_up()
  expect figure(tab, "change") < 0
  expect_tools_in_sight(tab, 844, 390)
  tab.tap("Undo")
  expect figures_on(tab) == (13_569, 3, 2)
}

fn scroll_to_top(tab: BrowserTab) {
  tab.focus("How it works")
  tab.press("home")
  expect tab.bounding_box(css(".page")).y == 0.0
}

// The smallest and largest phones, and some between, each both ways up. A browser's bars take up to
// 60 pixels of the height.
fn some_phones(count: Int) -> List<(Int, Int)> {
  var rng = random.new(1)
  var windows: List<(Int, Int)> = [(320, 508), (568, 280), (480, 1000), (1000, 480)]
  for _ in 0..count {
    short = 320 + rng.below(161)
    long = short * (178 + rng.below(45)) / 100
    windows.extend([(short, long - rng.below(61)), (long, short - rng.below(41))])
  }

  windows
}

test "the dish, the tools and Undo are in sight on any phone, with any specimen, tool or run" {
  set_time_limit(6m)
  tab = open_phone(390, 844)
  tab.press("p")
  for k, (width, height) in some_phones(10) {
    turn_phone(tab, width, height)
    tab.tap(Specimen.all[(k / 2 + 4) % 6].title)
    canvas = tab.bounding_box(css("canvas"))
    for key in ["1", "6"] {
      tab.press(key)
      expect_tools_in_sight(tab, width, height)
      expect tab.bounding_box(css("canvas")) == canvas
    }

    tab.tap("Run")
    scroll_to_top(tab)
    expect_tools_in_sight(tab, width, height)
    expect tab.bounding_box(css("canvas")) == canvas
  }
}

test "on any phone, a swipe from anywhere a finger's width off the dish scrolls, and cuts nothing" {
  set_time_limit(6m)
  tab = open_phone(390, 844)
  tab.tap("Carve")
  var rng = random.new(2)
  for (width, height) in some_phones(2) {
    turn_phone(tab, width, height)
    frame = frame_of(tab)
    var swipes = 0
    while swipes < 4 {
      (x, y) = (F64(rng.below(width)), F64(60 + rng.below(height - 60)))
      finger = BoundingBox { x: x - 12.0, y: y - 12.0, width: 24.0, height: 24.0 }
      if finger.overlaps(frame) { continue }
      swipe(tab, x, y, -50.0)
      expect tab.bounding_box(css(".page")).y < 0.0
      expect figures_on(tab) == (13_569, 3, 2) and not can_undo(tab)
      scroll_to_top(tab)
      swipes += 1
    }
  }
}
