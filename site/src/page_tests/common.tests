// The helpers that the page's tests share. One that serves a single subject is in that one's file.
//
// Most of these tests begin with `set_time_limit`. They play many frames, with a GPU that's only
// software, or in Chromium, and on a busy machine that can take minutes, where a test usually gets
// 30 seconds. No helper can do it for them, since it has to be a literal in the test's own block.
import test_tabs { BoundingBox, BrowserTab, TestColor, becomes_true, css, open_blank_tab, wait }
import ../tools { Tool }

with test_tabs

// Opening the page.

// Drawing is slow in a test, so it's off until a test looks. In this window the canvas is 796 by
// 525 pixels, which the tests that aim at pixels rely on.
pub fn open_roaming_page() -> BrowserTab {
  tab = open_blank_tab()
  tab.add_gpu()
  tab.resize(1188, 760)
  tab.set_gpu_drawing(false)
  tab.visit("/")
  tab
}

pub fn open_page() -> BrowserTab {
  tab = open_roaming_page()
  tab.click("Let the flame roam")
  wait(50ms)
  tab
}

pub fn open_page_with(tool: Tool) -> BrowserTab {
  tab = open_page()
  tab.click(tool.title)
  tab
}

// It has the hole that `expect_punched` looks for.
pub fn open_punched_page() -> BrowserTab {
  tab = open_page_with(:punch)
  expect not can_undo(tab)
  drag(tab, 72.0, 72.0, 42)
  expect figures_on(tab) == (13_533, 4, 2)
  tab
}

pub fn look(tab: BrowserTab) {
  tab.set_gpu_drawing(true)
  wait(40ms)
}

pub fn run_for(tab: BrowserTab, time: Duration) {
  tab.set_gpu_drawing(false)
  wait(time)
}

// Returns the tab's last readings. A test's frames are 16 ms apart, and the next tab opens at the
// same point between two of them, so that its presses span the same steps.
pub fn close_in_step(tab: BrowserTab, age: Duration) -> List<Text> {
  shown = readings(tab)
  tab.close()
  wait(Duration.from_ms(16 - age.ms() % 16))
  shown
}

// Working it.

// The pixel for a site, which is x atoms from the left of the dish. The dish is in the middle of
// the canvas, with a margin of two atoms.
pub fn pixel_of(tab: BrowserTab, x: F64, row: F64, zoom: F64 = 1.0) -> (F64, F64) {
  box = tab.bounding_box(css("canvas"))
  scale = zoom * min(box.width / 132.0, box.height / 81.076)
  (box.width / 2.0 + (x - 64.0) * scale, box.height / 2.0 + (row - 44.5) * 0.86603 * scale)
}

pub fn point_at(tab: BrowserTab, x: F64, row: Int) {
  (left, top) = pixel_of(tab, x, F64(row))
  tab.point_at(css("canvas"), left, top)
}

// Drags the mouse along a row, in some equal moves.
pub fn drag(tab: BrowserTab, from_x: F64, to_x: F64, row: Int, moves: Int = 1) {
  point_at(tab, from_x, row)
  tab.pointer_down()
  for k in 1..=moves {
    point_at(tab, from_x + (to_x - from_x) * F64(k) / F64(moves), row)
  }

  tab.pointer_up()
}

// A finger is put at a site, or so many pixels to the `right` of it.
pub fn land(tab: BrowserTab, x: F64, row: Int, right: F64 = 0.0, finger: Int = 1) {
  (left, top) = pixel_of(tab, x, F64(row))
  tab.finger_down(css("canvas"), left + right, top, finger: finger)
}

pub fn slide(tab: BrowserTab, x: F64, row: Int, right: F64 = 0.0, finger: Int = 1) {
  (left, top) = pixel_of(tab, x, F64(row))
  tab.finger_move(css("canvas"), left + right, top, finger: finger)
}

// A second finger lands beside a site, and moves away from it.
pub fn spread(tab: BrowserTab, x: F64, row: Int) {
  land(tab, x, row, right: 80.0, finger: 2)
  slide(tab, x, row, right: 200.0, finger: 2)
}

// What holds a press on the dish, for the tests that try more than one. Its places are pixels.
pub type Holder = mouse | finger | space

// Space presses where the ring is, so the test has to have put that there.
pub fn Holder.press(self, tab: BrowserTab, at: (F64, F64)) {
  match self {
    :mouse => {
      tab.point_at(css("canvas"), at.0, at.1)
      tab.pointer_down()
    }
    :finger => tab.finger_down(css("canvas"), at.0, at.1)
    :space => {
      tab.focus(css("canvas"))
      tab.key_down("space")
    }
  }
}

// A test's finger always slides in eight moves, and the mouse makes `moves`. The arrows go as near
// as their steps of 10 pixels allow.
pub fn Holder.move(self, tab: BrowserTab, from: (F64, F64), to: (F64, F64), moves: Int = 1) {
  (across, down) = (to.0 - from.0, to.1 - from.1)
  match self {
    :mouse => for k in 1..=moves {
      share = F64(k) / F64(moves)
      tab.point_at(css("canvas"), from.0 + across * share, from.1 + down * share)
    }
    :finger => tab.finger_move(css("canvas"), to.0, to.1)
    :space => for (key, pixels) in [
      ("left", -across),
      ("right", across),
      ("up", -down),
      ("down", down),
    ] {
      for _ in 0..(pixels / 10.0).round().to_int_clamped(0, 100) { tab.press(key) }
    }
  }
}

// A key that's held down repeats.
pub fn Holder.hold_on(self, tab: BrowserTab) {
  if self == :space { tab.key_repeat("space") }
}

pub fn Holder.let_go(self, tab: BrowserTab) {
  match self {
    :mouse => tab.pointer_up()
    :finger => tab.finger_up()
    :space => tab.key_up("space")
  }
}

// Taps Undo while other fingers stay down.
pub fn tap_undo(tab: BrowserTab, finger: Int) {
  tab.finger_down("Undo", 10.0, 10.0, finger: finger)
  tab.finger_up(finger: finger)
}

// The wheel turns where the pointer is, which has to be over the canvas.
pub fn turn_wheel(tab: BrowserTab, pixels: F64) { tab.scroll_by(css("canvas"), 0.0, pixels) }

pub fn set_recipe(tab: BrowserTab, kelvin: Int, hold: Int, cooling: Int) {
  tab.type("Temperature", "{kelvin.with_commas()} K")
  tab.type("Hold (ticks)", "{hold.with_commas()}")
  tab.type("Cooling (ticks)", "{cooling.with_commas()}")
}

pub fn finish_run(tab: BrowserTab) {
  tab.click("Run")
  expect becomes_true(1m, () => progress(tab) == [])
}

// Reading it.

pub fn figure(tab: BrowserTab, id: Str) -> Int {
  tab.texts(css("#{id}")).join("").replace(",", "").replace("−", "-").to_int()
    else panic("not a number")
}

// Bonds, Holes and Pieces.
pub fn figures_on(tab: BrowserTab) -> (Int, Int, Int) {
  (figure(tab, "bonds"), figure(tab, "holes"), figure(tab, "pieces"))
}

// The five figures, and the legend's counts.
pub fn readings(tab: BrowserTab) -> List<Text> { tab.texts(css(".figures dd, .legend .count")) }

pub fn spare(tab: BrowserTab) -> Text { tab.texts(css("#spare")).join("") }

pub fn can_undo(tab: BrowserTab) -> Bool { tab.attribute("Undo", "aria-disabled") != "true" }

pub fn recipe_on(tab: BrowserTab) -> List<Text> {
  ["Temperature", "Hold (ticks)", "Cooling (ticks)"].map(field => tab.value(field))
}

// The temperature and the ticks, or nothing if there's no run.
pub fn progress(tab: BrowserTab) -> List<Text> { tab.texts(css("#progress span")) }

// A row's cells, without its buttons. Its place counts from the top.
pub fn row_on(tab: BrowserTab, place: Int) -> List<Text> {
  tab.texts(css(".results tbody tr:nth-child({place}) td:not(:last-child)"))
    .map(cell => cell.replace("\u{a0}", " "))
}

// The legend runs from six neighbors down to none, and has both ends of every bond.
pub fn expect_figures_agree(tab: BrowserTab) {
  counts = tab.texts(css(".legend .count")).filter_map(text => text.replace(",", "").to_int())
  var ends = 0
  for row, count in counts { ends += (6 - row) * count }
  expect counts.sum() == figure(tab, "atoms") == 4800
  expect ends == 2 * figure(tab, "bonds")
}

// The page counts the spare atoms only while Build is the tool, which it then stays.
pub fn expect_crystal(tab: BrowserTab, figures: (Int, Int, Int), spares: Int) {
  tab.press("6")
  expect figures_on(tab) == figures and spare(tab) == "{spares} spare atoms."
}

pub fn expect_fresh(tab: BrowserTab) {
  expect_crystal(tab, (13_569, 3, 2), 577)
  expect tab.texts(css("#change")) == ["+0"]
}

pub fn expect_punched(tab: BrowserTab) { expect_crystal(tab, (13_533, 4, 2), 664) }

pub fn color_of(tab: BrowserTab, x: F64, row: Int) -> TestColor {
  (left, top) = pixel_of(tab, x, F64(row))
  tab.color_at(css("canvas"), left, top)
}

// Names what's drawn at a site, by its hue and brightness.
pub fn seen_at(tab: BrowserTab, x: F64, row: Int) -> Text {
  TestColor { r, g, b, .. } = color_of(tab, x, row)
  if r + g + b < 150 and b < 70 { return "empty" }
  if min(r, min(g, b)) > 180 { return "white" }
  if r > 180 and b > g + 40 { return "pink" }
  if r > 180 and g < 150 and b < 110 { return "orange" }
  if r > 180 and g > 160 and b < 130 { return "gold" }
  if g > 180 and r < 140 and g > b { return "mint" }
  if b > 190 and g > 120 and r < 120 { return "sky" }
  if b > 85 and g < 95 and r < 85 { return "indigo" }
  "unknown: {r} {g} {b}"
}

// Whether the bed's sandy line is drawn within two pixels above or below a pixel. The floor, the
// bulk and a flat face are all bluer than they are red.
pub fn has_line(tab: BrowserTab, pixel: (F64, F64)) -> Bool {
  [-2.0, -1.0, 0.0, 1.0, 2.0].any(down => {
    color = tab.color_at(css("canvas"), pixel.0, pixel.1 + down)
    color.r > 80 and color.r > color.b
  })
}

pub fn is_inside(inner: BoundingBox, outer: BoundingBox) -> Bool {
  outer.x <= inner.x
    and inner.x + inner.width <= outer.x + outer.width
    and outer.y <= inner.y
    and inner.y + inner.height <= outer.y + outer.height
}

pub fn window_of(width: Int, height: Int) -> BoundingBox {
  BoundingBox { x: 0.0, y: 0.0, width: F64(width), height: F64(height) }
}

pub fn canvas_size(tab: BrowserTab) -> (F64, F64) {
  box = tab.bounding_box(css("canvas"))
  (box.width.round(), box.height.round())
}
