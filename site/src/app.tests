import random
import extra/gestures
import test_tabs {
  BoundingBox, BrowserTab, TestColor, becomes_true, css, open_blank_tab, open_tab, wait,
}
import ./dish
import ./helpers { recount_bonds }
import ./specimens { Specimen }
import ./tools { Tool }
import ./world { World }

with test_tabs

// Drawing is slow in a test, so it's off until a test looks. In this window the canvas is 796 by
// 525 pixels, which the tests that aim at pixels rely on.
fn open_roaming_page() -> BrowserTab {
  tab = open_blank_tab()
  tab.add_gpu()
  tab.resize(1188, 760)
  tab.set_gpu_drawing(false)
  tab.visit("/")
  tab
}

fn open_page() -> BrowserTab {
  tab = open_roaming_page()
  tab.click("Let the flame roam")
  wait(50ms)
  tab
}

fn look(tab: BrowserTab) {
  tab.set_gpu_drawing(true)
  wait(40ms)
}

fn run_for(tab: BrowserTab, time: Duration) {
  tab.set_gpu_drawing(false)
  wait(time)
}

// The pixel for a site, which is x atoms from the left of the dish. The dish is in the middle of
// the canvas, with a margin of two atoms.
fn pixel_of(tab: BrowserTab, x: F64, row: F64, zoom: F64 = 1.0) -> (F64, F64) {
  box = tab.bounding_box(css("canvas"))
  scale = zoom * min(box.width / 132.0, box.height / 81.076)
  (box.width / 2.0 + (x - 64.0) * scale, box.height / 2.0 + (row - 44.5) * 0.86603 * scale)
}

fn color_of(tab: BrowserTab, x: F64, row: Int) -> TestColor {
  (left, top) = pixel_of(tab, x, F64(row))
  tab.color_at(css("canvas"), left, top)
}

fn point_at(tab: BrowserTab, x: F64, row: Int) {
  (left, top) = pixel_of(tab, x, F64(row))
  tab.point_at(css("canvas"), left, top)
}

// Names what's drawn at a site, by its hue and brightness.
fn seen_at(tab: BrowserTab, x: F64, row: Int) -> Text {
  TestColor { r, g, b, .. } = color_of(tab, x, row)
  if r + g + b < 150 and b < 70 { return "empty" }
  if min(r, min(g, b)) > 180 { return "white" }
  if r > 180 and b > g + 40 { return "pink" }
  if r > 180 and g < 150 and b < 110 { return "orange" }
  if r > 180 and g > 160 and b < 130 { return "gold" }
  if g > 180 and r < 140 and g > b { return "mint" }
  if b > 190 and g > 120 and r < 120 { return "sky" }
  if b > 85 and g < 95 and r < 85 { return "indigo" }
  "unknown: {r} {g} {b}"
}

test "atoms are drawn on their sites, in the color for their number of neighbors" {
  set_time_limit(6m)
  tab = open_page()
  look(tab)
  expect seen_at(tab, 64.0, 40) == "indigo"  // The bulk.
  expect seen_at(tab, 91.5, 33) == "sky"     // A corner of the square hole.
  expect seen_at(tab, 64.5, 13) == "mint"    // The top face.
  expect seen_at(tab, 14.5, 39) == "gold"    // The left tip.
  expect seen_at(tab, 1.0, 88) == "orange"   // A corner of the bed.
  expect seen_at(tab, 64.0, 12) == "empty"
  expect seen_at(tab, 96.0, 40) == "empty"

  // The face lights the floor beside it.
  expect color_of(tab, 64.0, 12).g > color_of(tab, 64.0, 6).g + 8
}

test "the floor glows under the flame, and only there, until it cools" {
  set_time_limit(6m)
  tab = open_page()
  point_at(tab, 20.0, 76)
  tab.pointer_down()
  run_for(tab, 500ms)
  look(tab)
  expect color_of(tab, 20.5, 76).r > 100
  expect color_of(tab, 10.5, 76).r > 80 and color_of(tab, 29.5, 76).r > 80
  expect color_of(tab, 108.5, 76).r < 40 and color_of(tab, 20.5, 6).r < 40

  tab.pointer_up()
  run_for(tab, 3s)
  look(tab)
  expect color_of(tab, 20.5, 76).r < 40
}

test "even the hottest oven leaves the atoms' colors clear" {
  set_time_limit(6m)
  tab = open_page()
  tab.click("Pause")
  tab.type("Oven", "2400")
  run_for(tab, 700ms)
  look(tab)
  expect 70 < color_of(tab, 20.5, 76).r < 160
  expect seen_at(tab, 64.5, 13) == "mint"
}

test "the page says so if there's no GPU" {
  tab = open_blank_tab()
  tab.visit("/")
  expect tab.is_visible("This page needs WebGPU.")
}

fn figure(tab: BrowserTab, id: Str) -> Int {
  tab.texts(css("#{id}")).join("").replace(",", "").replace("−", "-").to_int()
    else panic("not a number")
}

// The legend runs from six neighbors down to none, and has both ends of every bond.
fn expect_figures_agree(tab: BrowserTab) {
  counts = tab.texts(css(".legend .count")).filter_map(text => text.replace(",", "").to_int())
  var ends = 0
  for row, count in counts { ends += (6 - row) * count }
  expect counts.sum() == figure(tab, "atoms") == 4800
  expect ends == 2 * figure(tab, "bonds")
}

test "the figures match the lattice, and follow it as the flame heals a scratch" {
  set_time_limit(6m)
  tab = open_page()
  first = recount_bonds(World(1).lattice)
  expect figure(tab, "bonds") == first and figure(tab, "change") == 0
  expect_figures_agree(tab)
  flat_chart = tab.attribute(css(".chart polyline"), "points")

  point_at(tab, 47.0, 37)
  tab.pointer_down()
  run_for(tab, 1s)
  expect figure(tab, "change") == figure(tab, "bonds") - first > 15
  expect_figures_agree(tab)
  expect tab.attribute(css(".chart polyline"), "points") != flat_chart
}

test "the chart has a title, and labels its highest and lowest counts" {
  set_time_limit(6m)
  tab = open_page_with(:punch)
  expect tab.is_visible("Bonds over the last minute")
  expect tab.texts(css(".chart small")) == ["high 13,569", "low 13,569"]

  drag(tab, 72.0, 72.0, 42)
  wait(300ms)
  expect tab.texts(css(".chart small")) == ["high 13,569", "low 13,533"]
}

// How far down the chart each point of its line is, from left to right.
fn chart_depths(tab: BrowserTab) -> List<Int> {
  points = tab.attribute(css(".chart polyline"), "points") else panic("no line")
  points.words().list().map(point => point.cut(',').1?.to_int() else panic("not a point"))
}

test "while paused, the chart ends at a punch's Bonds, and doesn't move on" {
  set_time_limit(6m)
  tab = open_page_with(:punch)
  tab.click("Pause")
  drag(tab, 72.0, 72.0, 42)
  expect tab.texts(css(".chart small")) == ["high 13,569", "low 13,533"]
  depths = chart_depths(tab)
  expect depths[..depths.size - 1].all(depth => depth == depths[0] < depths[depths.size - 1])
  wait(600ms)
  expect chart_depths(tab) == depths
}

// Whether Bonds is within the labels, and the line ends that far between its top and its bottom.
// Its points are rounded to whole hundredths of the chart's height.
fn chart_ends_at_bonds(tab: BrowserTab) -> Bool {
  [bonds, high, low] = tab.texts(css("#bonds, .chart span"))
      .filter_map(text => text.replace(",", "").to_int())
    else return false
  depths = chart_depths(tab)
  (some(top), some(bottom), some(end)) =
    (depths.min(), depths.max(), depths.last()) else return false
  low <= bonds <= high
    and ((end - top) * (high - low) - (bottom - top) * (high - bonds)).abs() <= 2 * (high - low)
}

test "the chart ends at Bonds after every frame, tool, Undo, Quench, Before and specimen" {
  set_time_limit(24m)
  tab = open_roaming_page()
  always(
    () => chart_ends_at_bonds(tab),
    () => {
      wait(300ms)
      for tool in Tool.all {
        tab.click(tool.title)
        drag(tab, 40.0, 50.0, 37)
      }

      tab.click("Undo")
      finish_run(tab)
      wait(300ms)
      for button in ["Pause", "Before run 1", "After run 1", "Mist"] { tab.click(button) }
    },
  )
}

// Bonds, Holes and Pieces.
fn figures_on(tab: BrowserTab) -> (Int, Int, Int) {
  (figure(tab, "bonds"), figure(tab, "holes"), figure(tab, "pieces"))
}

test "Holes and Pieces are shown beside Bonds, for each specimen" {
  tab = open_tab("/")
  expect tab.texts(css(".figures dt")) == ["Bonds", "Holes", "Pieces", "Change", "Atoms"]
  for (title, expected) in [
    ("Scratches", (13_569, 3, 2)),
    ("Gaps", (12_007, 430, 2)),
    ("Wires", (12_557, 6, 2)),
    ("Grains", (13_321, 32, 2)),
    ("Shapes", (13_348, 1, 9)),
    ("Mist", (7_663, 17, 642)),
  ] {
    tab.click(title)
    expect figures_on(tab) == expected
  }
}

fn drag(tab: BrowserTab, from_x: F64, to_x: F64, row: Int) {
  point_at(tab, from_x, row)
  tab.pointer_down()
  point_at(tab, to_x, row)
  tab.pointer_up()
}

test "scratching, punching and building change the picture where the pointer went" {
  set_time_limit(6m)
  tab = open_page()
  tab.click("Scratch")
  expect tab.has_text(css("#tool-hint"), "thin groove")
  drag(tab, 30.0, 44.0, 60)
  tab.click("Punch")
  drag(tab, 72.0, 82.0, 42)
  tab.click("Build")
  drag(tab, 20.0, 40.0, 6)
  expect figure(tab, "change") < 0
  expect_figures_agree(tab)

  run_for(tab, 1s)
  look(tab)
  expect seen_at(tab, 37.0, 60) == "empty" and seen_at(tab, 37.0, 56) == "indigo"
  expect seen_at(tab, 72.0, 42) == "empty" and seen_at(tab, 82.0, 42) == "indigo"
  expect seen_at(tab, 30.5, 5) == "mint" and seen_at(tab, 50.5, 5) == "empty"
}

// Drags along a row from one side of the dish to the other, in steps of two atoms.
fn sweep(tab: BrowserTab, row: Int) {
  point_at(tab, 2.0, row)
  tab.pointer_down()
  for x in 4..=126 by 2 { point_at(tab, F64(x), row) }
  tab.pointer_up()
}

fn spare(tab: BrowserTab) -> Text { tab.texts(css("#spare")).join("") }

test "Build shows how many atoms are spare, and says when the bed is empty" {
  set_time_limit(6m)
  tab = open_page()
  expect spare(tab) == ""
  tab.click("Build")
  expect spare(tab) == "577 spare atoms."
  sweep(tab, 3)
  expect spare(tab) == "197 spare atoms."
  sweep(tab, 7)
  expect spare(tab) == "The bed is empty."

  tab.press("r")
  expect spare(tab) == "577 spare atoms."
}

test "the count of spare atoms follows chips and hops" {
  set_time_limit(6m)
  tab = open_page_with(:punch)
  tab.type("Tool size", "90")
  drag(tab, 72.0, 72.0, 42)
  tab.click("Build")

  // There are 73 sites within 4.5 atoms of a site.
  punched = spare(tab)
  expect punched == "{577 + 73} spare atoms."

  // Atoms boil off the bed, and others rain onto it.
  tab.type("Oven", "2400")
  run_for(tab, 500ms)
  expect spare(tab) != punched
}

test "the count of spare atoms never resizes the dish, even in the narrowest column" {
  set_time_limit(6m)
  tab = open_page()
  tab.resize(761, 600)
  wait(50ms)
  height = tab.bounding_box(css("canvas")).height
  tab.click("Carve")
  drag(tab, 2.0, 126.0, 20)
  tab.click("Build")
  expect spare(tab).starts_with("1,") and tab.bounding_box(css("canvas")).height == height

  for row in [3, 7, 11, 19] { drag(tab, 2.0, 126.0, row) }
  expect spare(tab) == "The bed is empty." and tab.bounding_box(css("canvas")).height == height
}

// Whether the bed's sandy line is drawn within two pixels above or below a pixel. The floor, the
// bulk and a flat face are all bluer than they are red.
fn has_line(tab: BrowserTab, pixel: (F64, F64)) -> Bool {
  [-2.0, -1.0, 0.0, 1.0, 2.0].any(down => {
    color = tab.color_at(css("canvas"), pixel.0, pixel.1 + down)
    color.r > 80 and color.r > color.b
  })
}

test "the bed's mark takes in a heap that meets the crystal, until Build has used it" {
  set_time_limit(6m)
  tab = open_page_with(:carve)
  (under_slab, over_lowest_rows) = (pixel_of(tab, 40.25, 65.5), pixel_of(tab, 40.25, 75.5))
  tab.type("Tool size", "200")
  for row in [18, 30, 42] { drag(tab, 90.0, 2.0, row) }
  tab.click("Build")
  run_for(tab, 1s)
  look(tab)
  expect has_line(tab, under_slab) and not has_line(tab, over_lowest_rows)
  expect seen_at(tab, 40.5, 65) == "indigo" and seen_at(tab, 40.0, 66) == "indigo"

  tab.set_gpu_drawing(false)
  for row in [4, 10, 16, 22, 28] { drag(tab, 2.0, 126.0, row) }
  expect spare(tab) == "The bed is empty."
  run_for(tab, 1s)
  look(tab)
  expect has_line(tab, over_lowest_rows) and not has_line(tab, under_slab)
  expect color_of(tab, 40.0, 80).r > color_of(tab, 40.0, 72).r + 8
}

test "the bed's mark is still a hairline at the closest zoom" {
  set_time_limit(6m)
  tab = open_page()
  for _ in 0..3 { tab.click("Zoom in") }
  expect tab.is_disabled("Zoom in")
  for _ in 0..26 { tab.press_in(css("canvas"), "shift+down") }
  look(tab)

  // The view has moved down by 26 steps of 50 pixels.
  (x, y) = pixel_of(tab, 64.25, 75.5, zoom: 8.0)
  line = y - 1300.0
  expect has_line(tab, (x, line))
  expect not has_line(tab, (x, line - 6.0)) and not has_line(tab, (x, line + 6.0))
  expect tab.color_at(css("canvas"), x, line + 20.0).r
    > tab.color_at(css("canvas"), x, line - 20.0).r + 8
}

test "a ring shows the tool's reach, and chips are seen to fall to the bed" {
  set_time_limit(6m)
  tab = open_page()
  tab.click("Punch")
  drag(tab, 64.0, 64.0, 50)
  point_at(tab, 10.0, 10)
  run_for(tab, 400ms)
  look(tab)
  expect color_of(tab, 15.0, 10).r > 100 and color_of(tab, 13.0, 10).r < 40
  expect [61.0, 62.0, 63.0, 64.0, 65.0, 66.0].any(x => color_of(tab, x, 74).r > 80)
}

test "choosing a specimen lays the same atoms out anew" {
  set_time_limit(6m)
  tab = open_page()
  tab.click("Mist")
  expect tab.has_text(css("#specimen-hint"), "islands") and figure(tab, "change") == 0
  expect_figures_agree(tab)

  // Mist has atoms with every number of neighbors, so it shows the rest of the colors.
  var mist = World(1)
  mist.load(:mist)
  expect figure(tab, "bonds") == recount_bonds(mist.lattice)
  run_for(tab, 900ms)
  look(tab)
  for neighbors, color in ["white", "pink", "orange"] {
    site = mist.lattice.homes.first_where(home => mist.lattice.neighbors(home) == neighbors)
      else panic("no such atom")
    expect seen_at(tab, F64(dish.column(site)) / 2.0, dish.row(site)) == color
  }
}

test "the oven warms the whole dish, at the pace that's chosen" {
  set_time_limit(6m)
  tab = open_page()
  tab.click("Gaps")
  tab.click("Pause")
  tab.type("Oven", "600")
  expect tab.is_visible("600 K")
  run_for(tab, 400ms)
  expect figure(tab, "change") == 0

  var gained = 0
  for pace in ["Hops", "Slow", "Fast"] {
    tab.click(pace)
    run_for(tab, 100ms)
    expect figure(tab, "change") > gained
    gained = figure(tab, "change")
  }

  expect gained > 700
  expect_figures_agree(tab)
}

test "a hot flame boils atoms off, and a larger punch breaks more bonds" {
  set_time_limit(6m)
  tab = open_page()
  tab.click("Punch")
  drag(tab, 72.0, 72.0, 42)
  small = figure(tab, "change")
  tab.click("Scratches")
  tab.type("Tool size", "200")
  drag(tab, 72.0, 72.0, 42)
  expect figure(tab, "change") < small < 0

  tab.click("Scratches")
  tab.click("Warm")
  tab.type("Flame", "2400")
  point_at(tab, 64.0, 64)
  tab.pointer_down()
  run_for(tab, 700ms)
  expect figure(tab, "change") < -100
}

fn blue_close_up(tab: BrowserTab, x: F64, row: F64) -> Int {
  (left, top) = pixel_of(tab, x, row, zoom: 4.0)
  tab.color_at(css("canvas"), left, top).b
}

test "close up, bonds are drawn between atoms, and tools still act under the pointer" {
  set_time_limit(6m)
  tab = open_page()
  tab.click("Zoom in")
  tab.click("Zoom in")
  tab.click("Show bonds")
  tab.click("Scratch")
  (x, y) = pixel_of(tab, 72.0, 48.0, zoom: 4.0)
  tab.point_at(css("canvas"), x, y)
  tab.pointer_down()
  tab.pointer_up()
  expect figure(tab, "change") == -6 + 2  // The chip lands on top of the bed.
  run_for(tab, 900ms)
  look(tab)

  expect blue_close_up(tab, 72.0, 48.0) < 70   // The atom that was scratched out.
  expect blue_close_up(tab, 73.0, 48.0) > 190  // Its neighbor.
  expect blue_close_up(tab, 64.5, 48.0) > 100  // A bond in the bulk.
  expect blue_close_up(tab, 64.5, 48.33) < 70  // The space between three atoms.
}

test "a pinch zooms, and doesn't carve" {
  set_time_limit(6m)
  tab = open_page()
  tab.click("Carve")
  expect tab.is_disabled("Zoom out")
  tab.finger_down(css("canvas"), 60.0, 250.0, finger: 1)
  tab.finger_down(css("canvas"), 300.0, 250.0, finger: 2)
  tab.finger_move(css("canvas"), 500.0, 250.0, finger: 2)
  tab.finger_up(finger: 1)
  tab.finger_move(css("canvas"), 400.0, 250.0, finger: 2)
  tab.finger_up(finger: 2)
  expect tab.is_enabled("Zoom out")
  expect figure(tab, "change") == 0
}

fn open_page_with(tool: Tool) -> BrowserTab {
  tab = open_page()
  tab.click(tool.title)
  tab
}

// A finger is put at a site, or so many pixels to the `right` of it.
fn land(tab: BrowserTab, x: F64, row: Int, right: F64 = 0.0, finger: Int = 1) {
  (left, top) = pixel_of(tab, x, F64(row))
  tab.finger_down(css("canvas"), left + right, top, finger: finger)
}

fn slide(tab: BrowserTab, x: F64, row: Int, right: F64 = 0.0, finger: Int = 1) {
  (left, top) = pixel_of(tab, x, F64(row))
  tab.finger_move(css("canvas"), left + right, top, finger: finger)
}

// A second finger lands beside a site, and moves away from it.
fn spread(tab: BrowserTab, x: F64, row: Int) {
  land(tab, x, row, right: 80.0, finger: 2)
  slide(tab, x, row, right: 200.0, finger: 2)
}

test "a pinch over the crystal zooms, and leaves no mark" {
  set_time_limit(6m)
  (tool, x, row, gap) = each(
    (Tool.punch, 72.0, 42, 100ms),
    (Tool.scratch, 72.0, 42, 100ms),
    (Tool.carve, 72.0, 42, 100ms),
    (Tool.pepper, 72.0, 42, 100ms),
    (Tool.build, 64.0, 6, 40ms),
    (Tool.warm, 47.0, 37, 240ms),
  )
  tab = open_page_with(tool)
  land(tab, x, row)
  wait(gap)
  spread(tab, x, row)
  tab.finger_up(finger: 1)
  tab.finger_up(finger: 2)
  wait(400ms)
  expect tab.is_enabled("Zoom out")
  expect figure(tab, "bonds") == 13_569 and tab.texts(css("#change")) == ["+0"]
}

test "a pinch's first finger doesn't carve, before the second lands or after it lifts" {
  set_time_limit(6m)
  tab = open_page_with(:carve)
  land(tab, 72.0, 42)
  slide(tab, 72.0, 42, right: -20.0)
  wait(200ms)
  spread(tab, 72.0, 42)
  tab.finger_up(finger: 2)
  for x in [60.0, 50.0, 40.0, 30.0] {
    slide(tab, x, 42)
    wait(250ms)
  }

  tab.finger_up(finger: 1)
  wait(300ms)
  expect figure(tab, "bonds") == 13_569
}

test "a brief tap punches one hole" {
  set_time_limit(6m)
  tab = open_page_with(:punch)
  land(tab, 72.0, 42)
  wait(40ms)
  tab.finger_up()
  wait(210ms)
  expect figure(tab, "bonds") == 13_533
}

test "a quick drag of a finger scratches its whole path" {
  set_time_limit(6m)
  tab = open_page_with(:scratch)
  land(tab, 30.0, 60)
  wait(50ms)
  slide(tab, 44.0, 60)
  wait(40ms)
  tab.finger_up()
  run_for(tab, 1s)
  look(tab)
  for x in 30..=44 { expect seen_at(tab, F64(x), 60) == "empty" }
  expect seen_at(tab, 37.0, 56) == "indigo"
}

test "a late second finger zooms, and the hole that the first one punched stays" {
  set_time_limit(6m)
  tab = open_page_with(:punch)
  land(tab, 72.0, 42)
  wait(270ms)  // That's a quarter of a second, and a frame.
  expect figure(tab, "bonds") == 13_533

  wait(730ms)
  spread(tab, 72.0, 42)
  wait(300ms)
  expect tab.is_enabled("Zoom out") and figure(tab, "bonds") == 13_533
}

test "a late second finger stops the pepper, and its gaps stay" {
  set_time_limit(6m)
  tab = open_page_with(:pepper)
  land(tab, 72.0, 42)
  wait(300ms)
  peppered = figure(tab, "change")
  spread(tab, 72.0, 42)
  wait(300ms)
  expect figure(tab, "change") == peppered < -100
}

test "a finger's work doesn't spill onto a specimen that's chosen while it waits" {
  set_time_limit(6m)
  tab = open_page_with(:punch)
  land(tab, 72.0, 42)
  tab.press("r")
  wait(300ms)
  tab.finger_up()
  expect figure(tab, "bonds") == 13_569
}

test "the mouse punches at once" {
  set_time_limit(6m)
  tab = open_page_with(:punch)
  point_at(tab, 72.0, 42)
  tab.pointer_down()
  expect figure(tab, "bonds") == 13_533
  wait(50ms)
  expect figure(tab, "bonds") == 13_533
}

test "a pinch ends the tour and the flame's roaming" {
  set_time_limit(6m)
  tab = open_tab("/")
  tab.finger_down(css("canvas"), 60.0, 250.0, finger: 1)
  expect not tab.is_checked("Let the flame roam")
  tab.finger_down(css("canvas"), 300.0, 250.0, finger: 2)
  wait(46s)
  expect tab.texts(css("header [aria-pressed=true]")) == ["Scratches"]
}

// The five figures, and the legend's counts.
fn readings(tab: BrowserTab) -> List<Text> { tab.texts(css(".figures dd, .legend .count")) }

// A pixel over the upper part of the slab. With its scratches, every tool has work to do there.
fn any_pixel(edit rng: random.Rng) -> (F64, F64) {
  (F64(200 + rng.below(400)), F64(120 + rng.below(160)))
}

fn up_to(edit rng: random.Rng, most: Duration) -> Duration {
  Duration.from_ms(rng.below(most.ms() + 1))
}

test "no touch that moves the view changes the crystal, whatever its fingers do" {
  set_time_limit(6m)
  tool = each(Tool.all)
  tab = open_page_with(tool)
  before = readings(tab)
  var rng = random.new(u64(Int(tool)))
  for gap in [0ms, up_to(edit rng, 250ms), 250ms] {
    (x, y) = any_pixel(edit rng)
    tab.finger_down(css("canvas"), x, y, finger: 1)
    wait(gap / 2)
    if rng.below(2) == 0 {
      tab.finger_move(css("canvas"), x + 30.0, y + 20.0, finger: 1)
    }

    wait(gap - gap / 2)
    tab.finger_down(css("canvas"), x + 90.0, y, finger: 2)

    // From here on, any of three fingers may land, slide or lift, as long as one stays down.
    var down = Set.of([1, 2])
    for _ in 0..8 {
      finger = 1 + rng.below(3)
      (left, top) = any_pixel(edit rng)
      if not down.has(finger) {
        tab.finger_down(css("canvas"), left, top, finger: finger)
        down.add(finger)
      } else if down.size > 1 and rng.below(2) == 0 {
        tab.finger_up(finger: finger)
        down.swap_remove(finger)
      } else {
        tab.finger_move(css("canvas"), left, top, finger: finger)
      }

      wait(up_to(edit rng, 100ms))
      expect readings(tab) == before
    }

    if rng.below(2) == 0 {
      tab.cancel_touch()
    } else {
      for finger in down { tab.finger_up(finger: finger) }
    }
  }

  wait(400ms)
  expect readings(tab) == before
}

// The wheel turns where the pointer is, which has to be over the canvas.
fn turn_wheel(tab: BrowserTab, pixels: F64) { tab.scroll_by(css("canvas"), 0.0, pixels) }

test "the wheel zooms in and out, and leaves no mark with any tool" {
  set_time_limit(6m)
  tab = open_page()
  before = readings(tab)
  for tool in Tool.all {
    tab.click(tool.title)

    // Every tool has work to do here, beside a scratch.
    point_at(tab, 47.0, 37)
    turn_wheel(tab, -300.0)
    wait(50ms)
    expect tab.is_enabled("Zoom out")
    tab.scroll_by(css("canvas"), 120.0, 0.0)
    point_at(tab, 60.0, 30)
    for _ in 0..4 { turn_wheel(tab, 300.0) }
    wait(50ms)
    expect tab.is_disabled("Zoom out") and readings(tab) == before
  }
}

test "the right button, which moves the view, doesn't punch where the left one does" {
  set_time_limit(6m)
  tab = open_page_with(:punch)
  tab.right_click(css("canvas"))
  wait(50ms)
  expect figure(tab, "change") == 0

  tab.click(css("canvas"))
  expect figure(tab, "change") < 0
}

type ViewChange = wheel | button | window

// Presses close up, shifts the view so that the pointer is far from there, and drags a little way.
fn readings_after_shift(tool: Tool, change: ViewChange, lets_go: Bool) -> List<Text> {
  tab = open_page_with(tool)
  for _ in 0..2 { tab.click("Zoom in") }
  tab.point_at(css("canvas"), 200.0, 150.0)
  tab.pointer_down()
  if lets_go { tab.pointer_up() }
  pressed = readings(tab)
  match change {
    :wheel => for _ in 0..6 { turn_wheel(tab, 300.0) }
    :button => for _ in 0..2 { tab.press_in("Zoom out", "enter") }
    :window => tab.resize(1688, 760)
  }

  wait(50ms)
  expect readings(tab) == pressed
  expect tab.is_disabled("Zoom out") == (change != :window)

  if lets_go { tab.pointer_down() }
  tab.point_at(css("canvas"), 230.0, 150.0)
  tab.pointer_up()
  shown = readings(tab)
  expect shown != pressed
  tab.close()
  shown
}

test "shifting the view during a drag cuts nothing between the old place and the new" {
  set_time_limit(6m)
  (tool, change) = each(
    (Tool.carve, ViewChange.wheel),
    (Tool.scratch, ViewChange.button),
    (Tool.carve, ViewChange.window),
  )
  expect readings_after_shift(tool, change, false) == readings_after_shift(tool, change, true)
}

// Returns the tab's last readings. A test's frames are 16 ms apart, and the next tab opens at the
// same point between two of them, so that its presses span the same steps.
fn close_in_step(tab: BrowserTab, age: Duration) -> List<Text> {
  shown = readings(tab)
  tab.close()
  wait(Duration.from_ms(16 - age.ms() % 16))
  shown
}

fn readings_after_holding(tool: Tool, turns_wheel: Bool) -> List<Text> {
  began = Clock.monotonic()
  tab = open_page_with(tool)
  for _ in 0..2 { tab.click("Zoom in") }
  tab.point_at(css("canvas"), 200.0, 150.0)
  tab.pointer_down()
  for _ in 0..6 {
    wait(48ms)
    if turns_wheel { turn_wheel(tab, 300.0) }
  }

  tab.pointer_up()
  expect figure(tab, "change") != 0 and tab.is_disabled("Zoom out") == turns_wheel
  close_in_step(tab, Clock.monotonic() - began)
}

test "a tool that's held still does the same work, whether or not the wheel turns" {
  set_time_limit(6m)
  tool = each(Tool.warm, Tool.pepper, Tool.punch)
  expect readings_after_holding(tool, true) == readings_after_holding(tool, false)
}

// Makes some taps and drags, brief and long, which are drawn by the tool's number.
fn readings_after_strokes(tool: Tool, by_finger: Bool) -> List<Text> {
  began = Clock.monotonic()
  tab = open_page_with(tool)
  var rng = random.new(u64(Int(tool)))
  for slides in [0, 1, 3] {
    var at = any_pixel(edit rng)
    if by_finger {
      tab.finger_down(css("canvas"), at.0, at.1)
    } else {
      tab.point_at(css("canvas"), at.0, at.1)
      tab.pointer_down()
    }

    for _ in 0..slides {
      wait(90ms + up_to(edit rng, 30ms))

      // A test's finger slides in eight moves, so the mouse makes the same eight.
      (across, down) = (F64(rng.below(13) - 6), F64(rng.below(9) - 4))
      for _ in 0..8 {
        at = (at.0 + across, at.1 + down)
        if not by_finger { tab.point_at(css("canvas"), at.0, at.1) }
      }

      if by_finger { tab.finger_move(css("canvas"), at.0, at.1) }
    }

    wait(up_to(edit rng, 100ms))
    if by_finger { tab.finger_up() } else { tab.pointer_up() }

    // Atoms go on hopping until the warmth has faded.
    wait(if tool == :warm { 2400ms } else { up_to(edit rng, 100ms) })
  }

  expect figure(tab, "change") != 0
  close_in_step(tab, Clock.monotonic() - began)
}

// The mouse has no second finger to wait for, so it says what a finger's work should come to.
test "one finger leaves the same crystal as the mouse does, however it taps or drags" {
  set_time_limit(6m)
  tool = each(Tool.all)
  expect readings_after_strokes(tool, true) == readings_after_strokes(tool, false)
}

fn readings_after_scratch(mouse_strays: Bool, clicks: Bool = false) -> List<Text> {
  tab = open_page_with(:scratch)
  land(tab, 30.0, 60)
  slide(tab, 37.0, 60)
  if mouse_strays {
    if clicks { drag(tab, 80.0, 80.0, 30) } else { point_at(tab, 80.0, 30) }
    tab.hover("Punch")
  }

  slide(tab, 44.0, 60)
  tab.finger_up()
  expect figure(tab, "change") < 0
  shown = readings(tab)
  tab.close()
  shown
}

test "a mouse that crosses the dish neither joins a finger's drag nor ends it" {
  set_time_limit(6m)
  expect readings_after_scratch(true) == readings_after_scratch(false)
}

test "a click of the mouse takes nothing from a finger's drag" {
  set_time_limit(6m)
  expect readings_after_scratch(true, clicks: true) == readings_after_scratch(false)
}

test "the flame heals the slab by itself, until someone touches the dish" {
  set_time_limit(6m)
  tab = open_roaming_page()
  run_for(tab, 1s)
  expect figure(tab, "change") > 10

  drag(tab, 5.0, 5.0, 5)
  expect not tab.is_checked("Let the flame roam")
}

test "a page that's left alone tours the specimens, but one that's been touched stays put" {
  set_time_limit(6m)
  tab = open_tab("/")
  chosen = css("header [aria-pressed=true]")
  wait(46s)
  expect tab.texts(chosen) == ["Gaps"]
  wait(5 * 45s)
  expect tab.texts(chosen) == ["Scratches"]

  tab.click("Carve")
  wait(5m)
  expect tab.texts(chosen) == ["Scratches"]
}

test "the wheel over the dish ends the tour, and the flame goes on roaming" {
  set_time_limit(6m)
  tab = open_tab("/")
  wait(40s)
  turn_wheel(tab, -300.0)
  wait(2m)
  expect tab.texts(css("header [aria-pressed=true]")) == ["Scratches"]
  expect tab.is_checked("Let the flame roam")
}

test "the wheel over the readings doesn't end the tour" {
  set_time_limit(6m)
  tab = open_tab("/")
  wait(40s)
  tab.scroll_by(css("aside"), 0.0, 300.0)
  wait(6s)
  expect tab.texts(css("header [aria-pressed=true]")) == ["Gaps"]
}

test "the legend has the colors that the atoms are drawn in" {
  tab = open_tab("/")
  expect tab.attribute(css("[aria-label='6 neighbors'] circle"), "fill") == "rgb(48 63 125)"
  expect tab.attribute(css("[aria-label='3 neighbors'] circle"), "fill") == "rgb(255 216 77)"
  expect tab.texts(css(".legend span")).first() == "in the bulk"
}

test "the help gives the odds at the flame's temperature" {
  tab = open_tab("/")
  tab.type("Flame", "1160")
  tab.click("How it works")

  // These are e to the powers 0.5, 2.5, 4.5 and 6.5.
  expect tab.texts(css(".odds dd")) == ["1 in 1.6", "1 in 12", "1 in 90", "1 in 665"]
  tab.click("Close")
  expect tab.count(css(".odds")) == 0
}

test "the help explains the bed's mark" {
  tab = open_tab("/")
  tab.click("How it works")
  expect tab.has_text(css(".help"), "sandy line is the bed")
}

test "the help explains ticks, Holes, Pieces and the experiment, even during a run" {
  tab = open_tab("/")
  tab.click("Run")
  tab.click("How it works")
  for words in ["A tick is", "Holes counts", "Pieces counts", "flip between the two Afters"] {
    expect tab.has_text(css(".help"), words)
  }
}

test "the help's odds are rounded to the nearest" {
  tab = open_tab("/")
  tab.type("Flame", "1220")
  tab.click("How it works")

  // These are 1.61, 10.77, 72.15 and 483.15.
  expect tab.texts(css(".odds dd")) == ["1 in 1.6", "1 in 11", "1 in 72", "1 in 483"]
}

test "keys pick a tool, pause, and show the bonds" {
  tab = open_tab("/")
  tab.click("Slow")
  for key in ["3", "p", "b"] { tab.press(key) }
  expect tab.texts(css("[aria-pressed=true]")) == ["Scratches", "Punch", "Pause"]
  expect tab.is_checked("Show bonds")

  tab.press("p")
  expect tab.texts(css("aside [aria-pressed=true]")) == ["Slow"]
}

test "the keyboard alone can reach the dish, and punch a hole" {
  set_time_limit(6m)
  tab = open_page()
  tab.focus("How it works")
  for key in ["3", "tab", "right", "space"] { tab.press(key) }
  expect figure(tab, "change") < 0
}

// Drags from the middle of the canvas across the longest scratch, 10 pixels at a time, and then
// moves on without pressing.
fn readings_after_path(tool: Tool, by_keys: Bool) -> List<Text> {
  began = Clock.monotonic()
  tab = open_page_with(tool)

  // The page measures its canvas in whole pixels.
  box = tab.bounding_box(css("canvas"))
  var at = (box.width.round() / 2.0, box.height.round() / 2.0)
  if by_keys { tab.focus(css("canvas")) }
  for k, key in "left left left up up up up up up up up right down right".words().list() {
    at.0 += F64(10 * (Int(key == "right") - Int(key == "left")))
    at.1 += F64(10 * (Int(key == "down") - Int(key == "up")))
    if by_keys { tab.press(key) } else { tab.point_at(css("canvas"), at.0, at.1) }
    match k {
      0 => if by_keys { tab.key_down("space") } else { tab.pointer_down() }
      4 if by_keys => tab.key_repeat("space")
      12 => if by_keys { tab.key_up("space") } else { tab.pointer_up() }
      else => {}
    }

    wait(16ms)
  }

  expect figure(tab, "change") != 0
  close_in_step(tab, Clock.monotonic() - began)
}

test "the keyboard leaves the same crystal as the mouse does, with every tool" {
  set_time_limit(6m)
  tool = each(Tool.all)
  expect readings_after_path(tool, true) == readings_after_path(tool, false)
}

test "Shift and an arrow move the view and cut nothing, even while Space is held" {
  set_time_limit(6m)
  tab = open_page_with(:carve)
  tab.click("Zoom in")
  tab.press_in(css("canvas"), "space")
  expect figure(tab, "change") == 0  // That only showed the ring.

  tab.key_down("space")
  carved = readings(tab)
  expect figure(tab, "change") < 0
  for _ in 0..8 { tab.press("shift+right") }
  tab.press("shift+up")
  tab.key_up("space")
  expect readings(tab) == carved

  // The square hole is now in the middle of the canvas, with the bulk to its left.
  look(tab)
  (x, y) = pixel_of(tab, 64.0, 44.5)
  expect [-45.0, -40.0, 0.0].all(left => tab.color_at(css("canvas"), x + left, y - 30.0).b < 70)
  expect [-150.0, -145.0].any(left => tab.color_at(css("canvas"), x + left, y - 30.0).b > 85)
}

// Whether a ring is drawn round a pixel, which is looked for on all four sides. It's paler than the
// floor, the bulk or a hole's edge.
fn has_ring(tab: BrowserTab, at: (F64, F64), radius: F64) -> Bool {
  [(1.0, 0.0), (-1.0, 0.0), (0.0, 1.0), (0.0, -1.0)].all(
    ((across, down)) => [-1.0, 0.0, 1.0].any(off => {
      color =
        tab.color_at(css("canvas"), at.0 + across * (radius + off), at.1 + down * (radius + off))
      min(color.r, min(color.g, color.b)) > 110
    })
  )
}

// How many pixels an atom is across, with no zoom.
fn atom_size(tab: BrowserTab) -> F64 { pixel_of(tab, 1.0, 0.0).0 - pixel_of(tab, 0.0, 0.0).0 }

test "after a resize or the wheel, Space punches inside the ring, and an arrow moves it one step" {
  set_time_limit(6m)
  (by_wheel, key) = (each(false, true), each("space", "left"))
  tab = open_page_with(:punch)
  if by_wheel { point_at(tab, 64.0, 40) }
  tab.focus(css("canvas"))
  for _ in 0..9 { tab.press("right") }
  atoms_right = 90.0 / atom_size(tab)
  if by_wheel { turn_wheel(tab, -300.0) } else { tab.resize(1000, 640) }
  look(tab)

  // After the keys, a test's wheel turns at the middle of the canvas.
  wheel = gestures.wheel(PointerEvent { dy: -300.0 }, always_zooms: true)
  (row, zoom) = if by_wheel { (40.0, wheel.scale) } else { (44.5, 1.0) }
  (x, y) = pixel_of(tab, 64.0 + atoms_right, row, zoom: zoom)
  scale = atom_size(tab) * zoom
  expect has_ring(tab, (x, y), 5.0 * scale)

  tab.press(key)
  run_for(tab, 900ms)
  look(tab)
  if key == "left" {
    expect has_ring(tab, (x - 10.0, y), 5.0 * scale)
  } else {
    expect has_ring(tab, (x, y), 5.0 * scale) and figure(tab, "holes") == 4
    for atoms in [-3.0, 0.0, 3.0] {
      expect tab.color_at(css("canvas"), x + atoms * scale, y).b < 70
    }
  }
}

// Space's work in a view that hasn't shifted says what it should come to in one that has.
test "however the view shifts, Space does the same work, and a held Space goes on from the ring" {
  set_time_limit(6m)
  tool = each(Tool.scratch, Tool.punch, Tool.carve)
  tab = open_page_with(tool)
  var rng = random.new(u64(Int(tool)))
  for _ in 0..3 {
    tab.resize(1188, 760)
    tab.press("r")
    wait(50ms)
    if tab.is_enabled("Zoom out") { tab.click("Show all") }
    point_at(tab, 66.0, 42)
    tab.focus(css("canvas"))
    for _ in 0..3 + rng.below(4) { tab.press(["right", "down"][rng.below(2)]) }
    tab.press("space")
    wanted = readings(tab)
    expect figure(tab, "holes") == 4
    tab.press("r")

    for is_held in [false, true] {
      if rng.below(2) == 0 {
        turn_wheel(tab, -F64(100 + rng.below(200)))
      } else {
        tab.resize(900 + rng.below(700), 640 + rng.below(260))
      }

      wait(50ms)
      if not is_held { tab.key_down("space") }
      expect readings(tab) == wanted
    }

    // A stroke from anywhere else would make a second hole.
    tab.press("right")
    tab.key_up("space")
    expect figure(tab, "holes") == 4
  }
}

test "Space cuts nothing while no ring shows, whether it's out of the view or all round it" {
  set_time_limit(6m)
  tab = open_page_with(:carve)
  fresh = readings(tab)
  for is_held in [false, true] {
    // The ring is left above the slab, and the view closes in on the bulk.
    if tab.is_enabled("Zoom out") { tab.click("Show all") }
    point_at(tab, 72.0, 56)
    tab.focus(css("canvas"))
    for _ in 0..26 { tab.press("up") }
    if is_held { tab.key_down("space") }
    for _ in 0..3 { turn_wheel(tab, -300.0) }
    wait(50ms)
    if is_held { tab.press("down") } else { tab.key_down("space") }
    tab.key_up("space")
    expect readings(tab) == fresh

    // That brought the ring back.
    tab.press("space")
    expect figure(tab, "holes") == 4
    tab.press("r")
  }

  tab.type("Tool size", "200")
  for _ in 0..6 { turn_wheel(tab, -300.0) }
  expect tab.is_disabled("Zoom in")
  tab.press_in(css("canvas"), "5")
  tab.press("up")
  tab.key_down("space")
  wait(100ms)
  tab.key_up("space")
  expect readings(tab) == fresh

  // Warm cuts nothing, and its ring is wider than the closest view, so it still works.
  tab.press("1")
  tab.key_down("space")
  wait(500ms)
  expect figure(tab, "change") > 0
}

test "Pepper that's held by Space stops when the wheel takes its ring out of sight" {
  set_time_limit(6m)
  tab = open_page_with(:pepper)
  tab.focus(css("canvas"))
  for _ in 0..17 { tab.press("up") }
  tab.key_down("space")
  wait(100ms)
  for _ in 0..4 { turn_wheel(tab, -300.0) }
  peppered = figure(tab, "change")
  wait(200ms)
  expect figure(tab, "change") == peppered < 0
}

test "a tool that's held by Space stops when the dish loses the focus" {
  set_time_limit(6m)
  tab = open_page_with(:pepper)
  tab.press_in(css("canvas"), "right")
  tab.key_down("space")
  wait(100ms)
  tab.press("tab")
  peppered = figure(tab, "change")
  tab.key_up("space")
  wait(100ms)
  expect figure(tab, "change") == peppered < 0
}

test "the atoms outlast a lost GPU, and R starts the specimen over" {
  set_time_limit(6m)
  tab = open_page()
  tab.click("Punch")
  drag(tab, 72.0, 72.0, 42)
  tab.lose_gpu(1s)
  run_for(tab, 3200ms)
  look(tab)
  expect seen_at(tab, 72.0, 42) == "empty" and seen_at(tab, 82.0, 42) == "indigo"

  tab.press("r")
  expect figure(tab, "bonds") == World(1).lattice.bonds
}

test "the page fits a phone" {
  tab = open_tab("/")
  tab.resize(390, 800)
  expect not tab.overflows_horizontally(css("html"))
  expect tab.bounding_box(css("canvas")).width > 350.0 and tab.bounding_box("Build").y < 600.0
}

test "a phone on its side shows the whole dish at once" {
  tab = open_tab("/")
  tab.resize(667, 375)
  expect tab.bounding_box(css("canvas")).height < 375.0
}

test "a pinch whose second finger lands in the canvas's top right corner punches no hole" {
  set_time_limit(6m)
  tab = open_page_with(:punch)
  tab.resize(1100, 680)
  wait(50ms)
  land(tab, 72.0, 42)
  tab.finger_down(css(".stage"), tab.bounding_box(css("canvas")).width - 24.0, 24.0, finger: 2)
  tab.finger_up(finger: 1)
  expect figure(tab, "bonds") == 13_569
}

test "in any window, there's room to scroll past the canvas, and nothing covers it" {
  set_time_limit(6m)
  tab = open_tab("/")
  for (width, height) in [(320, 568), (568, 280), (760, 360), (761, 360), (760, 600), (1100, 680)] {
    tab.resize(width, height)
    canvas = tab.bounding_box(css("canvas"))
    expect canvas.height < 0.85 * F64(height)

    for button in ["Zoom in", "Zoom out", "Show all"] {
      expect tab.bounding_box(button).y >= canvas.y + canvas.height
    }

    // `point_at` fails if something else is in the way.
    for x in [6.0, canvas.width - 96.0, canvas.width - 24.0, canvas.width - 6.0] {
      for y in [6.0, 24.0, canvas.height - 6.0] { tab.point_at(css("canvas"), x, y) }
    }
  }
}

fn recipe_on(tab: BrowserTab) -> List<Text> {
  ["Temperature", "Hold (ticks)", "Cooling (ticks)"].map(field => tab.value(field))
}

fn set_recipe(tab: BrowserTab, kelvin: Int, hold: Int, cooling: Int) {
  tab.type("Temperature", "{kelvin.with_commas()} K")
  tab.type("Hold (ticks)", "{hold.with_commas()}")
  tab.type("Cooling (ticks)", "{cooling.with_commas()}")
}

// The temperature and the ticks, or nothing if there's no run.
fn progress(tab: BrowserTab) -> List<Text> { tab.texts(css("#progress span")) }

test "the presets fill in the recipe, which offers just the ticket's values" {
  tab = open_tab("/")
  set_recipe(tab, 300, 50_000, 200_000)
  expect recipe_on(tab) == ["300", "50000", "200000"]
  tab.click("Slow cool")
  expect recipe_on(tab) == ["2400", "5000", "50000"]
  tab.click("Quench")
  expect recipe_on(tab) == ["2400", "5000", "0"]

  expect tab.texts(css(".recipe option"))
    == List.filled_by(106, k => "{(300 + 20 * k).with_commas()} K")
      + List.filled_by(50, k => "{(1000 + 1000 * k).with_commas()}")
      + List.filled_by(201, k => "{(1000 * k).with_commas()}")
}

test "Run ends the tour and the roaming, turns the oven off, and locks all that could meddle" {
  tab = open_tab("/")
  tab.type("Oven", "800")
  tab.click("Run")
  expect progress(tab) == ["2,400 K", "0 of 5,000 ticks"]
  expect tab.value("Oven") == "20" and not tab.is_checked("Let the flame roam")
  expect tab.has_text(css("#tool-hint"), "A run locks the tools")

  locked = Tool.all.map(tool => Text(tool.title))
    + ["Flame", "Oven", "Tool size", "Let the flame roam", "Quench", "Slow cool"]
    + ["Temperature", "Hold (ticks)", "Cooling (ticks)"]
  expect locked.all(control => tab.is_disabled(control))
  expect tab.attribute("Run", "aria-disabled") == "true"
  for control in ["Pause", "Slow", "Show bonds", "Zoom in", "How it works"] {
    expect tab.is_enabled(control)
  }

  tab.press("3")
  wait(46s)
  expect tab.texts(css("[aria-pressed=true]")) == ["Scratches", "Warm", "Fast"]

  tab.click("Stop")
  expect progress(tab) == [] and locked.all(control => tab.is_enabled(control))
  expect not tab.has_text(css("#tool-hint"), "A run locks the tools")
}

test "a run shows its temperature and its ticks, which follow the pace" {
  set_time_limit(6m)
  tab = open_page()
  tab.click("Slow")
  set_recipe(tab, 400, 1000, 2000)
  tab.click("Run")

  // A test's frames are 16 ms apart, and the stage then takes 19 steps in every 20 frames.
  wait(960ms)
  expect progress(tab) == ["400 K", "684 of 3,000 ticks"]
  wait(960ms)
  tab.press("p")
  expect progress(tab) == ["330 K", "1,368 of 3,000 ticks"]

  paused = readings(tab)
  wait(500ms)
  expect progress(tab) == ["330 K", "1,368 of 3,000 ticks"] and readings(tab) == paused

  tab.click("Fast")
  wait(300ms)
  expect progress(tab) == []
}

test "no mouse, finger or key cuts during a run, then or later" {
  set_time_limit(6m)
  tab = open_page_with(:punch)
  tab.click("Pause")
  tab.click("Slow cool")
  tab.click("Run")
  drag(tab, 72.0, 72.0, 42)
  land(tab, 40.0, 50)
  tab.finger_up()
  tab.focus(css("canvas"))
  for key in ["right", "space"] { tab.press(key) }
  wait(300ms)
  expect figures_on(tab) == (13_569, 3, 2)

  // This finger's work would still be waiting when the run stops.
  land(tab, 72.0, 42)
  tab.press_in("Stop", "enter")
  wait(300ms)
  tab.finger_up()
  expect figures_on(tab) == (13_569, 3, 2)
  expect row_on(tab, 1) == [
    "1. Scratches Stopped at 0 ticks",
    "2,400 K, hold 5,000, cool 50,000",
    "13,569 → 13,569",
    "3 → 3",
    "2 → 2",
  ]

  drag(tab, 72.0, 72.0, 42)
  expect figures_on(tab) == (13_533, 4, 2)
}

test "a press that spans a run's start or its end does nothing once it's over" {
  set_time_limit(6m)
  (tool, presses_first) = (each(Tool.carve, Tool.pepper), each(true, false))
  tab = open_page_with(tool)
  tab.click("Pause")
  point_at(tab, 10.0, 10)  // No atom is within reach here.
  if presses_first { tab.pointer_down() }
  tab.press_in("Run", "enter")
  if not presses_first { tab.pointer_down() }
  tab.press_in("Stop", "enter")
  point_at(tab, 72.0, 42)
  wait(100ms)
  expect progress(tab) == [] and figure(tab, "change") == 0
}

// The run is stopped before its first step, so what's shown is what it began with.
fn readings_at_start(tool: Tool, by_finger: Bool) -> List<Text> {
  began = Clock.monotonic()
  tab = open_page_with(tool)
  tab.type("Flame", "2400")
  if by_finger {
    land(tab, 47.0, 37)
  } else {
    point_at(tab, 47.0, 37)
    tab.pointer_down()
  }

  wait(150ms)
  for button in ["Run", "Stop"] { tab.press_in(button, "enter") }
  wait(300ms)
  expect figure(tab, "change") != 0
  close_in_step(tab, Clock.monotonic() - began)
}

test "Run first does a finger's waiting work, so it starts from what the mouse would have left" {
  set_time_limit(6m)
  tool = each(Tool.punch, Tool.pepper, Tool.warm)
  expect readings_at_start(tool, true) == readings_at_start(tool, false)
}

// A row's cells, without its buttons. Its place counts from the top.
fn row_on(tab: BrowserTab, place: Int) -> List<Text> {
  tab.texts(css(".results tbody tr:nth-child({place}) td:not(:last-child)"))
    .map(cell => cell.replace("\u{a0}", " "))
}

fn row_titles(tab: BrowserTab) -> List<Text> { tab.texts(css(".results td strong")) }

// How a row words the change from some figures to those that are on the page.
fn changes_since(tab: BrowserTab, before: [Text]) -> List<Text> {
  now = tab.texts(css("#bonds, #holes, #pieces"))
  [0, 1, 2].map(k => "{before[k]} → {now[k]}")
}

fn finish_run(tab: BrowserTab) {
  tab.click("Run")
  expect becomes_true(1m, () => progress(tab) == [])
}

test "two runs from one start each add a row, whose Afters can be flipped between" {
  set_time_limit(24m)
  tab = open_page()
  expect tab.is_visible("Each run adds a row here.")
  finish_run(tab)
  (quenched, first_row) = (readings(tab), row_on(tab, 1))
  expect first_row
    == ["1. Scratches", "2,400 K, hold 5,000, cool 0"] + changes_since(tab, ["13,569", "3", "2"])
  (bonds, holes, pieces) = figures_on(tab)
  expect 10_400 <= bonds <= 11_300 and holes > 100 and pieces > 200
  wait(1s)
  expect readings(tab) == quenched

  tab.click("Before run 1")
  expect figures_on(tab) == (13_569, 3, 2)
  set_recipe(tab, 800, 1000, 2000)
  finish_run(tab)
  annealed = readings(tab)
  expect row_on(tab, 1)
    == ["2. Scratches", "800 K, hold 1,000, cool 2,000"] + changes_since(tab, ["13,569", "3", "2"])
  expect row_on(tab, 2) == first_row and annealed != quenched

  for _ in 0..2 {
    tab.click("After run 1")
    expect readings(tab) == quenched
    tab.click("After run 2")
    expect readings(tab) == annealed
  }
}

test "Before puts the page back as it was, but for the recipe, the pace and the view" {
  set_time_limit(6m)
  tab = open_page_with(:punch)
  tab.type("Tool size", "90")
  drag(tab, 72.0, 72.0, 42)
  punched = readings(tab)
  tab.click("Run")
  wait(200ms)
  tab.click("Mist")
  tab.click("Carve")
  drag(tab, 2.0, 126.0, 30)
  tab.click("Build")
  drag(tab, 2.0, 60.0, 4)
  tab.type("Oven", "800")
  for control in ["Let the flame roam", "Slow", "Slow cool", "Zoom in"] { tab.click(control) }
  wait(300ms)

  tab.click("Before run 1")
  wait(300ms)
  expect readings(tab) == punched and punched[..4] == ["13,533", "4", "2", "−36"]
  expect spare(tab) == "650 spare atoms."
  expect tab.texts(css("[aria-pressed=true]")) == ["Scratches", "Build", "Slow"]
  expect tab.value("Oven") == "20" and not tab.is_checked("Let the flame roam")
  expect tab.texts(css(".chart small")) == ["high 13,533", "low 13,533"]
  expect recipe_on(tab) == ["2400", "5000", "50000"] and tab.is_enabled("Zoom out")

  tab.click("Show all")
  look(tab)
  expect seen_at(tab, 72.0, 42) == "empty" and seen_at(tab, 82.0, 42) == "indigo"
  expect has_line(tab, pixel_of(tab, 40.25, 75.5))
}

test "a new specimen or R stops a run first, and the row's After brings back what it had made" {
  set_time_limit(6m)
  by_key = each(false, true)
  tab = open_page()
  tab.click("Slow cool")
  tab.click("Run")
  wait(1s)
  (boiled, ticks) = (readings(tab), progress(tab)[1].replace(" of 55,000", ""))
  changes = changes_since(tab, ["13,569", "3", "2"])
  if by_key { tab.press("r") } else { tab.click("Wires") }
  expect row_on(tab, 1)
    == ["1. Scratches Stopped at {ticks}", "2,400 K, hold 5,000, cool 50,000"] + changes

  wait(300ms)
  expect figures_on(tab) == if by_key { (13_569, 3, 2) } else { (12_557, 6, 2) }
  tab.click("After run 1")
  expect readings(tab) == boiled and tab.texts(css("header [aria-pressed=true]")) == ["Scratches"]
}

test "the latest six rows are kept, and carving what one brought back changes none of them" {
  set_time_limit(6m)
  tab = open_page_with(:carve)
  for _ in 0..7 {
    tab.click("Run")
    wait(50ms)
    tab.click("Stop")
  }

  expect row_titles(tab) == [7, 6, 5, 4, 3, 2].map(number => "{number}. Scratches")
  rows = tab.texts(css(".results td"))
  tab.click("Before run 2")
  brought_back = readings(tab)
  drag(tab, 30.0, 90.0, 50)
  expect readings(tab) != brought_back
  tab.click("Before run 2")
  expect readings(tab) == brought_back and tab.texts(css(".results td")) == rows
}

test "Before ends a press, and drops the work that a finger has waiting" {
  set_time_limit(6m)
  tab = open_page_with(each(Tool.pepper, Tool.warm))
  for button in ["Run", "Stop"] { tab.press_in(button, "enter") }
  fresh = readings(tab)
  land(tab, 47.0, 37)
  wait(150ms)
  tab.press_in("Before run 1", "enter")
  wait(400ms)
  expect readings(tab) == fresh
}

test "the keyboard alone can start a run, stop it and reach its row, which a run locks" {
  tab = open_tab("/")
  tab.focus("Cooling (ticks)")
  for key in ["tab", "enter", "enter"] { tab.press(key) }
  expect progress(tab) != [] and tab.is_focused("Run")
  for key in ["tab", "enter", "enter", "tab", "tab"] { tab.press(key) }
  expect row_titles(tab) == ["1. Scratches"] and tab.is_focused("Before run 1")

  why = "A run locks Before and After."
  expect not tab.is_visible(why)
  tab.click("Run")
  expect tab.is_disabled("Before run 1") and tab.is_disabled("After run 1") and tab.is_visible(why)
}

fn is_inside(inner: BoundingBox, outer: BoundingBox) -> Bool {
  outer.x <= inner.x
    and inner.x + inner.width <= outer.x + outer.width
    and outer.y <= inner.y
    and inner.y + inner.height <= outer.y + outer.height
}

test "at 1100 by 680, the dish is in sight with a run's progress, and then with the latest rows" {
  set_time_limit(6m)
  tab = open_tab("/")
  tab.resize(1100, 680)
  window = BoundingBox { x: 0.0, y: 0.0, width: 1100.0, height: 680.0 }
  set_recipe(tab, 2400, 50_000, 200_000)
  for number in 1..=7 {
    // That scrolls down to the oldest row.
    if number > 1 { tab.click("Before run 1") }
    tab.click("Run")
    for part in [css("canvas"), css("#progress"), "Stop", "Pause"] {
      expect is_inside(tab.bounding_box(part), window)
    }

    tab.click("Stop")
  }

  table = tab.bounding_box(css(".results .data-table"))
  expect is_inside(table, window) and is_inside(tab.bounding_box(css("canvas")), window)
  for row in tab.bounding_boxes(css(".results tbody tr"))[..2] { expect is_inside(row, table) }
}

test "in any window, starting or ending a run leaves the dish's size alone, and all fits across" {
  set_time_limit(6m)
  tab = open_tab("/")
  set_recipe(tab, 2400, 50_000, 200_000)
  for (width, height) in [
    (320, 568), (390, 800), (761, 600), (844, 390), (1100, 680), (1600, 900),
  ] {
    tab.resize(width, height)
    for tool in ["Warm", "Build"] {
      tab.click(tool)
      before = tab.bounding_box(css("canvas"))
      for button in ["Run", "Stop"] {
        tab.click(button)
        now = tab.bounding_box(css("canvas"))
        expect (now.width, now.height) == (before.width, before.height)
      }
    }

    for part in ["html", "main", "aside", ".results .data-table"] {
      expect not tab.overflows_horizontally(css(part))
    }
  }
}

fn can_undo(tab: BrowserTab) -> Bool { tab.attribute("Undo", "aria-disabled") != "true" }

// The page counts the spare atoms only while Build is the tool, which it then stays.
fn expect_crystal(tab: BrowserTab, figures: (Int, Int, Int), spares: Int) {
  tab.press("6")
  expect figures_on(tab) == figures and spare(tab) == "{spares} spare atoms."
}

fn expect_fresh(tab: BrowserTab) {
  expect_crystal(tab, (13_569, 3, 2), 577)
  expect tab.texts(css("#change")) == ["+0"]
}

fn expect_punched(tab: BrowserTab) { expect_crystal(tab, (13_533, 4, 2), 650) }

fn open_punched_page() -> BrowserTab {
  tab = open_page_with(:punch)
  expect not can_undo(tab)
  tab.type("Tool size", "90")
  drag(tab, 72.0, 72.0, 42)
  tab
}

test "Undo takes back a punch, by its button or its keys, and while paused" {
  set_time_limit(6m)
  tab = open_page()
  tab.type("Tool size", "90")
  for way in ["Undo", "ctrl+z", "meta+z", "paused"] {
    expect not can_undo(tab)
    if way == "paused" { tab.click("Pause") }
    tab.click("Punch")
    drag(tab, 72.0, 72.0, 42)
    expect_punched(tab)
    expect can_undo(tab)
    if way.ends_with("+z") { tab.press(way) } else { tab.click("Undo") }
    expect_fresh(tab)
  }

  expect not can_undo(tab) and tab.is_focused("Undo")
  run_for(tab, 1s)
  look(tab)
  expect seen_at(tab, 72.0, 42) == "indigo"
}

test "there's one step of Undo, and no redo" {
  set_time_limit(6m)
  tab = open_punched_page()
  drag(tab, 72.0, 72.0, 22)
  tab.press_in("Temperature", "ctrl+z")
  tab.focus("Undo")
  expect_punched(tab)
  punched = readings(tab)
  for key in ["ctrl+z", "ctrl+shift+z", "enter"] {
    tab.press(key)
    expect readings(tab) == punched and not can_undo(tab)
  }

  run_for(tab, 1s)
  look(tab)
  expect seen_at(tab, 72.0, 42) == "empty" and seen_at(tab, 72.0, 22) == "indigo"
}

test "a drag of twenty moves is undone at once" {
  set_time_limit(6m)
  tab = open_page_with(:carve)
  for row in [14, 20, 26] { drag(tab, 2.0, 126.0, row) }
  tab.click("Build")
  heaped = (readings(tab), spare(tab))
  tab.click("Carve")
  point_at(tab, 2.0, 32)
  tab.pointer_down()
  for k in 1..=20 { point_at(tab, 2.0 + 6.2 * F64(k), 32) }
  tab.pointer_up()
  tab.click("Build")
  expect spare(tab) != heaped.1
  tab.click("Undo")
  expect (readings(tab), spare(tab)) == heaped
}

test "Undo takes back a line of Build, and a second of Pepper" {
  set_time_limit(6m)
  tab = open_page_with(:build)
  drag(tab, 10.0, 60.0, 4)
  expect figure(tab, "pieces") == 3
  tab.click("Undo")
  expect_fresh(tab)

  tab.click("Pepper")
  point_at(tab, 72.0, 42)
  tab.pointer_down()
  wait(1s)
  tab.pointer_up()
  expect figure(tab, "change") < -100
  tab.click("Undo")
  expect_fresh(tab)
}

test "Undo fills a punched hole, and keeps the healing that came after it" {
  set_time_limit(6m)
  tab = open_punched_page()
  tab.click("Warm")
  point_at(tab, 32.0, 46)
  tab.pointer_down()
  wait(3s)
  tab.pointer_up()
  wait(3s)
  (bonds, holes, pieces) = figures_on(tab)
  chart = tab.attribute(css(".chart polyline"), "points")
  expect bonds > 13_533
  tab.click("Undo")
  expect_crystal(tab, (bonds + 36, holes - 1, pieces), 577)

  // Only the chart's end has followed Bonds, so the same punch brings the same line back.
  tab.click("Punch")
  drag(tab, 72.0, 72.0, 42)
  expect tab.attribute(css(".chart polyline"), "points") == chart
}

test "neither a punch of empty space nor a pinch uses up the step, and the view stays" {
  set_time_limit(6m)
  tab = open_punched_page()
  drag(tab, 64.0, 64.0, 6)
  land(tab, 40.0, 50)
  wait(100ms)
  spread(tab, 40.0, 50)
  for finger in [1, 2] { tab.finger_up(finger: finger) }
  tab.click("Undo")
  expect_fresh(tab)
  expect tab.is_enabled("Zoom out")
}

// The punch of a tool at its usual size, which leaves 664 spare atoms.
fn open_page_with_hole() -> BrowserTab {
  tab = open_page_with(:punch)
  drag(tab, 72.0, 72.0, 42)
  expect figures_on(tab) == (13_533, 4, 2)
  tab
}

test "Undo takes back just a Build over spare atoms, even after presses that changed nothing" {
  set_time_limit(6m)
  tab = open_page_with_hole()
  tab.click("Build")
  drag(tab, 20.0, 40.0, 87)
  expect_crystal(tab, (13_533, 4, 2), 596)
  if each(false, true) {
    drag(tab, 20.0, 40.0, 87)
    tab.click("Punch")
    drag(tab, 64.0, 64.0, 6)
  }

  tab.click("Undo")
  expect_crystal(tab, (13_533, 4, 2), 664)
  expect not can_undo(tab)
}

test "Undo during a drag ends it and takes it back, and the next one carves as usual" {
  set_time_limit(6m)
  tab = open_page_with(:carve)
  point_at(tab, 2.0, 20)
  tab.pointer_down()
  point_at(tab, 64.0, 20)
  expect figure(tab, "change") < 0
  tab.press("ctrl+z")
  point_at(tab, 126.0, 20)
  tab.pointer_up()
  expect not can_undo(tab)
  expect_fresh(tab)

  tab.click("Carve")
  drag(tab, 2.0, 126.0, 20)
  expect figure(tab, "change") < 0 and can_undo(tab)
}

test "Undo ends a press of Space, but not a press of Warm" {
  set_time_limit(6m)
  tab = open_page_with(:pepper)
  tab.press_in(css("canvas"), "right")
  tab.key_down("space")
  wait(100ms)
  expect figure(tab, "change") < 0
  tab.press("ctrl+z")
  tab.key_repeat("space")
  wait(100ms)
  tab.key_up("space")
  expect_fresh(tab)

  tab.click("Punch")
  drag(tab, 72.0, 72.0, 42)
  tab.click("Warm")
  point_at(tab, 47.0, 37)
  tab.pointer_down()
  tab.press("ctrl+z")
  expect figures_on(tab) == (13_569, 3, 2)
  wait(1s)
  expect figure(tab, "change") > 15 and not can_undo(tab)
}

test "Undo drops a finger's waiting work, and leaves the press before it alone" {
  set_time_limit(6m)
  tab = open_punched_page()
  tab.click(each("Punch", "Carve", "Pepper"))
  land(tab, 72.0, 22)
  wait(100ms)
  for key in ["ctrl", "z"] { tab.key_down(key) }
  tab.key_repeat("z")
  for key in ["z", "ctrl"] { tab.key_up(key) }
  wait(300ms)
  slide(tab, 60.0, 22)
  tab.finger_up()
  expect_punched(tab)
  tab.click("Undo")
  expect_fresh(tab)
}

test "a tap on Undo takes back the press that another finger or the mouse is making, and no more" {
  set_time_limit(6m)
  tab = open_page_with(:carve)
  land(tab, 72.0, 42)
  wait(300ms)
  expect figure(tab, "change") < 0
  tab.finger_down("Undo", 10.0, 10.0, finger: 2)
  tab.finger_up(finger: 2)
  slide(tab, 60.0, 42)
  tab.finger_up()
  expect figures_on(tab) == (13_569, 3, 2) and tab.is_disabled("Zoom out")

  // The mouse's press is in empty space, so the hole is still there to undo.
  tab.click("Punch")
  for by_key in [true, false] {
    drag(tab, 72.0, 72.0, 42)
    point_at(tab, 64.0, 6)
    tab.pointer_down()
    tab.tap("Undo")
    tab.pointer_up()
    expect figures_on(tab) == (13_533, 4, 2)
    if by_key { tab.press_in("Undo", "enter") } else { tab.tap("Undo") }
    expect figures_on(tab) == (13_569, 3, 2)
  }
}

test "a click on Undo while Space is held takes back that press, and not the one before" {
  set_time_limit(6m)
  tab = open_page_with_hole()
  point_at(tab, 64.0, 6)
  tab.key_down("space")
  tab.click("Undo")
  tab.key_repeat("space")
  tab.key_up("space")
  expect figures_on(tab) == (13_533, 4, 2) and can_undo(tab)
  tab.click("Undo")
  expect figures_on(tab) == (13_569, 3, 2)
}

test "Undo ends a press that began as Warm, as soon as another tool has been chosen" {
  set_time_limit(6m)
  tab = open_page_with_hole()
  tab.click("Warm")
  point_at(tab, 64.0, 6)
  tab.pointer_down()
  for key in ["4", "ctrl+z"] { tab.press(key) }
  point_at(tab, 64.0, 30)
  tab.pointer_up()
  expect figures_on(tab) == (13_533, 4, 2) and can_undo(tab)
}

test "R ends a drag, with or without Undo after it, and the next one carves as usual" {
  set_time_limit(6m)
  tab = open_page_with(:carve)
  point_at(tab, 20.0, 20)
  tab.pointer_down()
  point_at(tab, 50.0, 20)
  tab.press("r")
  if each(true, false) { tab.press("ctrl+z") }
  point_at(tab, 90.0, 20)
  tab.pointer_up()
  expect not can_undo(tab)
  expect_fresh(tab)

  tab.click("Carve")
  drag(tab, 20.0, 90.0, 20)
  expect figure(tab, "change") < 0 and can_undo(tab)
}

test "Undo heeds each tap of a second finger, whichever finger lifts first" {
  set_time_limit(6m)
  tab = open_page_with_hole()
  land(tab, 64.0, 6)
  for figures in [(13_533, 4, 2), (13_569, 3, 2)] {
    tab.finger_down("Undo", 10.0, 10.0, finger: 2)
    tab.finger_up(finger: 2)
    expect figures_on(tab) == figures
  }

  tab.finger_up()
  tab.click("Carve")
  land(tab, 40.0, 22)
  slide(tab, 70.0, 22)
  wait(300ms)
  expect figure(tab, "change") < 0
  tab.finger_down("Undo", 10.0, 10.0, finger: 2)
  for finger in [1, 2] { tab.finger_up(finger: finger) }
  expect_fresh(tab)
}

type Holder = mouse | finger | space
type Ending = click | tap | keys | enter | start_over | specimen

// Presses just above the slab, where Carve reaches no atom.
fn Holder.press(self, tab: BrowserTab) {
  if self == :finger { return land(tab, 64.0, 9) }
  point_at(tab, 64.0, 9)
  if self == :mouse { return tab.pointer_down() }
  tab.focus(css("canvas"))
  tab.key_down("space")
}

// Moves down by about four rows, to `row`, and waits for a finger's work to show.
fn Holder.descend(self, tab: BrowserTab, row: Int) {
  match self {
    :mouse => point_at(tab, 64.0, row)
    :finger => {
      slide(tab, 64.0, row)
      wait(270ms)
    }
    :space => {
      tab.key_repeat("space")
      for _ in 0..2 { tab.press("down") }
    }
  }
}

fn Holder.let_go(self, tab: BrowserTab) {
  match self {
    :mouse => tab.pointer_up()
    :finger => tab.finger_up()
    :space => tab.key_up("space")
  }
}

fn Ending.end(self, tab: BrowserTab) {
  match self {
    :click => tab.click("Undo")
    :tap => {
      tab.finger_down("Undo", 10.0, 10.0, finger: 2)
      tab.finger_up(finger: 2)
    }
    :keys => tab.press("ctrl+z")
    :enter => tab.press_in("Undo", "enter")
    :start_over => tab.press("r")
    :specimen => tab.press_in("Scratches", "enter")
  }
}

test "however a press is held, Undo or a specimen ends it, and Undo takes back no other" {
  set_time_limit(6m)
  (holder, first_key) = (each(Holder.all), each("1", "4"))
  tab = open_page()
  for ending in Ending.all {
    // The mouse can't click while it's held, and Space lets go when the focus leaves the dish.
    if (holder, ending) is (:mouse, :click) | (:space, :enter) { continue }
    for cuts in [false, true] {
      for key in ["r", "3"] { tab.press(key) }
      fresh = readings(tab)
      drag(tab, 72.0, 72.0, 42)
      punched = readings(tab)

      tab.press(first_key)
      holder.press(tab)
      tab.press("4")
      if cuts { holder.descend(tab, 13) }
      expect (readings(tab) != punched) == cuts

      ending.end(tab)
      holder.descend(tab, 17)
      holder.let_go(tab)
      is_undo = ending is not :start_over | :specimen
      expect readings(tab) == if is_undo { punched } else { fresh }
      expect can_undo(tab) == (is_undo and not cuts)
    }
  }
}

test "Run, Before and a new specimen leave nothing to undo" {
  set_time_limit(6m)
  tab = open_punched_page()
  for button in ["Pause", "Run", "Stop"] { tab.click(button) }
  expect not can_undo(tab)
  tab.press("ctrl+z")
  expect_punched(tab)

  tab.click("Carve")
  for (button, figures) in [
    ("Before run 1", (13_533, 4, 2)),
    ("After run 1", (13_533, 4, 2)),
    ("Wires", (12_557, 6, 2)),
    ("r", (12_557, 6, 2)),
  ] {
    drag(tab, 64.0, 70.0, 87)
    expect can_undo(tab)
    if button == "r" { tab.press(button) } else { tab.click(button) }
    expect not can_undo(tab)
    tab.press("ctrl+z")
    expect figures_on(tab) == figures
  }
}

test "the help explains Undo, and lists its keys" {
  tab = open_tab("/")
  tab.click("How it works")
  expect tab.has_text(css(".help"), "Undo takes back the latest press")
  expect tab.has_text(css(".shortcuts"), "Undo")
  expect tab.texts(css(".shortcuts kbd kbd")).join(" ").contains("Ctrl Z")
}

test "Undo is in sight with the dish, which keeps its size as it's used" {
  set_time_limit(6m)
  tab = open_page_with(:punch)
  for (width, height) in [(320, 568), (390, 800), (761, 600), (1100, 680)] {
    tab.resize(width, height)
    wait(50ms)
    window = BoundingBox { x: 0.0, y: 0.0, width: F64(width), height: F64(height) }
    (canvas, button) = (tab.bounding_box(css("canvas")), tab.bounding_box("Undo"))
    expect is_inside(canvas, window) and is_inside(button, window)
    if width == 1100 { expect button.y == tab.bounding_box("Warm").y }

    drag(tab, 72.0, 72.0, 42)
    expect can_undo(tab) and tab.bounding_box(css("canvas")) == canvas
    tab.click("Undo")
    expect not can_undo(tab) and tab.bounding_box(css("canvas")) == canvas
  }
}

// A touch screen makes the buttons and the text larger.
fn open_phone(width: Int, height: Int) -> BrowserTab {
  tab = open_blank_tab()
  tab.add_gpu()
  tab.add_touch_screen()
  tab.set_gpu_drawing(false)
  tab.visit("/")
  tab.tap("Let the flame roam")
  tab.tap("Scratches")
  turn_phone(tab, width, height)
  tab
}

fn scroll_to_top(tab: BrowserTab) {
  tab.focus("How it works")
  tab.press("home")
  expect tab.bounding_box(css(".page")).y == 0.0
}

fn turn_phone(tab: BrowserTab, width: Int, height: Int) {
  tab.resize(width, height)
  wait(50ms)
}

fn window_of(width: Int, height: Int) -> BoundingBox {
  BoundingBox { x: 0.0, y: 0.0, width: F64(width), height: F64(height) }
}

// Where the dish's rim is in the window.
fn frame_of(tab: BrowserTab) -> BoundingBox {
  canvas = tab.bounding_box(css("canvas"))
  ((left, top), (right, bottom)) = (pixel_of(tab, 0.0, 0.0), pixel_of(tab, 128.0, 89.0))
  BoundingBox { x: canvas.x + left, y: canvas.y + top, width: right - left, height: bottom - top }
}

fn expect_tools_in_sight(tab: BrowserTab, width: Int, height: Int) {
  (window, canvas) = (window_of(width, height), tab.bounding_box(css("canvas")))
  expect is_inside(canvas, window) and frame_of(tab).width >= 280.0
  buttons = css(".toolbar .choices button, .undo")
  expect tab.texts(buttons) == ["Warm", "Scratch", "Punch", "Carve", "Pepper", "Build", "Undo"]
  expect not tab.overflows_horizontally(buttons) and not tab.overflows_horizontally(css("html"))
  for button in tab.bounding_boxes(buttons) {
    expect is_inside(button, window) and button.height >= 44.0 and not button.overlaps(canvas)
  }
}

test "on a phone, either way up, the dish is in sight with the six tools and Undo" {
  set_time_limit(6m)
  tab = open_phone(390, 844)
  for (width, height) in [(844, 390), (800, 360), (667, 375), (390, 844), (375, 553), (320, 568)] {
    turn_phone(tab, width, height)
    expect_tools_in_sight(tab, width, height)
  }
}

// Slides a finger from a pixel of the window, by so many pixels `down`.
fn swipe(tab: BrowserTab, x: F64, y: F64, down: F64) {
  tab.finger_down(css(".page"), x, y - tab.bounding_box(css(".page")).y)
  tab.finger_move(css(".page"), x, y + down - tab.bounding_box(css(".page")).y)
  tab.finger_up()
  wait(50ms)
}

test "on a phone on its side, a swipe beside the dish reaches the other controls, and cuts nothing" {
  set_time_limit(6m)
  tab = open_phone(844, 390)
  tab.tap("Carve")
  frame = frame_of(tab)
  beside = frame.x + frame.width + 30.0
  for (control, y, down) in [
    ("Run", 300.0, -150.0),
    ("Oven", 300.0, -150.0),
    ("Pause", 300.0, -150.0),
    ("Mist", 150.0, 150.0),
  ] {
    for _ in 0..8 {
      if not is_inside(tab.bounding_box(control), window_of(844, 390)) {
        swipe(tab, beside, y, down)
      }
    }

    expect is_inside(tab.bounding_box(control), window_of(844, 390))
  }

  expect figures_on(tab) == (13_569, 3, 2) and tab.value("Oven") == "20"
  expect_tools_in_sight(tab, 844, 390)
  land(tab, 80.0, 70)
  slide(tab, 80.0, 10)
  tab.finger_up()
  expect figure(tab, "change") < 0
  expect_tools_in_sight(tab, 844, 390)
  tab.tap("Undo")
  expect figures_on(tab) == (13_569, 3, 2)
}

// The smallest and largest phones, and some between, each both ways up. A browser's bars take up to
// 60 pixels of the height.
fn some_phones(count: Int) -> List<(Int, Int)> {
  var rng = random.new(1)
  var windows: List<(Int, Int)> = [(320, 508), (568, 280), (480, 1000), (1000, 480)]
  for _ in 0..count {
    short = 320 + rng.below(161)
    long = short * (178 + rng.below(45)) / 100
    windows.extend([(short, long - rng.below(61)), (long, short - rng.below(41))])
  }

  windows
}

test "the dish, the tools and Undo are in sight on any phone, with any specimen, tool or run" {
  set_time_limit(6m)
  tab = open_phone(390, 844)
  tab.press("p")
  for k, (width, height) in some_phones(10) {
    turn_phone(tab, width, height)
    tab.tap(Specimen.all[(k / 2 + 4) % 6].title)
    canvas = tab.bounding_box(css("canvas"))
    for key in ["1", "6"] {
      tab.press(key)
      expect_tools_in_sight(tab, width, height)
      expect tab.bounding_box(css("canvas")) == canvas
    }

    tab.tap("Run")
    scroll_to_top(tab)
    expect_tools_in_sight(tab, width, height)
    expect tab.bounding_box(css("canvas")) == canvas
  }
}

test "on any phone, a swipe from anywhere a finger's width off the dish scrolls, and cuts nothing" {
  set_time_limit(6m)
  tab = open_phone(390, 844)
  tab.tap("Carve")
  var rng = random.new(2)
  for (width, height) in some_phones(2) {
    turn_phone(tab, width, height)
    frame = frame_of(tab)
    var swipes = 0
    while swipes < 4 {
      (x, y) = (F64(rng.below(width)), F64(60 + rng.below(height - 60)))
      finger = BoundingBox { x: x - 12.0, y: y - 12.0, width: 24.0, height: 24.0 }
      if finger.overlaps(frame) { continue }
      swipe(tab, x, y, -50.0)
      expect tab.bounding_box(css(".page")).y < 0.0
      expect figures_on(tab) == (13_569, 3, 2) and not can_undo(tab)
      scroll_to_top(tab)
      swipes += 1
    }
  }
}

test "a press that changes its tool is still one press, which one Undo takes back" {
  set_time_limit(6m)
  tab = open_page_with(:punch)
  point_at(tab, 72.0, 42)
  tab.pointer_down()
  tab.press("4")
  point_at(tab, 72.0, 58)
  tab.pointer_up()
  expect_crystal(tab, (13_525, 3, 2), 726)
  tab.click("Undo")
  expect_fresh(tab)
  expect not can_undo(tab)
}

test "Undo ends a press that began as Carve, even once Warm has been chosen" {
  set_time_limit(6m)
  tab = open_page_with_hole()
  tab.click("Carve")
  point_at(tab, 30.0, 20)
  tab.pointer_down()
  point_at(tab, 50.0, 20)
  expect figures_on(tab) == (13_476, 4, 2)
  for key in ["1", "ctrl+z"] { tab.press(key) }
  expect figures_on(tab) == (13_533, 4, 2) and not can_undo(tab)

  undone = readings(tab)
  point_at(tab, 47.0, 37)
  wait(1s)
  expect readings(tab) == undone
}

test "Build over solid crystal changes nothing, so Undo takes back the press before it" {
  set_time_limit(6m)
  tab = open_page_with_hole()
  tab.click("Build")
  drag(tab, 55.0, 65.0, 20)
  expect_crystal(tab, (13_533, 4, 2), 664)
  tab.click("Undo")
  expect_fresh(tab)
  expect not can_undo(tab)
}

test "a third finger's tap on Undo takes back the press that a late second finger ended" {
  set_time_limit(6m)
  tab = open_page_with(:punch)
  land(tab, 72.0, 42)
  wait(400ms)
  land(tab, 90.0, 55, finger: 2)
  expect figures_on(tab) == (13_533, 4, 2)
  tab.finger_down("Undo", 10.0, 10.0, finger: 3)
  tab.finger_up(finger: 3)
  expect figures_on(tab) == (13_569, 3, 2)

  for finger in [1, 2] { tab.finger_up(finger: finger) }
  wait(300ms)
  expect figures_on(tab) == (13_569, 3, 2)
}

test "the arrows take the ring as far as the canvas's edge, and no further" {
  set_time_limit(6m)
  tab = open_page_with(:build)
  tab.focus(css("canvas"))
  for _ in 0..each(45, 60) { tab.press("left") }
  for _ in 0..5 { tab.press("right") }
  tab.press("space")
  expect_crystal(tab, (13_558, 3, 3), 568)
}

test "a punch is as large as the tool size says" {
  set_time_limit(6m)
  tab = open_page()
  for (size, figures, spares) in [("50", (13_552, 4, 2), 596), ("190", (13_501, 3, 2), 890)] {
    tab.click("Punch")
    tab.type("Tool size", size)
    drag(tab, 72.0, 72.0, 42)
    expect_crystal(tab, figures, spares)
    tab.click("Undo")
  }
}

test "the help gives the odds at the coolest flame and at the hottest" {
  tab = open_tab("/")
  tab.type("Flame", "300")
  tab.click("How it works")
  expect tab.texts(css(".odds dd")) == ["1 in 6.9", "1 in 15,783", "never", "never"]

  tab.click("Close")
  tab.type("Flame", "2400")
  tab.click("How it works")
  expect tab.texts(css(".odds dd")) == ["1 in 1.3", "1 in 3.3", "1 in 8.8", "1 in 23"]
}

fn canvas_size(tab: BrowserTab) -> (F64, F64) {
  box = tab.bounding_box(css("canvas"))
  (box.width.round(), box.height.round())
}

test "with a mouse, the canvas has its size in a narrow window and in a short one" {
  tab = open_tab("/")
  for (width, height, size) in [(700, 900, (676.0, 525.0)), (844, 390, (540.0, 230.0))] {
    tab.resize(width, height)
    expect canvas_size(tab) == size
  }
}

test "with a touch screen, the canvas has its size on a tablet, and on phones either way up" {
  set_time_limit(6m)
  tab = open_phone(390, 844)
  for (width, height, size) in [
    (1024, 768, (662.0, 462.0)),
    (844, 390, (505.0, 310.0)),
    (390, 844, (366.0, 225.0)),
    (320, 568, (296.0, 182.0)),
  ] {
    turn_phone(tab, width, height)
    expect canvas_size(tab) == size
  }
}

test "a finger that slides off the dish still holds its press, so a pinch drops its work" {
  set_time_limit(6m)
  tab = open_page_with(:carve)
  fresh = readings(tab)
  land(tab, 72.0, 42)
  slide(tab, 72.0, -10)
  wait(100ms)
  land(tab, 90.0, 55, finger: 2)
  for finger in [1, 2] { tab.finger_up(finger: finger) }
  wait(300ms)
  expect readings(tab) == fresh and not can_undo(tab)
}

test "a finger that lands while Space is held stops the tool, and moves the view" {
  set_time_limit(6m)
  tab = open_page_with(:pepper)
  tab.press_in(css("canvas"), "right")
  tab.key_down("space")
  wait(100ms)
  land(tab, 80.0, 44)
  peppered = figure(tab, "change")
  slide(tab, 110.0, 44)
  wait(100ms)
  expect figure(tab, "change") == peppered < 0 and tab.is_enabled("Zoom out")
}
