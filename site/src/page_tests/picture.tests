// What the canvas draws.
import test_tabs { BrowserTab, css, open_blank_tab }
import ../dish
import ../helpers { recount_bonds }
import ../world { World }
import ./common {
  color_of, drag, expect_figures_agree, figure, has_line, look, open_page, open_page_with, pixel_of,
  point_at, run_for, seen_at, spare,
}

with test_tabs

test "atoms are drawn on their sites, in the color for their number of neighbors" {
  set_time_limit(6m)
  tab = open_page()
  look(tab)
  expect seen_at(tab, 64.0, 40) == "indigo"  // The bulk.
  expect seen_at(tab, 91.5, 33) == "sky"     // A corner of the square hole.
  expect seen_at(tab, 64.5, 13) == "mint"    // The top face.
  expect seen_at(tab, 14.5, 39) == "gold"    // The left tip.
  expect seen_at(tab, 1.0, 88) == "orange"   // A corner of the bed.
  expect seen_at(tab, 64.0, 12) == "empty"
  expect seen_at(tab, 96.0, 40) == "empty"

  // The face lights the floor beside it.
  expect color_of(tab, 64.0, 12).g > color_of(tab, 64.0, 6).g + 8
}

test "choosing a specimen lays the same atoms out anew" {
  set_time_limit(6m)
  tab = open_page()
  tab.click("Mist")
  expect tab.has_text(css("#specimen-hint"), "islands") and figure(tab, "change") == 0
  expect_figures_agree(tab)

  // Mist has atoms with every number of neighbors, so it shows the rest of the colors.
  var mist = World(1)
  mist.load(:mist)
  expect figure(tab, "bonds") == recount_bonds(mist.lattice)
  run_for(tab, 900ms)
  look(tab)
  for neighbors, color in ["white", "pink", "orange"] {
    site = mist.lattice.homes.first_where(home => mist.lattice.neighbors(home) == neighbors)
      else panic("no such atom")
    expect seen_at(tab, F64(dish.column(site)) / 2.0, dish.row(site)) == color
  }
}

test "the floor glows under the flame, and only there, until it cools" {
  set_time_limit(6m)
  tab = open_page()
  point_at(tab, 20.0, 76)
  tab.pointer_down()
  run_for(tab, 500ms)
  look(tab)
  expect color_of(tab, 20.5, 76).r > 100
  expect color_of(tab, 10.5, 76).r > 80 and color_of(tab, 29.5, 76).r > 80
  expect color_of(tab, 108.5, 76).r < 40 and color_of(tab, 20.5, 6).r < 40

  tab.pointer_up()
  run_for(tab, 3s)
  look(tab)
  expect color_of(tab, 20.5, 76).r < 40
}

test "even the hottest oven leaves the atoms' colors clear" {
  set_time_limit(6m)
  tab = open_page()
  tab.click("Pause")
  tab.type("Oven", "2400")
  run_for(tab, 700ms)
  look(tab)
  expect 70 < color_of(tab, 20.5, 76).r < 160
  expect seen_at(tab, 64.5, 13) == "mint"
}

test "scratching, punching and building change the picture where the pointer went" {
  set_time_limit(6m)
  tab = open_page()
  tab.click("Scratch")
  expect tab.has_text(css("#tool-hint"), "thin groove")
  drag(tab, 30.0, 44.0, 60)
  tab.click("Punch")
  drag(tab, 72.0, 82.0, 42)
  tab.click("Build")
  drag(tab, 20.0, 40.0, 6)
  expect figure(tab, "change") < 0
  expect_figures_agree(tab)

  run_for(tab, 1s)
  look(tab)
  expect seen_at(tab, 37.0, 60) == "empty" and seen_at(tab, 37.0, 56) == "indigo"
  expect seen_at(tab, 72.0, 42) == "empty" and seen_at(tab, 82.0, 42) == "indigo"
  expect seen_at(tab, 30.5, 5) == "mint" and seen_at(tab, 50.5, 5) == "empty"
}

test "a ring shows the tool's reach, and chips are seen to fall to the bed" {
  set_time_limit(6m)
  tab = open_page()
  tab.click("Punch")
  drag(tab, 64.0, 64.0, 50)
  point_at(tab, 10.0, 10)
  run_for(tab, 400ms)
  look(tab)
  expect color_of(tab, 15.0, 10).r > 100 and color_of(tab, 13.0, 10).r < 40
  expect [61.0, 62.0, 63.0, 64.0, 65.0, 66.0].any(x => color_of(tab, x, 74).r > 80)
}

fn blue_close_up(tab: BrowserTab, x: F64, row: F64) -> Int {
  (left, top) = pixel_of(tab, x, row, zoom: 4.0)
  tab.color_at(css("canvas"), left, top).b
}

test "close up, bonds are drawn between atoms, and tools still act under the pointer" {
  set_time_limit(6m)
  tab = open_page()
  tab.click("Zoom in")
  tab.click("Zoom in")
  tab.click("Show bonds")
  tab.click("Scratch")
  (x, y) = pixel_of(tab, 72.0, 48.0, zoom: 4.0)
  tab.point_at(css("canvas"), x, y)
  tab.pointer_down()
  tab.pointer_up()
  expect figure(tab, "change") == -6 + 2  // The chip lands on top of the bed.
  run_for(tab, 900ms)
  look(tab)

  expect blue_close_up(tab, 72.0, 48.0) < 70   // The atom that was scratched out.
  expect blue_close_up(tab, 73.0, 48.0) > 190  // Its neighbor.
  expect blue_close_up(tab, 64.5, 48.0) > 100  // A bond in the bulk.
  expect blue_close_up(tab, 64.5, 48.33) < 70  // The space between three atoms.
}

test "the bed's mark takes in a heap that meets the crystal, until Build has used it" {
  set_time_limit(6m)
  tab = open_page_with(:carve)
  (under_slab, over_lowest_rows) = (pixel_of(tab, 40.25, 65.5), pixel_of(tab, 40.25, 75.5))
  tab.type("Tool size", "200")
  for row in [18, 30, 42] { drag(tab, 90.0, 2.0, row) }
  tab.click("Build")
  run_for(tab, 1s)
  look(tab)
  expect has_line(tab, under_slab) and not has_line(tab, over_lowest_rows)
  expect seen_at(tab, 40.5, 65) == "indigo" and seen_at(tab, 40.0, 66) == "indigo"

  tab.set_gpu_drawing(false)
  for row in [4, 10, 16, 22, 28] { drag(tab, 2.0, 126.0, row) }
  expect spare(tab) == "The bed is empty."
  run_for(tab, 1s)
  look(tab)
  expect has_line(tab, over_lowest_rows) and not has_line(tab, under_slab)
  expect color_of(tab, 40.0, 80).r > color_of(tab, 40.0, 72).r + 8
}

test "the bed's mark is still a hairline at the closest zoom" {
  set_time_limit(6m)
  tab = open_page()
  for _ in 0..3 { tab.click("Zoom in") }
  expect tab.is_disabled("Zoom in")
  for _ in 0..26 { tab.press_in(css("canvas"), "shift+down") }
  look(tab)

  // The view has moved down by 26 steps of 50 pixels.
  (x, y) = pixel_of(tab, 64.25, 75.5, zoom: 8.0)
  line = y - 1300.0
  expect has_line(tab, (x, line))
  expect not has_line(tab, (x, line - 6.0)) and not has_line(tab, (x, line + 6.0))
  expect tab.color_at(css("canvas"), x, line + 20.0).r
    > tab.color_at(css("canvas"), x, line - 20.0).r + 8
}

test "the page says so if there's no GPU" {
  tab = open_blank_tab()
  tab.visit("/")
  expect tab.is_visible("This page needs WebGPU.")
}

test "the atoms outlast a lost GPU, and R starts the specimen over" {
  set_time_limit(6m)
  tab = open_page()
  tab.click("Punch")
  drag(tab, 72.0, 72.0, 42)
  tab.lose_gpu(1s)
  run_for(tab, 3200ms)
  look(tab)
  expect seen_at(tab, 72.0, 42) == "empty" and seen_at(tab, 82.0, 42) == "indigo"

  tab.press("r")
  expect figure(tab, "bonds") == World(1).lattice.bonds
}
