// How the page fits a window, with a mouse.
import test_tabs { css, open_tab, wait }
import ./common {
  can_undo, canvas_size, drag, is_inside, open_page, open_page_with, set_recipe, spare, window_of,
}

with test_tabs

test "with a mouse, the canvas has its size in a narrow window and in a short one" {
  tab = open_tab("/")
  for (width, height, size) in [(700, 900, (676.0, 525.0)), (844, 390, (540.0, 230.0))] {
    tab.resize(width, height)
    expect canvas_size(tab) == size
  }
}

test "the page fits a phone" {
  tab = open_tab("/")
  tab.resize(390, 800)
  expect not tab.overflows_horizontally(css("html"))
  expect tab.bounding_box(css("canvas")).width > 350.0 and tab.bounding_box("Build").y < 600.0
}

test "a phone on its side shows the whole dish at once" {
  tab = open_tab("/")
  tab.resize(667, 375)
  expect tab.bounding_box(css("canvas")).height < 375.0
}

test "in any window, there's room to scroll past the canvas, and nothing covers it" {
  set_time_limit(6m)
  tab = open_tab("/")
  for (width, height) in [(320, 568), (568, 280), (760, 360), (761, 360), (760, 600), (1100, 680)] {
    tab.resize(width, height)
    canvas = tab.bounding_box(css("canvas"))
    expect canvas.height < 0.85 * F64(height)

    for button in ["Zoom in", "Zoom out", "Show all"] {
      expect tab.bounding_box(button).y >= canvas.y + canvas.height
    }

    // `point_at` fails if something else is in the way.
    for x in [6.0, canvas.width - 96.0, canvas.width - 24.0, canvas.width - 6.0] {
      for y in [6.0, 24.0, canvas.height - 6.0] { tab.point_at(css("canvas"), x, y) }
    }
  }
}

test "the count of spare atoms never resizes the dish, even in the narrowest column" {
  set_time_limit(6m)
  tab = open_page()
  tab.resize(761, 600)
  wait(50ms)
  height = tab.bounding_box(css("canvas")).height
  tab.click("Carve")
  drag(tab, 2.0, 126.0, 20)
  tab.click("Build")
  expect spare(tab).starts_with("1,") and tab.bounding_box(css("canvas")).height == height

  for row in [3, 7, 11, 19] { drag(tab, 2.0, 126.0, row) }
  expect spare(tab) == "The bed is empty." and tab.bounding_box(css("canvas")).height == height
}

test "Undo is in sight with the dish, which keeps its size as it's used" {
  set_time_limit(6m)
  tab = open_page_with(:punch)
  for (width, height) in [(320, 568), (390, 800), (761, 600), (1100, 680)] {
    tab.resize(width, height)
    wait(50ms)
    window = window_of(width, height)
    (canvas, button) = (tab.bounding_box(css("canvas")), tab.bounding_box("Undo"))
    expect is_inside(canvas, window) and is_inside(button, window)
    if width == 1100 { expect button.y == tab.bounding_box("Warm").y }

    drag(tab, 72.0, 72.0, 42)
    expect can_undo(tab) and tab.bounding_box(css("canvas")) == canvas
    tab.click("Undo")
    expect not can_undo(tab) and tab.bounding_box(css("canvas")) == canvas
  }
}

test "at 1100 by 680, the dish is in sight with a run's progress, and then with the latest rows" {
  set_time_limit(6m)
  tab = open_tab("/")
  tab.resize(1100, 680)
  window = window_of(1100, 680)
  set_recipe(tab, 2400, 50_000, 200_000)
  for number in 1..=7 {
    // That scrolls down to the oldest row.
    if number > 1 { tab.click("Before run 1") }
    tab.click("Run")
    for part in [css("canvas"), css("#progress"), "Stop", "Pause"] {
      expect is_inside(tab.bounding_box(part), window)
    }

    tab.click("Stop")
  }

  table = tab.bounding_box(css(".results .data-table"))
  expect is_inside(table, window) and is_inside(tab.bounding_box(css("canvas")), window)
  for row in tab.bounding_boxes(css(".results tbody tr"))[..2] { expect is_inside(row, table) }
}

test "in any window, starting or ending a run leaves the dish's size alone, and all fits across" {
  set_time_limit(6m)
  tab = open_tab("/")
  set_recipe(tab, 2400, 50_000, 200_000)
  for (width, height) in [
    (320, 568), (390, 800), (761, 600), (844, 390), (1100, 680), (1600, 900),
  ] {
    tab.resize(width, height)
    for tool in ["Warm", "Build"] {
      tab.click(tool)
      before = tab.bounding_box(css("canvas"))
      for button in ["Run", "Stop"] {
        tab.click(button)
        now = tab.bounding_box(css("canvas"))
        expect (now.width, now.height) == (before.width, before.height)
      }
    }

    for part in ["html", "main", "aside", ".results .data-table"] {
      expect not tab.overflows_horizontally(css(part))
    }
  }
}
