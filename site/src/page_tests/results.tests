// The rows that runs leave, with their Before and After.
import test_tabs { BrowserTab, css, open_tab, wait }
import ../tools { Tool }
import ./common {
  drag, figures_on, finish_run, has_line, land, look, open_page, open_page_with, pixel_of, progress,
  readings, recipe_on, row_on, seen_at, set_recipe, spare,
}

with test_tabs

// How a row words the change from some figures to those that are on the page.
fn changes_since(tab: BrowserTab, before: [Text]) -> List<Text> {
  now = tab.texts(css("#bonds, #holes, #pieces"))
  [0, 1, 2].map(k => "{before[k]} → {now[k]}")
}

test "two runs from one start each add a row, whose Afters can be flipped between" {
  set_time_limit(24m)  // It plays two whole runs.
  tab = open_page()
  expect tab.is_visible("Each run adds a row here.")
  finish_run(tab)
  (quenched, first_row) = (readings(tab), row_on(tab, 1))
  expect first_row
    == ["1. Scratches", "2,400 K, hold 5,000, cool 0"] + changes_since(tab, ["13,569", "3", "2"])
  (bonds, holes, pieces) = figures_on(tab)
  expect 10_400 <= bonds <= 11_300 and holes > 100 and pieces > 200
  wait(1s)
  expect readings(tab) == quenched

  tab.click("Before run 1")
  expect figures_on(tab) == (13_569, 3, 2)
  set_recipe(tab, 800, 1000, 2000)
  finish_run(tab)
  annealed = readings(tab)
  expect row_on(tab, 1)
    == ["2. Scratches", "800 K, hold 1,000, cool 2,000"] + changes_since(tab, ["13,569", "3", "2"])
  expect row_on(tab, 2) == first_row and annealed != quenched

  for _ in 0..2 {
    tab.click("After run 1")
    expect readings(tab) == quenched
    tab.click("After run 2")
    expect readings(tab) == annealed
  }
}

test "Before puts the page back as it was, but for the recipe, the pace and the view" {
  set_time_limit(6m)
  tab = open_page_with(:punch)
  tab.type("Tool size", "90")
  drag(tab, 72.0, 72.0, 42)
  punched = readings(tab)
  tab.click("Run")
  wait(200ms)
  tab.click("Mist")
  tab.click("Carve")
  drag(tab, 2.0, 126.0, 30)
  tab.click("Build")
  drag(tab, 2.0, 60.0, 4)
  tab.type("Oven", "800")
  for control in ["Let the flame roam", "Slow", "Slow cool", "Zoom in"] { tab.click(control) }
  wait(300ms)

  tab.click("Before run 1")
  wait(300ms)
  expect readings(tab) == punched and punched[..4] == ["13,533", "4", "2", "−36"]
  expect spare(tab) == "650 spare atoms."
  expect tab.texts(css("[aria-pressed=true]")) == ["Scratches", "Build", "Slow"]
  expect tab.value("Oven") == "20" and not tab.is_checked("Let the flame roam")
  expect tab.texts(css(".chart small")) == ["high 13,533", "low 13,533"]
  expect recipe_on(tab) == ["2400", "5000", "50000"] and tab.is_enabled("Zoom out")

  tab.click("Show all")
  look(tab)
  expect seen_at(tab, 72.0, 42) == "empty" and seen_at(tab, 82.0, 42) == "indigo"
  expect has_line(tab, pixel_of(tab, 40.25, 75.5))
}

test "a new specimen or R stops a run first, and the row's After brings back what it had made" {
  set_time_limit(6m)
  by_key = each(false, true)
  tab = open_page()
  tab.click("Slow cool")
  tab.click("Run")
  wait(1s)
  (boiled, ticks) = (readings(tab), progress(tab)[1].replace(" of 55,000", ""))
  changes = changes_since(tab, ["13,569", "3", "2"])
  if by_key { tab.press("r") } else { tab.click("Wires") }
  expect row_on(tab, 1)
    == ["1. Scratches Stopped at {ticks}", "2,400 K, hold 5,000, cool 50,000"] + changes

  wait(300ms)
  expect figures_on(tab) == if by_key { (13_569, 3, 2) } else { (12_557, 6, 2) }
  tab.click("After run 1")
  expect readings(tab) == boiled and tab.texts(css("header [aria-pressed=true]")) == ["Scratches"]
}

fn row_titles(tab: BrowserTab) -> List<Text> { tab.texts(css(".results td strong")) }

test "the latest six rows are kept, and carving what one brought back changes none of them" {
  set_time_limit(6m)
  tab = open_page_with(:carve)
  for _ in 0..7 {
    tab.click("Run")
    wait(50ms)
    tab.click("Stop")
  }

  expect row_titles(tab) == [7, 6, 5, 4, 3, 2].map(number => "{number}. Scratches")
  rows = tab.texts(css(".results td"))
  tab.click("Before run 2")
  brought_back = readings(tab)
  drag(tab, 30.0, 90.0, 50)
  expect readings(tab) != brought_back
  tab.click("Before run 2")
  expect readings(tab) == brought_back and tab.texts(css(".results td")) == rows
}

test "Before ends a press, and drops the work that a finger has waiting" {
  set_time_limit(6m)
  tab = open_page_with(each(Tool.pepper, Tool.warm))
  for button in ["Run", "Stop"] { tab.press_in(button, "enter") }
  fresh = readings(tab)
  land(tab, 47.0, 37)
  wait(150ms)
  tab.press_in("Before run 1", "enter")
  wait(400ms)
  expect readings(tab) == fresh
}

test "the keyboard alone can start a run, stop it and reach its row, which a run locks" {
  tab = open_tab("/")
  tab.focus("Cooling (ticks)")
  for key in ["tab", "enter", "enter"] { tab.press(key) }
  expect progress(tab) != [] and tab.is_focused("Run")
  for key in ["tab", "enter", "enter", "tab", "tab"] { tab.press(key) }
  expect row_titles(tab) == ["1. Scratches"] and tab.is_focused("Before run 1")

  why = "A run locks Before and After."
  expect not tab.is_visible(why)
  tab.click("Run")
  expect tab.is_disabled("Before run 1") and tab.is_disabled("After run 1") and tab.is_visible(why)
}
