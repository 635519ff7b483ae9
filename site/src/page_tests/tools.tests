// The tools, the flame and the oven, worked with the mouse.
import test_tabs { BrowserTab, wait }
import ./common {
  drag, expect_crystal, expect_figures_agree, figure, open_page, open_page_with, point_at, run_for,
  spare,
}

with test_tabs

test "the mouse punches at once" {
  set_time_limit(6m)
  tab = open_page_with(:punch)
  point_at(tab, 72.0, 42)
  tab.pointer_down()
  expect figure(tab, "bonds") == 13_533
  wait(50ms)
  expect figure(tab, "bonds") == 13_533
}

test "a punch is as large as the tool size says" {
  set_time_limit(6m)
  tab = open_page()
  for (size, figures, spares) in [("50", (13_552, 4, 2), 596), ("190", (13_501, 3, 2), 890)] {
    tab.click("Punch")
    tab.type("Tool size", size)
    drag(tab, 72.0, 72.0, 42)
    expect_crystal(tab, figures, spares)
    tab.click("Undo")
  }
}

test "a hot flame boils atoms off, and a larger punch breaks more bonds" {
  set_time_limit(6m)
  tab = open_page()
  tab.click("Punch")
  drag(tab, 72.0, 72.0, 42)
  small = figure(tab, "change")
  tab.click("Scratches")
  tab.type("Tool size", "200")
  drag(tab, 72.0, 72.0, 42)
  expect figure(tab, "change") < small < 0

  tab.click("Scratches")
  tab.click("Warm")
  tab.type("Flame", "2400")
  point_at(tab, 64.0, 64)
  tab.pointer_down()
  run_for(tab, 700ms)
  expect figure(tab, "change") < -100
}

test "the oven warms the whole dish, at the pace that's chosen" {
  set_time_limit(6m)
  tab = open_page()
  tab.click("Gaps")
  tab.click("Pause")
  tab.type("Oven", "600")
  expect tab.is_visible("600 K")
  run_for(tab, 400ms)
  expect figure(tab, "change") == 0

  var gained = 0
  for pace in ["Hops", "Slow", "Fast"] {
    tab.click(pace)
    run_for(tab, 100ms)
    expect figure(tab, "change") > gained
    gained = figure(tab, "change")
  }

  expect gained > 700
  expect_figures_agree(tab)
}

test "Build shows how many atoms are spare, and says when the bed is empty" {
  set_time_limit(6m)
  tab = open_page()
  expect spare(tab) == ""
  tab.click("Build")
  expect spare(tab) == "577 spare atoms."
  drag(tab, 2.0, 126.0, 3, moves: 62)
  expect spare(tab) == "197 spare atoms."
  drag(tab, 2.0, 126.0, 7, moves: 62)
  expect spare(tab) == "The bed is empty."

  tab.press("r")
  expect spare(tab) == "577 spare atoms."
}

test "the count of spare atoms follows chips and hops" {
  set_time_limit(6m)
  tab = open_page_with(:punch)
  tab.type("Tool size", "90")
  drag(tab, 72.0, 72.0, 42)
  tab.click("Build")

  // There are 73 sites within 4.5 atoms of a site.
  punched = spare(tab)
  expect punched == "{577 + 73} spare atoms."

  // Atoms boil off the bed, and others rain onto it.
  tab.type("Oven", "2400")
  run_for(tab, 500ms)
  expect spare(tab) != punched
}
