// What the page does while it's only watched, and what ends that.
import test_tabs { css, open_tab, wait }
import ./common { drag, figure, open_roaming_page, run_for, turn_wheel }

with test_tabs

test "the flame heals the slab by itself, until someone touches the dish" {
  set_time_limit(6m)
  tab = open_roaming_page()
  run_for(tab, 1s)
  expect figure(tab, "change") > 10

  drag(tab, 5.0, 5.0, 5)
  expect not tab.is_checked("Let the flame roam")
}

test "a page that's left alone tours the specimens, but one that's been touched stays put" {
  set_time_limit(6m)
  tab = open_tab("/")
  chosen = css("header [aria-pressed=true]")
  wait(46s)
  expect tab.texts(chosen) == ["Gaps"]
  wait(5 * 45s)
  expect tab.texts(chosen) == ["Scratches"]

  tab.click("Carve")
  wait(5m)
  expect tab.texts(chosen) == ["Scratches"]
}

test "a pinch ends the tour and the flame's roaming" {
  set_time_limit(6m)
  tab = open_tab("/")
  tab.finger_down(css("canvas"), 60.0, 250.0, finger: 1)
  expect not tab.is_checked("Let the flame roam")
  tab.finger_down(css("canvas"), 300.0, 250.0, finger: 2)
  wait(46s)
  expect tab.texts(css("header [aria-pressed=true]")) == ["Scratches"]
}

test "the wheel over the dish ends the tour, and the flame goes on roaming" {
  set_time_limit(6m)
  tab = open_tab("/")
  wait(40s)
  turn_wheel(tab, -300.0)
  wait(2m)
  expect tab.texts(css("header [aria-pressed=true]")) == ["Scratches"]
  expect tab.is_checked("Let the flame roam")
}

test "the wheel over the readings doesn't end the tour" {
  set_time_limit(6m)
  tab = open_tab("/")
  wait(40s)
  tab.scroll_by(css("aside"), 0.0, 300.0)
  wait(6s)
  expect tab.texts(css("header [aria-pressed=true]")) == ["Gaps"]
}
