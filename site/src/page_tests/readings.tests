// The figures, the legend and the chart.
import test_tabs { BrowserTab, css, open_tab, wait }
import ../helpers { recount_bonds }
import ../tools { Tool }
import ../world { World }
import ./common {
  drag, expect_figures_agree, figure, figures_on, finish_run, open_page, open_page_with,
  open_roaming_page, point_at, run_for,
}

with test_tabs

test "Holes and Pieces are shown beside Bonds, for each specimen" {
  tab = open_tab("/")
  expect tab.texts(css(".figures dt")) == ["Bonds", "Holes", "Pieces", "Change", "Atoms"]
  for (title, expected) in [
    ("Scratches", (13_569, 3, 2)),
    ("Gaps", (12_007, 430, 2)),
    ("Wires", (12_557, 6, 2)),
    ("Grains", (13_321, 32, 2)),
    ("Shapes", (13_348, 1, 9)),
    ("Mist", (7_663, 17, 642)),
  ] {
    tab.click(title)
    expect figures_on(tab) == expected
  }
}

test "the figures match the lattice, and follow it as the flame heals a scratch" {
  set_time_limit(6m)
  tab = open_page()
  first = recount_bonds(World(1).lattice)
  expect figure(tab, "bonds") == first and figure(tab, "change") == 0
  expect_figures_agree(tab)
  flat_chart = tab.attribute(css(".chart polyline"), "points")

  point_at(tab, 47.0, 37)
  tab.pointer_down()
  run_for(tab, 1s)
  expect figure(tab, "change") == figure(tab, "bonds") - first > 15
  expect_figures_agree(tab)
  expect tab.attribute(css(".chart polyline"), "points") != flat_chart
}

test "the legend has the colors that the atoms are drawn in" {
  tab = open_tab("/")
  expect tab.attribute(css("[aria-label='6 neighbors'] circle"), "fill") == "rgb(48 63 125)"
  expect tab.attribute(css("[aria-label='3 neighbors'] circle"), "fill") == "rgb(255 216 77)"
  expect tab.texts(css(".legend span")).first() == "in the bulk"
}

test "the chart has a title, and labels its highest and lowest counts" {
  set_time_limit(6m)
  tab = open_page_with(:punch)
  expect tab.is_visible("Bonds over the last minute")
  expect tab.texts(css(".chart small")) == ["high 13,569", "low 13,569"]

  drag(tab, 72.0, 72.0, 42)
  wait(300ms)
  expect tab.texts(css(".chart small")) == ["high 13,569", "low 13,533"]
}

// How far down the chart each point of its line is, from left to right.
fn chart_depths(tab: BrowserTab) -> List<Int> {
  points = tab.attribute(css(".chart polyline"), "points") else panic("no line")
  points.words().list().map(point => point.cut(',').1?.to_int() else panic("not a point"))
}

test "while paused, the chart ends at a punch's Bonds, and doesn't move on" {
  set_time_limit(6m)
  tab = open_page_with(:punch)
  tab.click("Pause")
  drag(tab, 72.0, 72.0, 42)
  expect tab.texts(css(".chart small")) == ["high 13,569", "low 13,533"]
  depths = chart_depths(tab)
  expect depths[..depths.size - 1].all(depth => depth == depths[0] < depths[depths.size - 1])
  wait(600ms)
  expect chart_depths(tab) == depths
}

// Whether Bonds is within the labels, and the line ends that far between its top and its bottom.
// Its points are rounded to whole hundredths of the chart's height.
fn chart_ends_at_bonds(tab: BrowserTab) -> Bool {
  [bonds, high, low] = tab.texts(css("#bonds, .chart span"))
      .filter_map(text => text.replace(",", "").to_int())
    else return false
  depths = chart_depths(tab)
  (some(top), some(bottom), some(end)) =
    (depths.min(), depths.max(), depths.last()) else return false
  low <= bonds <= high
    and ((end - top) * (high - low) - (bottom - top) * (high - bonds)).abs() <= 2 * (high - low)
}

test "the chart ends at Bonds after every frame, tool, Undo, Quench, Before and specimen" {
  set_time_limit(24m)  // It reads the chart after every frame of a whole run.
  tab = open_roaming_page()
  always(
    () => chart_ends_at_bonds(tab),
    () => {
      wait(300ms)
      for tool in Tool.all {
        tab.click(tool.title)
        drag(tab, 40.0, 50.0, 37)
      }

      tab.click("Undo")
      finish_run(tab)
      wait(300ms)
      for button in ["Pause", "Before run 1", "After run 1", "Mist"] { tab.click(button) }
    },
  )
}
