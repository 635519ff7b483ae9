// The recent bond counts, for the page's chart.

pub const length = 240

// The chart spans at least this many bonds, so that the jitter of a few doesn't fill it.
const least_span = 40

pub type History { pub readonly counts: List<Int> }

pub fn History.new(first: Int) -> History { History { counts: List.filled(length, first) } }

pub fn History.add(edit self, count: Int) {
  _ = @counts.remove(0)
  @counts.push(count)
}

// The same past, with one more count at the right edge of the chart.
pub fn History.followed_by(self, count: Int) -> History { History { counts: @counts + [count] } }

pub fn History.lowest(self) -> Int { @counts.min() else 0 }

pub fn History.highest(self) -> Int { @counts.max() else 0 }

// The points of an SVG line, in a box that's `length` wide and 100 high.
pub fn History.points(self) -> Text {
  (low, high) = (@lowest(), @highest())
  span = max(high - low, least_span)
  var points = List<Text>()
  for x, count in @counts {
    points.push("{x},{50 + (high + low - 2 * count) * 45 / span}")
  }

  points.join(" ")
}

test "the newest count is on the right, and more bonds are higher up" {
  var history = History(1000)
  expect history.points().ends_with("238,50 239,50")

  history.add(1100)
  history.add(1200)
  expect history.points().starts_with("0,95 1,95")
  expect history.points().ends_with("237,95 238,50 239,5")
}

test "the highest and lowest counts are those that are still on the chart" {
  var history = History(1000)
  for count in [1200, 900, 1100] { history.add(count) }
  expect (history.lowest(), history.highest()) == (900, 1200)

  for _ in 0..length - 2 { history.add(1000) }
  expect (history.lowest(), history.highest()) == (900, 1100)
}
