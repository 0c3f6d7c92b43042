import ./plain_trend

const farthest = 2_000_000_000_000_000
const earliest = Int.min_value()
const latest = Int.max_value()

fn trend_of(points: [(Year, Millimeters)]) -> Trend? {
  fit(points.map(((year, distance)) => Point { year, distance }))
}

// Returns the net movement and the end point rate.
fn ends(points: [(Year, Millimeters)]) -> Text? {
  found = try trend_of(points)
  "{found.net} {found.end_point}"
}

test "a trend needs two different years" {
  expect trend_of([]) is none
  expect trend_of([(1978, 5)]) is none
  expect trend_of([(1978, 5), (1978, 7), (1978, 9)]) is none
}

test "the movement is from the first year's mean to the last's, in whatever order they come" {
  expect ends([(1930, 130_000), (1980, 110_000)]) == "-20.000 -0.400"
  expect ends([(2010, 101_000), (1980, 0), (1930, 142_000), (2010, 95_000)]) == "-44.000 -0.550"
  expect ends([(1, 9), (0, 1), (0, 2), (1, 9), (0, 2)]) == "0.007 0.007"
}

test "a half goes away from zero, and zero has no sign" {
  expect ends([(1930, 0), (1980, 25)]) == "0.025 0.001"
  expect ends([(1930, 0), (1980, -25)]) == "-0.025 -0.001"
  expect ends([(1930, 0), (1980, -24)]) == "-0.024 0.000"
}

test "neither a mean nor the movement is rounded before it's used" {
  expect ends([(0, 0), (0, 0), (0, 1), (1, 0), (1, 1), (1, 1)]) == "0.000 0.000"
  expect ends([(0, 0), (2, 0), (2, 1)]) == "0.001 0.000"
}

test "the movement is exact at the ends of the ranges" {
  expect ends([(latest - 1, farthest), (latest, -farthest)])
    == "-4000000000000.000 -4000000000000.000"
  expect ends([(earliest, -farthest), (latest, farthest)]) == "4000000000000.000 0.000"
}

// Returns the slope, its standard error and r2, with a dash for a blank.
fn regression(points: [(Year, Millimeters)]) -> Text? {
  found = try trend_of(points)
  "{found.regression} {found.std_error?.text() else "-"} {found.r2?.text() else "-"}"
}

test "each position is one point of the regression, even if it shares a year" {
  expect regression([(1930, 142_000), (1980, 113_000), (2010, 101_000), (2010, 95_000)])
    == "-0.549 0.048 0.985"
  expect regression([(1980, 124_250), (2010, 130_000), (2010, 127_500)]) == "0.150 0.072 0.812"
}

test "the error needs three points, and r2 needs two distances as well" {
  expect regression([(1930, 0), (1980, -25)]) == "-0.001 - -"
  expect regression([(1930, 7), (1980, 7), (2010, 7)]) == "0.000 0.000 -"
  expect regression([(0, 0), (1, 1), (2, 2)]) == "0.001 0.000 1.000"
  expect regression([(0, 0), (1, 1000), (2, 0)]) == "0.000 0.577 0.000"
}

test "an error or an r2 that's exactly a half rounds up" {
  // The errors are 0.0025, and a little under it.
  expect regression([(0, 0), (0, 50), (10, 25), (10, 25)]) == "0.000 0.003 0.000"
  expect regression([(0, 0), (0, 49_999), (10_000, 0), (10_000, 0)]) == "-0.002 0.002 0.333"

  // This r2 is 1 / 16, or 0.0625.
  expect regression([(0, 0), (0, 0), (0, 0), (0, 2), (1, 0), (1, 2)])?.ends_with(" 0.063") == true
}

test "the regression is exact at the ends of the ranges" {
  expect regression([(latest - 1, farthest), (latest, -farthest), (latest, farthest)])
    == "-2000000000000.000 3464101615137.755 0.250"
  expect regression([(earliest, -farthest), (0, farthest), (latest, farthest)])
    == "0.000 0.000 0.750"
}

type Root = Int where 1 <= it < 1 << 62

test "a root is rounded down, on both sides of a square" (root: Root) {
  square = i128(root) * root
  expect whole_root(square) == root
  expect whole_root(square - 1) == root - 1
}

fn expect_plain_figures(points: [(Year, Millimeters)]) {
  cells = match trend_of(points) {
    some(found) => [found.net, found.end_point, found.regression, found.std_error, found.r2]
      .map(figure => figure?.text() else "")
      .join(",")
    none => ",,,,"
  }

  expect cells == plain_trend.figures(points.map(((year, distance)) => (year, Int(distance))))
}

type AnyPoints = List<(Year, Millimeters)> where it.size <= 8

test "the figures match the model, for any years and distances" (points: AnyPoints) {
  expect_plain_figures(points)
}

type Few = Int where 0 <= it <= 4
type ClosePoints = List<(Few, i8)> where it.size <= 8

// These often share a year or land on a half, and floats would lose their differences.
test "the figures match the model, for close points far from zero" (points: ClosePoints) {
  (year, distance) = each((1978, 0), (latest - 4, farthest - 128), (earliest, 128 - farthest))
  expect_plain_figures(points.map(point => (year + point.0, Millimeters(distance + point.1))))
}
