const farthest = 2_000_000_000_000_000
const earliest = Int.min_value()
const latest = Int.max_value()

fn trend_of(points: [(Year, Millimeters)]) -> Trend? {
  fit(points.map(((year, distance)) => Point { year, distance }))
}

// Returns the net movement and the end point rate.
fn ends(points: [(Year, Millimeters)]) -> Text? {
  found = try trend_of(points)
  "{found.net} {found.end_point}"
}

test "a trend needs two different years" {
  expect trend_of([]) is none
  expect trend_of([(1978, 5)]) is none
  expect trend_of([(1978, 5), (1978, 7), (1978, 9)]) is none
}

test "the movement is from the first year's mean to the last's, in whatever order they come" {
  expect ends([(1930, 130_000), (1980, 110_000)]) == "-20.000 -0.400"
  expect ends([(2010, 101_000), (1980, 0), (1930, 142_000), (2010, 95_000)]) == "-44.000 -0.550"
  expect ends([(1, 9), (0, 1), (0, 2), (1, 9), (0, 2)]) == "0.007 0.007"
}

test "a half goes away from zero, and zero has no sign" {
  expect ends([(1930, 0), (1980, 25)]) == "0.025 0.001"
  expect ends([(1930, 0), (1980, -25)]) == "-0.025 -0.001"
  expect ends([(1930, 0), (1980, -24)]) == "-0.024 0.000"
}

test "neither a mean nor the movement is rounded before it's used" {
  expect ends([(0, 0), (0, 0), (0, 1), (1, 0), (1, 1), (1, 1)]) == "0.000 0.000"
  expect ends([(0, 0), (2, 0), (2, 1)]) == "0.001 0.000"
}

test "the movement is exact at the ends of the ranges" {
  expect ends([(latest - 1, farthest), (latest, -farthest)])
    == "-4000000000000.000 -4000000000000.000"
  expect ends([(earliest, -farthest), (latest, farthest)]) == "4000000000000.000 0.000"
}
