import model/samples { biases, snapshot_after, vintage }

// The vintages are out of order, and the chart has no bias.
fn rate(from: Year?, to: Year?, basis: Basis) -> Text {
  state = snapshot_after([
    vintage("lidar", "lidar", 2010, [("1", 100)], line: "mhw"),
    vintage("chart", "chart", 1930, [("1", 130)], line: "wet"),
    vintage("photo", "photo", 1980, [("1", 110)], line: "wet"),
    biases([("photo", "1", 3), ("lidar", "1", 0)]),
  ])
  found = by_transect(state, Scope { from, to, basis })["1"]
  years = [found.first_year, found.last_year].filter_map(year => year)
  "{found.used} of {found.used + found.left_out} {years} {found.trend?.net.text() else "-"}"
}

test "a datum rate leaves out a position that has no bias" {
  expect rate(none, none, :datum) == "2 of 3 [1980, 2010] -13.000"
}

test "a proxy rate uses one line's raw positions, even those that have a bias" {
  expect rate(none, none, :proxy("wet")) == "2 of 3 [1930, 1980] -20.000"
  expect rate(none, none, :proxy("mhw")) == "1 of 3 [2010, 2010] -"
}

test "a span includes both its ends, and nothing is carried into it" {
  expect rate(1980, 2010, :datum) == "2 of 2 [1980, 2010] -13.000"
  expect rate(1981, none, :datum) == "1 of 1 [2010, 2010] -"
  expect rate(none, 2009, :datum) == "1 of 2 [1980, 1980] -"
  expect rate(1930, 1930, :datum) == "0 of 1 [] -"
  expect rate(1931, 1979, :proxy("wet")) == "0 of 0 [] -"
}
