import model/records { BiasKey, ProxyMeters, Vintage }

fn map_shore(edit state: Snapshot, source: Name, line: Name, year: Year, proxy: ProxyMeters) {
  positions: Map<Name, ProxyMeters> = Map.of_pairs([("1", proxy)])
  state.apply(:vintage(Vintage { name: source, source, line, year, positions }))
}

// The vintages are out of order, and the chart has no bias.
fn rate(from: Year?, to: Year?, basis: Basis) -> Text {
  var state = Snapshot.empty()
  map_shore(edit state, "lidar", "mhw", 2010, 100)
  map_shore(edit state, "chart", "wet", 1930, 130)
  map_shore(edit state, "photo", "wet", 1980, 110)
  state.apply(:biases(Map.of_pairs([
    (BiasKey { source: "photo", transect: "1" }, 3),
    (BiasKey { source: "lidar", transect: "1" }, 0),
  ])))
  found = by_transect(state, Scope { from, to, basis })["1"]
  years = [found.first_year, found.last_year].filter_map(year => year)
  "{found.used} of {found.used + found.left_out} {years} {found.trend?.net.text() else "-"}"
}

test "a datum rate leaves out a position that has no bias" {
  expect rate(none, none, :datum) == "2 of 3 [1980, 2010] -13.000"
}

test "a proxy rate uses one line's raw positions, even those that have a bias" {
  expect rate(none, none, :proxy("wet")) == "2 of 3 [1930, 1980] -20.000"
  expect rate(none, none, :proxy("mhw")) == "1 of 3 [2010, 2010] -"
}

test "a span includes both its ends, and nothing is carried into it" {
  expect rate(1980, 2010, :datum) == "2 of 2 [1980, 2010] -13.000"
  expect rate(1981, none, :datum) == "1 of 1 [2010, 2010] -"
  expect rate(none, 2009, :datum) == "1 of 2 [1980, 1980] -"
  expect rate(1930, 1930, :datum) == "0 of 1 [] -"
  expect rate(1931, 1979, :proxy("wet")) == "0 of 0 [] -"
}
