import model/records { BiasKey, Name, ProxyMeters, Vintage }

fn map_shore(edit state: Snapshot, source: Name, year: Year, rows: [(Name, ProxyMeters)]) {
  state.apply(:vintage(Vintage {
    name: source,
    source,
    line: "wet",
    year,
    positions: Map.of_pairs(rows),
  }))
}

fn answer(year: Year?) -> List<Text> {
  var state = Snapshot.empty()
  map_shore(edit state, "chart", 1934, [("1", 30)])
  map_shore(edit state, "photo", 1978, [("1", 10), ("2", 20)])
  state.apply(:biases(Map.of_pairs([(BiasKey { source: "photo", transect: "1" }, 5)])))
  positions(state, year).map((transect, found) => {
    datums = found.map(position => position.correction?.datum_text() else "raw")
    "{transect}: {datums.join(" ")}"
  })
}

test "every transect is answered, with or without a year" {
  expect answer(none) == ["1: raw 15.000", "2: raw"]
  expect answer(1978) == ["1: 15.000", "2: raw"]
  expect answer(1950) == ["1: raw", "2: "]
}
