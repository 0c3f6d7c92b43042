import model/samples { biases, snapshot_after, vintage }

fn answer(year: Year?) -> List<Text> {
  state = snapshot_after([
    vintage("chart", "chart", 1934, [("1", 30)]),
    vintage("photo", "photo", 1978, [("1", 10), ("2", 20)]),
    biases([("photo", "1", 5)]),
  ])
  positions(state, year).map((transect, found) => {
    datums = found.map(position => position.correction?.datum_text() else "raw")
    "{transect}: {datums.join(" ")}"
  })
}

test "every transect is answered, with or without a year" {
  expect answer(none) == ["1: raw 15.000", "2: raw"]
  expect answer(1978) == ["1: 15.000", "2: raw"]
  expect answer(1950) == ["1: raw", "2: "]
}
