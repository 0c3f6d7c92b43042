import ./samples { biases, vintage }

fn three_revisions() -> History {
  var history = History.empty()
  history.add(vintage("a", "photo", 1978, [("1", 10)]))
  history.add(biases([("photo", "1", 5)]))
  history.add(vintage("a", "photo", 1978, [("1", 11)]))
  history
}

test "a revision sees what was recorded at or before it" {
  (revision, position, bias): (Size, Int?, Int?) =
    each((0, none, none), (1, 10_000, none), (2, 10_000, 5_000), (3, 11_000, 5_000))
  snapshot = three_revisions().as_of(revision) else panic("that revision exists")
  expect snapshot.vintages.get("a").map(kept => kept.positions["1"].units) == position
  expect snapshot.biases.get(BiasKey { source: "photo", transect: "1" }).map(b => b.units) == bias
}

expect three_revisions().as_of(4) is none
