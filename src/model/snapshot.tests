import ./samples { biases, vintage }

test "a revised bias replaces the prior one, and the others stay" {
  var snapshot = Snapshot.empty()
  snapshot.apply(biases([("photo", "1", 5), ("photo", "2", 6), ("chart", "1", 7)]))
  snapshot.apply(biases([("photo", "1", -2.5), ("chart", "2", 0)]))
  expect Change.biases(snapshot.biases)
    == biases([("photo", "1", -2.5), ("photo", "2", 6), ("chart", "1", 7), ("chart", "2", 0)])
}

test "a revised vintage replaces the whole of the prior one" {
  var snapshot = Snapshot.empty()
  snapshot.apply(vintage("a", "photo", 1978, [("1", 10), ("2", 20)]))
  snapshot.apply(vintage("b", "photo", 1990, [("1", 8)]))
  snapshot.apply(vintage("a", "photo", 1979, [("2", 21)]))
  expect snapshot.vintages.values().map(kept => Change.vintage(kept))
    == [vintage("a", "photo", 1979, [("2", 21)]), vintage("b", "photo", 1990, [("1", 8)])]
}
