import model/observations
import model/records { ProxyMeters }
import model/samples { biases, snapshot_after, vintage }

// Corrects a photo's position on transect 1, in a store whose only bias has this key.
fn datum_of(proxy: ProxyMeters, key: BiasKey, bias: BiasMeters) -> Text? {
  state = snapshot_after([
    vintage("a", "photo", 1978, [("1", proxy)]),
    biases([(key.source, key.transect, bias)]),
  ])
  correct(observations.all_in(state)[0], state.biases).correction?.datum_text()
}

const own = BiasKey { source: "photo", transect: "1" }

test "the bias is added to the position" {
  expect datum_of(100.25, own, 12.5) == "112.750"
  expect datum_of(1, own, -1.001) == "-0.001"
  expect datum_of(7, own, 0) == "7.000"
  expect datum_of(1_000_000_000_000, own, 1_000_000_000_000) == "2000000000000.000"
}

test "another source's or transect's bias isn't used" {
  expect datum_of(100, BiasKey { ..own, source: "chart" }, 5) is none
  expect datum_of(100, BiasKey { ..own, transect: "2" }, 5) is none
}
