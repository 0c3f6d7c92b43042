import model/observations
import model/records { ProxyMeters, Vintage }
import model/snapshot { Snapshot }

// Corrects a photo's position on transect 1, in a store whose only bias has this key.
fn datum_of(proxy: ProxyMeters, key: BiasKey, bias: BiasMeters) -> Text? {
  var state = Snapshot.empty()
  positions: Map<records.Name, ProxyMeters> = Map.of_pairs([("1", proxy)])
  state.apply(:vintage(Vintage { name: "a", source: "photo", line: "wet", year: 1978, positions }))
  state.apply(:biases(Map.of_pairs([(key, bias)])))
  correct(observations.all_in(state)[0], state.biases).correction?.datum_text()
}

const own = BiasKey { source: "photo", transect: "1" }

test "the bias is added to the position" {
  expect datum_of(100.25, own, 12.5) == "112.750"
  expect datum_of(1, own, -1.001) == "-0.001"
  expect datum_of(7, own, 0) == "7.000"
  expect datum_of(1_000_000_000_000, own, 1_000_000_000_000) == "2000000000000.000"
}

test "another source's or transect's bias isn't used" {
  expect datum_of(100, BiasKey { ..own, source: "chart" }, 5) is none
  expect datum_of(100, BiasKey { ..own, transect: "2" }, 5) is none
}
