// Short ways to write records in tests.
import ./records { BiasKey, BiasMeters, Change, Name, ProxyMeters, Vintage, Year }
import ./snapshot { Snapshot }

pub fn vintage(
  name: Name,
  source: Name,
  year: Year,
  positions: [(Name, ProxyMeters)],
  line: Name = "wet-dry",
) -> Change {
  :vintage(Vintage { name, source, line, year, positions: Map.of_pairs(positions) })
}

// Each row is a source, a transect and a bias.
pub fn biases(rows: [(Name, Name, BiasMeters)]) -> Change {
  :biases(Map.of(rows, ((source, transect, bias)) => (BiasKey { source, transect }, bias)))
}

// These two are for tests that only need changes to differ. Both are of one source and transect.
pub fn photo_on(line: Name) -> Change { vintage(line, "photo", 1978, [("1", 5)], line) }
pub fn photo_bias(meters: BiasMeters) -> Change { biases([("photo", "1", meters)]) }

pub fn snapshot_after(changes: [Change]) -> Snapshot {
  var state = Snapshot.empty()
  for change in changes { state.apply(change) }
  state
}
