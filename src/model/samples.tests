// Short ways to write records in tests.
import ./records { BiasKey, BiasMeters, Change, Name, ProxyMeters, Vintage }

pub fn vintage(name: Name, source: Name, year: Int, positions: [(Name, ProxyMeters)]) -> Change {
  :vintage(Vintage { name, source, line: "wet-dry", year, positions: Map.of_pairs(positions) })
}

pub fn biases(rows: [(Name, Name, BiasMeters)]) -> Change {
  :biases(Map.of(rows, ((source, transect, bias)) => (BiasKey { source, transect }, bias)))
}
