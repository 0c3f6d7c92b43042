// Reads the CSV files that an analyst loads. One bad row refuses the whole file.
import csv
import model/records { BiasKey, BiasMeters, Biases, Name, ProxyMeters }

internal data Invalid { message: Text }

// The column is proxy_m, as in the output of `positions`. So if that output is loaded again, it's
// the raw positions that are read, and not the corrected ones beside them.
data PositionRow { transect: Name, proxy_m: ProxyMeters }
data BiasRow { source: Name, transect: Name, bias_m: BiasMeters }

PositionRow is csv.Csv
BiasRow is csv.Csv

internal fn positions(text: Str) -> Map<Name, ProxyMeters> {
  var by_transect = Map<Name, ProxyMeters>()
  for row in rows<PositionRow>(text) {
    if by_transect.put(row.transect, row.proxy_m) is not none {
      fail Invalid { message: "transect {row.transect} has more than one position" }
    }
  }

  by_transect
}

internal fn biases(text: Str) -> Biases {
  var by_key: Biases = Map()
  for row in rows<BiasRow>(text) {
    if by_key.put(BiasKey { source: row.source, transect: row.transect }, row.bias_m) is not none {
      fail Invalid {
        message: "source {row.source} has more than one bias on transect {row.transect}",
      }
    }
  }

  by_key
}

fn rows<T: csv.Csv + Owned>(text: Str) -> List<T> {
  csv.decode<T>(text, ',', csv.RecordOptions { trim_cells: true }) catch e {
    fail Invalid { message: "{e}" }
  }
}
