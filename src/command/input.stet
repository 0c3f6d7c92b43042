// Reads the CSV files that an analyst loads. One bad row refuses the whole file.
import csv
import model/records { BiasKey, BiasMeters, Biases, Name, ProxyMeters, Year }

internal data Invalid { message: Text }

// What's trimmed from each cell and heading.
const padding = ascii_set(" \t")

// The column is proxy_m, as in the output of `positions`. So if that output is loaded again, it's
// the raw positions that are read, and not the corrected ones beside them.
data PositionRow { transect: Name, proxy_m: InRange }
data BiasRow { source: Name, transect: Name, bias_m: InRange }

PositionRow is csv.Csv
BiasRow is csv.Csv

// A cell is read through this type, because csv's own reading of a Decimal refuses 1e+05.
type Distance { meters: Meters }
type Meters = Decimal(3)

type InRange = Distance
  where -1_000_000_000_000 <= it.meters <= 1_000_000_000_000,
    "must be -1000000000000 to 1000000000000"

Distance is Shown {
  fn text(self) -> Text { @meters.text() }
}

Distance is FromText {
  misfit = "must be a number with at most 3 decimal places"
  fn read(text: Str) -> Distance? { Distance { meters: try Meters.read(text) } }
}

internal fn positions(text: Str) -> Map<Name, ProxyMeters> {
  // Every row is kept, and nothing else is.
  claim if succeeds {
    any rows<PositionRow>(_) returned read {
      result.size == read.size and every row in read { result.get(row.transect) == row.proxy() }
    }
  }

  var by_transect = Map<Name, ProxyMeters>()
  listed = rows<PositionRow>(text)
  for done, row in listed {
    invariant by_transect.size == done
    invariant every kept in listed[..done] { by_transect.get(kept.transect) == kept.proxy() }

    if by_transect.put(row.transect, row.proxy()) is not none {
      fail Invalid { message: "transect {row.transect} has more than one position" }
    }
  }

  by_transect
}

internal fn biases(text: Str) -> Biases {
  // Every row is kept, and nothing else is.
  claim if succeeds {
    any rows<BiasRow>(_) returned read {
      result.size == read.size and every row in read { result.get(row.key()) == row.bias() }
    }
  }

  var by_key: Biases = Map()
  listed = rows<BiasRow>(text)
  for done, row in listed {
    invariant by_key.size == done
    invariant every kept in listed[..done] { by_key.get(kept.key()) == kept.bias() }

    if by_key.put(row.key(), row.bias()) is not none {
      fail Invalid {
        message: "source {row.source} has more than one bias on transect {row.transect}",
      }
    }
  }

  by_key
}

fn PositionRow.proxy(self) -> ProxyMeters {
  claim result.units == @proxy_m.meters.units

  ProxyMeters.units(@proxy_m.meters.units)
}

fn BiasRow.bias(self) -> BiasMeters {
  claim result.units == @bias_m.meters.units

  BiasMeters.units(@bias_m.meters.units)
}

fn BiasRow.key(self) -> BiasKey {
  claim result.source == @source and result.transect == @transect

  BiasKey { source: @source, transect: @transect }
}

fn rows<T: csv.Csv + Owned>(text: Str) -> List<T> {
  csv.decode<T>(text, ',', csv.RecordOptions { trim_cells: true }) catch e {
    fail Invalid { message: "{e}" }
  }
}

// No row of this CSV says that it has another source, line or year.
internal spec fn is_all_from(text: [u8], source: [u8], line: [u8], year: Year) -> Bool {
  rows = csv.table_of(csv.without_bom(text, true), ',')
  every at in 1..rows.size { is_row_from(rows[0], rows[at], source, line, year) }
}

spec fn is_row_from(
  headings: [List<u8>],
  cells: [List<u8>],
  source: [u8],
  line: [u8],
  year: Year,
) -> Bool {
  every column in 0..min(headings.size, cells.size) {
    heading = headings[column].trim_chars(padding)
    cell = cells[column].trim_chars(padding)
    if cell != "" {
      (if heading == "source" { cell == source })
        and (if heading == "line" { cell == line })
        and (if heading == "year" { parsed_int(cell) == year })
    }
  }
}
