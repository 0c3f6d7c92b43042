// Reads the CSV files that an analyst loads. One bad row refuses the whole file.
import csv
import model/records { BiasKey, BiasMeters, Biases, Name, ProxyMeters, Year }
import ./own_columns

internal data Invalid { message: Text }

// A cell that begins on this line of the file doesn't end on it.
data LineBreak { line: Size }

LineBreak is Shown {
  fn text(self) -> Text {
    "a cell can't hold a line break or a lone quote, such as a ditto mark, on line {@line}"
  }
}

// What's trimmed from each cell and heading.
internal const padding = ascii_set(" \t")
const trimmed = csv.RecordOptions { trim_cells: true }

// The headings of the columns that hold a file's transects and its distances.
internal data Headings { transect: Text, distance: Text }

// The chosen columns are renamed to match these fields.
data PositionRow { transect: NameCell, proxy_m: InRange }
data BiasRow { source: NameCell, transect: NameCell, bias_m: InRange }

PositionRow is csv.Csv
BiasRow is csv.Csv

// A no-break space isn't trimmed, so it would make another name that looks the same. Name itself
// has to allow one, because a store may hold it already.
type NameCell = Name where not it.contains("\u{a0}"), "can't hold a no-break space"

// A cell is read through this type, because csv's own reading of a Decimal refuses 1e+05.
type Distance { meters: Meters }
type Meters = Decimal(3)

type InRange = Distance
  where -1_000_000_000_000 <= it.meters <= 1_000_000_000_000,
    "must be -1000000000000 to 1000000000000"

Distance is Shown {
  fn text(self) -> Text { @meters.text() }
}

Distance is FromText {
  misfit = "must be a number with at most 3 decimal places"
  fn read(text: Str) -> Distance? { Distance { meters: try Meters.read(text) } }
}

// Reads a file that's being loaded with this source, line and year.
internal fn positions(
  text: Str,
  headings: Headings,
  source: Str,
  line: Str,
  year: Year,
) -> Map<Name, ProxyMeters> {
  claim if succeeds { own_columns.is_all_from(text, source, line, year) }
  claim if succeeds { result.size == lines_below_header(text) }

  // Every row is kept, and nothing else is.
  claim if succeeds {
    any position_rows(read_text, chosen) returned read {
      read_text == text
        and chosen == headings
        and result.size == read.size
        and every row in read { result.get(row.transect) == row.proxy() }
    }
  }

  var by_transect = Map<Name, ProxyMeters>()
  listed = position_rows(text, headings) catch e {
    fail Invalid {
      message: match e {
        LineBreak(problem) => "{problem}"
        csv.ParseError(problem) => "{problem}"
        csv.RecordError(problem) =>
          "{csv.RecordError { ..problem, column: headings.name_in_file(problem.column) }}"
      },
    }
  }

  own_columns.check_vintage(text, source, line, year)
  for done, row in listed {
    invariant by_transect.size == done
    invariant every kept in listed[..done] { by_transect.get(kept.transect) == kept.proxy() }

    if by_transect.put(row.transect, row.proxy()) is not none {
      fail Invalid { message: "transect {row.transect} has more than one position" }
    }
  }

  by_transect
}

internal fn biases(text: Str) -> Biases {
  claim if succeeds { result.size == lines_below_header(text) }

  // Every row is kept, and nothing else is.
  claim if succeeds {
    any bias_rows(_) returned read {
      result.size == read.size and every row in read { result.get(row.key()) == row.bias() }
    }
  }

  var by_key: Biases = Map()
  listed = bias_rows(text) catch e { fail Invalid { message: "{e}" } }
  for done, row in listed {
    invariant by_key.size == done
    invariant every kept in listed[..done] { by_key.get(kept.key()) == kept.bias() }

    if by_key.put(row.key(), row.bias()) is not none {
      fail Invalid {
        message: "source {row.source} has more than one bias on transect {row.transect}",
      }
    }
  }

  by_key
}

fn PositionRow.proxy(self) -> ProxyMeters {
  claim result.units == @proxy_m.meters.units

  ProxyMeters.units(@proxy_m.meters.units)
}

fn BiasRow.bias(self) -> BiasMeters {
  claim result.units == @bias_m.meters.units

  BiasMeters.units(@bias_m.meters.units)
}

fn BiasRow.key(self) -> BiasKey {
  claim result.source == @source and result.transect == @transect

  BiasKey { source: @source, transect: @transect }
}

fn position_rows(text: Str, headings: Headings) -> List<PositionRow> {
  claim if succeeds { result.size == lines_below_header(text) }

  rows<PositionRow>(text, name => headings.name_in_row(name))
}

fn bias_rows(text: Str) -> List<BiasRow> {
  claim if succeeds { result.size == lines_below_header(text) }

  rows<BiasRow>(text, name => name)
}

// Decodes each line as one row. `rename` gives a column's field, or none to leave the column out.
fn rows<T: csv.Csv + Owned>(text: Str, rename: fn(Str) -> Text?) -> List<T> {
  claim if succeeds { result.size == lines_below_header(text) }

  var reader = line_reader(), listed = List<T>(), has_header = false
  lines = text.lines()
  for index, line in lines {
    invariant listed.size + Int(has_header) == count_filled(lines[..index])

    if is_blank_row(line) { continue }
    number = index + 1
    read_line(edit reader, line, number)
    if has_header {
      listed.push(reader.decode<T>(trimmed) catch e { fail csv.RecordError { ..e, line: number } })
    } else {
      // A reader's columns can't be renamed, so a new one is given the new header.
      check_header<T>(reader.names.filter_map(name => rename(name)), number)
      renamed = as_line(reader.names.map(name => rename(name) else ""))
      reader = line_reader()
      read_line(edit reader, renamed, number)
      has_header = true
    }
  }

  if not has_header { check_header<T>([], 1) }
  listed
}

// A spreadsheet saves a blank row as commas, and some programs put quotes around each empty cell.
fn is_blank_row(line: Str) -> Bool {
  claim result == is_only_commas(line)

  line.bytes.split(',').all(cell => cell.is_empty() or cell == "\"\"")
}

fn line_reader() -> csv.LineReader {
  var reader = csv.named_line_reader(',')
  reader.max_row_bytes = 1 << 56

  // It would drop a byte-order mark from its first line, but only the file's start may have one.
  _ = reader.add_line("")
  reader
}

// Two ditto marks (") can't be told from the quotes around a note, so no cell may leave its line.
fn read_line(edit reader: csv.LineReader, line: Str, number: Size) {
  if reader.add_line(line) is :invalid(kind) { fail csv.ParseError { line: number, kind } }
  if reader.is_mid_row() or line.has('\r') { fail LineBreak { line: number } }
}

fn as_line(cells: [Text]) -> Text {
  var line = ""
  csv.add_exact_row(edit line, cells, ',', line_ending: :lf)
  line
}

// Returns the name that a column is decoded under, or none if another column stands in for it.
fn Headings.name_in_row(self, name: Str) -> Text? {
  // Just the chosen columns reach a row's fields, so there's no falling back on the usual ones.
  claim if @transect != @distance {
    (result is some(given) and is_headed(given, "transect")) == is_headed(name, @transect)
  }

  claim if @transect != @distance {
    (result is some(given) and is_headed(given, "proxy_m")) == is_headed(name, @distance)
  }

  proof unpadded_heads_itself("transect")

  heading = name.trim_chars(padding)
  prove is_headed(name, heading)
  if heading == @transect {
    return if heading == "transect" { name } else { "transect" }
  }

  if heading == @distance {
    return if heading == "proxy_m" { name } else { "proxy_m" }
  }

  if heading is "transect" | "proxy_m" { none } else { name }
}

fn Headings.name_in_file(self, name: Str) -> Text {
  match name {
    "transect" => @transect
    "proxy_m" => @distance
    else => name
  }
}

// A reader only misses a column when it decodes a row, and the file may have none.
fn check_header<T: csv.Csv + Owned>(names: [Text], line: Int) {
  _ = csv.decode<T>(as_line(names), ',', trimmed) catch csv.RecordError(e) {
    fail csv.RecordError { ..e, line }
  }
}

internal spec fn is_headed(name: [u8], heading: [u8]) -> Bool {
  name.trim_chars(ascii_set(" \t")) == heading
}

proof fn unpadded_heads_itself(name: [u8]) {
  require name.size > 0, name[0] > ' ', name[name.size - 1] > ' '
  claim is_headed(name, name)
}

// How many of the file's lines, other than its header, aren't blank rows. These are the lines that
// an analyst sees, whatever CSV makes of the quotes in them.
spec fn lines_below_header(text: Str) -> Int { max(count_filled(text.lines()) - 1, 0) }

spec fn count_filled(lines: [Str]) -> Int { lines.count(line => not is_only_commas(line)) }

// An empty cell may be written in quotes.
spec fn is_only_commas(line: [u8]) -> Bool {
  every cell in line.parts(',') { cell == "" or cell == "\"\"" }
}
