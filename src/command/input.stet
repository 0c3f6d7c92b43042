// Reads the CSV files that an analyst loads. One bad row refuses the whole file.
import csv
import model/records { BiasKey, BiasMeters, Biases, Name, ProxyMeters, StatedLine, Year }

internal data Invalid { message: Text }

// A cell that begins on this line of the file doesn't end on it.
data LineBreak { line: Size }

LineBreak is Shown {
  fn text(self) -> Text {
    "a cell can't hold a line break or a lone quote, such as a ditto mark, on line {@line}"
  }
}

// What's trimmed from each cell and heading.
const padding = ascii_set(" \t")
const trimmed = csv.RecordOptions { trim_cells: true }

// The headings of the columns that hold a file's transects and its distances.
internal data Headings { transect: Text, distance: Text }

// The chosen columns are renamed to match these fields.
data PositionRow { transect: NameCell, proxy_m: InRange }
data BiasRow { source: NameCell, transect: NameCell, bias_m: InRange }

PositionRow is csv.Csv
BiasRow is csv.Csv

// A no-break space isn't trimmed, so it would make another name that looks the same. Name itself
// has to allow one, because a store may hold it already.
type NameCell = Name where not it.contains("\u{a0}"), "can't hold a no-break space"

// A cell is read through this type, because csv's own reading of a Decimal refuses 1e+05.
type Distance { meters: Meters }
type Meters = Decimal(3)

type InRange = Distance
  where -1_000_000_000_000 <= it.meters <= 1_000_000_000_000,
    "must be -1000000000000 to 1000000000000"

Distance is Shown {
  fn text(self) -> Text { @meters.text() }
}

Distance is FromText {
  misfit = "must be a number with at most 3 decimal places"
  fn read(text: Str) -> Distance? { Distance { meters: try Meters.read(text) } }
}

// Reads a file that's being loaded with this source, line and year.
internal fn positions(
  text: Str,
  headings: Headings,
  source: Str,
  line: Str,
  year: Year,
) -> Map<Name, ProxyMeters> {
  claim if succeeds { is_all_from(text, source, line, year) }
  claim if succeeds { result.size == lines_below_header(text) }

  // Every row is kept, and nothing else is.
  claim if succeeds {
    any position_rows(read_text, chosen) returned read {
      read_text == text
        and chosen == headings
        and result.size == read.size
        and every row in read { result.get(row.transect) == row.proxy() }
    }
  }

  var by_transect = Map<Name, ProxyMeters>()
  listed = position_rows(text, headings) catch e {
    fail Invalid {
      message: match e {
        LineBreak(problem) => "{problem}"
        csv.ParseError(problem) => "{problem}"
        csv.RecordError(problem) =>
          "{csv.RecordError { ..problem, column: headings.name_in_file(problem.column) }}"
      },
    }
  }

  check_own_columns(text, source, line, year) catch csv.ParseError(e) {
    fail Invalid { message: "{e}" }
  }

  for done, row in listed {
    invariant by_transect.size == done
    invariant every kept in listed[..done] { by_transect.get(kept.transect) == kept.proxy() }

    if by_transect.put(row.transect, row.proxy()) is not none {
      fail Invalid { message: "transect {row.transect} has more than one position" }
    }
  }

  by_transect
}

internal fn biases(text: Str) -> Biases {
  claim if succeeds { result.size == lines_below_header(text) }

  // Every row is kept, and nothing else is.
  claim if succeeds {
    any bias_rows(_) returned read {
      result.size == read.size and every row in read { result.get(row.key()) == row.bias() }
    }
  }

  var by_key: Biases = Map()
  listed = bias_rows(text) catch e { fail Invalid { message: "{e}" } }
  for done, row in listed {
    invariant by_key.size == done
    invariant every kept in listed[..done] { by_key.get(kept.key()) == kept.bias() }

    if by_key.put(row.key(), row.bias()) is not none {
      fail Invalid {
        message: "source {row.source} has more than one bias on transect {row.transect}",
      }
    }
  }

  by_key
}

// Returns what a list of biases says in its line column, if it has one.
internal fn stated_lines(text: Str) -> Set<StatedLine> {
  claim if succeeds { has_every_line_cell(result, text) }

  read_stated_lines(text) catch e { fail Invalid { message: "{e}" } }
}

fn read_stated_lines(text: Str) -> Set<StatedLine> {
  claim if succeeds { has_every_line_cell(result, text) }

  var reader = csv.reader(text, ','), stated = Set<StatedLine>()
  names = read_header(edit reader)
  if not names.any(name => name.trim_chars(padding) == "line") {
    prove every at in 0..names.size { not is_headed(as_bytes(names)[at], "line") }
    return stated
  }

  spec all_rows = csv.table_of(reader.remaining(), ',')
  spec var done: List<List<List<u8>>> = []
  while reader.next() {
    invariant reader.separator_byte() == ',' and not reader.is_exact()
    invariant all_rows == done + csv.table_of(reader.remaining(), ',')
    invariant every row in done { has_line_cells(stated, as_bytes(names), row) }

    add_line_cells(edit stated, names, reader.row)
    spec done = done + [as_bytes(reader.row)]
  }

  stated
}

fn add_line_cells(edit stated: Set<StatedLine>, names: [Text], row: [Text]) {
  claim every one in old stated { stated.has(one) }
  claim has_line_cells(stated, as_bytes(names), as_bytes(row))

  spec (headings, cells) = (as_bytes(names), as_bytes(row))
  for source_at in 0..names.size {
    invariant every done in 0..source_at {
      every at in 0..names.size { has_pair(stated, headings, cells, done, at) }
    }

    source = name_under("source", names, row, source_at) else continue
    spec before = stated
    for line_at in 0..names.size {
      invariant every one in before { stated.has(one) }
      invariant every at in 0..line_at { has_pair(stated, headings, cells, source_at, at) }

      line = name_under("line", names, row, line_at) else continue
      stated.add(StatedLine { source, line })
    }
  }
}

// Returns none if the column has another heading, or if its cell is blank.
fn name_under(heading: Str, names: [Text], row: [Text], column: Size) -> Name? {
  claim match result {
    some(name) => name == cell_under(heading, as_bytes(names), as_bytes(row), column)
    none => cell_under(heading, as_bytes(names), as_bytes(row), column) == ""
  }

  if (try names.get(column)).trim_chars(padding) != heading { return none }
  Name.of((try row.get(column)).trim_chars(padding))
}

fn PositionRow.proxy(self) -> ProxyMeters {
  claim result.units == @proxy_m.meters.units

  ProxyMeters.units(@proxy_m.meters.units)
}

fn BiasRow.bias(self) -> BiasMeters {
  claim result.units == @bias_m.meters.units

  BiasMeters.units(@bias_m.meters.units)
}

fn BiasRow.key(self) -> BiasKey {
  claim result.source == @source and result.transect == @transect

  BiasKey { source: @source, transect: @transect }
}

fn position_rows(text: Str, headings: Headings) -> List<PositionRow> {
  claim if succeeds { result.size == lines_below_header(text) }

  rows<PositionRow>(text, name => headings.name_in_row(name))
}

fn bias_rows(text: Str) -> List<BiasRow> {
  claim if succeeds { result.size == lines_below_header(text) }

  rows<BiasRow>(text, name => name)
}

// Decodes each line as one row. `rename` gives a column's field, or none to leave the column out.
fn rows<T: csv.Csv + Owned>(text: Str, rename: fn(Str) -> Text?) -> List<T> {
  claim if succeeds { result.size == lines_below_header(text) }

  var reader = line_reader(), listed = List<T>(), has_header = false
  lines = text.lines()
  for index, line in lines {
    invariant listed.size + Int(has_header) == count_filled(lines[..index])

    if is_blank_row(line) { continue }
    number = index + 1
    read_line(edit reader, line, number)
    if has_header {
      listed.push(reader.decode<T>(trimmed) catch e { fail csv.RecordError { ..e, line: number } })
    } else {
      // A reader's columns can't be renamed, so a new one is given the new header.
      check_header<T>(reader.names.filter_map(name => rename(name)), number)
      renamed = as_line(reader.names.map(name => rename(name) else ""))
      reader = line_reader()
      read_line(edit reader, renamed, number)
      has_header = true
    }
  }

  if not has_header { check_header<T>([], 1) }
  listed
}

// A spreadsheet saves a blank row as commas, and some programs put quotes around each empty cell.
fn is_blank_row(line: Str) -> Bool {
  claim result == is_only_commas(line)

  line.bytes.split(',').all(cell => cell.is_empty() or cell == "\"\"")
}

fn line_reader() -> csv.LineReader {
  var reader = csv.named_line_reader(',')
  reader.max_row_bytes = 1 << 56

  // It would drop a byte-order mark from its first line, but only the file's start may have one.
  _ = reader.add_line("")
  reader
}

// Two ditto marks (") can't be told from the quotes around a note, so no cell may leave its line.
fn read_line(edit reader: csv.LineReader, line: Str, number: Size) {
  if reader.add_line(line) is :invalid(kind) { fail csv.ParseError { line: number, kind } }
  if reader.is_mid_row() or line.has('\r') { fail LineBreak { line: number } }
}

fn as_line(cells: [Text]) -> Text {
  var line = ""
  csv.add_exact_row(edit line, cells, ',', line_ending: :lf)
  line
}

// Returns the name that a column is decoded under, or none if another column stands in for it.
fn Headings.name_in_row(self, name: Str) -> Text? {
  // Just the chosen columns reach a row's fields, so there's no falling back on the usual ones.
  claim if @transect != @distance {
    (result is some(given) and is_headed(given, "transect")) == is_headed(name, @transect)
  }

  claim if @transect != @distance {
    (result is some(given) and is_headed(given, "proxy_m")) == is_headed(name, @distance)
  }

  proof unpadded_heads_itself("transect")

  heading = name.trim_chars(padding)
  prove is_headed(name, heading)
  if heading == @transect {
    return if heading == "transect" { name } else { "transect" }
  }

  if heading == @distance {
    return if heading == "proxy_m" { name } else { "proxy_m" }
  }

  if heading is "transect" | "proxy_m" { none } else { name }
}

fn Headings.name_in_file(self, name: Str) -> Text {
  match name {
    "transect" => @transect
    "proxy_m" => @distance
    else => name
  }
}

// A reader only misses a column when it decodes a row, and the file may have none.
fn check_header<T: csv.Csv + Owned>(names: [Text], line: Int) {
  _ = csv.decode<T>(as_line(names), ',', trimmed) catch csv.RecordError(e) {
    fail csv.RecordError { ..e, line }
  }
}

// If the file has a column headed source, line or year, each of its cells has to match or be blank.
// This reads the text again, since a decoded row has only the chosen columns.
fn check_own_columns(text: Str, source: Str, line: Str, year: Year) {
  claim if succeeds { is_all_from(text, source, line, year) }

  var reader = csv.reader(text, ',')
  names = read_header(edit reader)
  spec all_rows = table_in(text)

  if not names.any(name => name.trim_chars(padding) is "source" | "line" | "year") { return }
  while reader.next() {
    invariant reader.separator_byte() == ',' and not reader.is_exact()

    // If any row contradicts the options, one that's still to be read does.
    invariant is_all_from(text, source, line, year)
      or any row in csv.table_of(reader.remaining(), ',') {
        all_rows.size > 0 and not is_row_from(all_rows[0], row, source, line, year)
      }

    check_own_cells(names, reader, source, line, year)
  }
}

// Returns the first row that isn't blank, and leaves the reader at the row after it.
fn read_header(edit reader: csv.Reader) -> List<Text> {
  proved require reader.separator_byte() == ',' and not reader.is_exact()
  claim reader.separator_byte() == ',' and not reader.is_exact()
  claim if succeeds {
    table = from_header(csv.table_of((old reader).remaining(), ','))
    table.size == 0 or table == [as_bytes(result)] + csv.table_of(reader.remaining(), ',')
  }

  spec table = from_header(csv.table_of(reader.remaining(), ','))
  while reader.next() {
    invariant reader.separator_byte() == ',' and not reader.is_exact()
    invariant table == from_header(csv.table_of(reader.remaining(), ','))

    if reader.row.any(cell => not cell.is_empty()) { return reader.row }
  }

  []
}

fn check_own_cells(names: [Text], reader: csv.Reader, source: Str, line: Str, year: Year) {
  claim if succeeds {
    is_row_from(as_bytes(names), as_bytes(reader.row), source, line, year)
  }

  for column, name in names {
    heading = name.trim_chars(padding)
    cell = (reader.row.get(column) else break).trim_chars(padding)  // A blank row may be short.
    if cell.is_empty() { continue }
    option: Text = match heading {
      "source" if cell != source => source
      "line" if cell != line => line
      "year" if cell.to_int() != year => "{year}"
      else => continue
    }

    fail Invalid { message: "{heading}: doesn't match --{heading} {option}, on line {reader.line}" }
  }
}

spec fn is_headed(name: [u8], heading: [u8]) -> Bool {
  name.trim_chars(ascii_set(" \t")) == heading
}

proof fn unpadded_heads_itself(name: [u8]) {
  require name.size > 0, name[0] > ' ', name[name.size - 1] > ' '
  claim is_headed(name, name)
}

// How many of the file's lines, other than its header, aren't blank rows. These are the lines that
// an analyst sees, whatever CSV makes of the quotes in them.
spec fn lines_below_header(text: Str) -> Int { max(count_filled(text.lines()) - 1, 0) }

spec fn count_filled(lines: [Str]) -> Int { lines.count(line => not is_only_commas(line)) }

// An empty cell may be written in quotes.
spec fn is_only_commas(line: [u8]) -> Bool {
  every cell in line.parts(',') { cell == "" or cell == "\"\"" }
}

// This CSV's header, and all the rows below it.
spec fn table_in(text: [u8]) -> List<List<List<u8>>> {
  from_header(csv.table_of(csv.without_bom(text, true), ','))
}

spec fn from_header(rows: [List<List<u8>>]) -> List<List<List<u8>>> {
  if rows.size > 0 and every cell in rows[0] { cell == "" } { from_header(rows[1..]) } else { rows }
}

// No row of this CSV says that it has another source, line or year.
internal spec fn is_all_from(text: [u8], source: [u8], line: [u8], year: Year) -> Bool {
  rows = table_in(text)
  every at in 1..rows.size { is_row_from(rows[0], rows[at], source, line, year) }
}

spec fn is_row_from(
  headings: [List<u8>],
  cells: [List<u8>],
  source: [u8],
  line: [u8],
  year: Year,
) -> Bool {
  every column in 0..min(headings.size, cells.size) {
    heading = headings[column].trim_chars(ascii_set(" \t"))
    cell = cells[column].trim_chars(ascii_set(" \t"))
    if cell != "" {
      (if heading == "source" { cell == source })
        and (if heading == "line" { cell == line })
        and (if heading == "year" { parsed_int(cell) == year })
    }
  }
}

// Wherever a row of this CSV names a source and a line, that pair is among those stated.
internal spec fn has_every_line_cell(stated: Set<StatedLine>, text: [u8]) -> Bool {
  rows = table_in(text)
  every at in 1..rows.size { has_line_cells(stated, rows[0], rows[at]) }
}

spec fn has_line_cells(stated: Set<StatedLine>, headings: [List<u8>], cells: [List<u8>]) -> Bool {
  every source_at in 0..headings.size {
    every line_at in 0..headings.size { has_pair(stated, headings, cells, source_at, line_at) }
  }
}

spec fn has_pair(
  stated: Set<StatedLine>,
  headings: [List<u8>],
  cells: [List<u8>],
  source_at: Int,
  line_at: Int,
) -> Bool {
  source = cell_under("source", headings, cells, source_at)
  line = cell_under("line", headings, cells, line_at)
  if source != "" and line != "" {
    any one in stated { one.source == source and one.line == line }
  }
}

// The trimmed cell in this column, or nothing if the column has another heading.
spec fn cell_under(heading: [u8], headings: [List<u8>], cells: [List<u8>], column: Int) -> [u8] {
  if 0 <= column < min(headings.size, cells.size) and is_headed(headings[column], heading) {
    cells[column].trim_chars(ascii_set(" \t"))
  } else {
    ""
  }
}

spec fn as_bytes(cells: [Text]) -> List<List<u8>> { cells.map(cell => cell.bytes) }
