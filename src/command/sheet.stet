// Splits a CSV file into its header and its rows, and skips the blank ones.
//
// Each of the two ways to read a file here gives the prover something that the other can't.
// - `rows` goes a line at a time. So it can refuse a cell that leaves its line, and claim a row for
//   each line. But csv.LineReader has no claims about the cells that it finds.
// - `read_header` and `next_row` use csv.Reader, whose cells are proved to be those of `table_in`.
//   The claims in own_columns.stet need that, so it reads the text again.
//
// They agree on any text that `rows` has accepted, so call that first. Each of its lines is then
// one whole row, and a line has only commas just if all of its cells are empty. sheet.tests
// compares them.
import csv
import ./columns { Choice, Column, Row }
import ./input { Invalid }

// Reads the chosen columns of each row below the header.
internal fn rows(text: Str, choices: [Choice]) -> List<Row> {
  claim if succeeds { result.size == lines_below_header(text) }

  var reader = line_reader(), listed = List<Row>(), chosen: List<Column>? = none
  file_lines = text.lines()
  for index, file_line in file_lines {
    invariant listed.size + Int(chosen is not none) == count_filled(file_lines[..index])

    if is_blank_row(file_line) { continue }
    line_number = index + 1
    read_line(edit reader, file_line, line_number)
    if chosen is some(found) {
      listed.push(columns.read_row(found, reader.row, line_number))
    } else {
      chosen = columns.find(choices, reader.names, line_number)
    }
  }

  // A file with no header lacks every column.
  if chosen is none { _ = columns.find(choices, [], 1) }
  listed
}

// A spreadsheet saves a blank row as commas, and some programs put quotes around each empty cell.
fn is_blank_row(file_line: Str) -> Bool {
  claim result == is_only_commas(file_line)

  file_line.bytes.split(',').all(cell => cell.is_empty() or cell == "\"\"")
}

fn line_reader() -> csv.LineReader {
  var reader = csv.named_line_reader(',')

  // Its usual limit of 1 MiB would refuse a long row, though the whole file is in memory already.
  reader.max_row_bytes = Size.largest()

  // It would drop a byte-order mark from its first line, but only the file's start may have one.
  _ = reader.add_line("")
  reader
}

// Two ditto marks (") can't be told from the quotes around a note, so no cell may leave its line.
fn read_line(edit reader: csv.LineReader, file_line: Str, line_number: Size) {
  if reader.add_line(file_line) is :invalid(kind) {
    fail Invalid { message: "{csv.ParseError { line: line_number, kind }}" }
  }

  if reader.is_mid_row() or file_line.has('\r') {
    problem = "a cell can't hold a line break or a lone quote, such as a ditto mark"
    fail Invalid { message: "{problem}, on line {line_number}" }
  }
}

// Returns the first row that isn't blank, and leaves the reader at the row after it.
internal fn read_header(edit reader: csv.Reader) -> List<Text> {
  proved require reader.separator_byte() == ',' and not reader.is_exact()
  claim reader.separator_byte() == ',' and not reader.is_exact()
  claim if succeeds {
    table = from_header(csv.table_of((old reader).remaining(), ','))
    table.size == 0 or table == [as_bytes(result)] + csv.table_of(reader.remaining(), ',')
  }

  spec table = from_header(csv.table_of(reader.remaining(), ','))
  while next_row(edit reader) {
    invariant reader.separator_byte() == ',' and not reader.is_exact()
    invariant table == from_header(csv.table_of(reader.remaining(), ','))

    if reader.row.any(cell => not cell.is_empty()) { return reader.row }
  }

  []
}

// Unlike `rows`, this passes on a row of only commas, whose cells are all empty.
internal fn next_row(edit reader: csv.Reader) -> Bool {
  reader.next() catch e { fail Invalid { message: "{e}" } }
}

// How many of the file's lines, other than its header, aren't blank rows. These are the lines that
// an analyst sees, whatever CSV makes of the quotes in them.
internal spec fn lines_below_header(text: Str) -> Int { max(count_filled(text.lines()) - 1, 0) }

spec fn count_filled(file_lines: [Str]) -> Int {
  file_lines.count(file_line => not is_only_commas(file_line))
}

// An empty cell may be written in quotes.
spec fn is_only_commas(file_line: [u8]) -> Bool {
  every cell in file_line.parts(',') { cell == "" or cell == "\"\"" }
}

// This CSV's header, and all the rows below it.
internal spec fn table_in(text: [u8]) -> List<List<List<u8>>> {
  from_header(csv.table_of(csv.without_bom(text, true), ','))
}

spec fn from_header(rows: [List<List<u8>>]) -> List<List<List<u8>>> {
  if rows.size > 0 and every cell in rows[0] { cell == "" } { from_header(rows[1..]) } else { rows }
}

internal spec fn as_bytes(cells: [Text]) -> List<List<u8>> { cells.map(cell => cell.bytes) }
