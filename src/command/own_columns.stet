// Reads a file's own source, line and year columns, which aren't recorded, and mustn't contradict
// what is. The text has to have passed `sheet.rows`, and sheet.stet says why it's read again here.
import csv
import model/records { Name, StatedLine, Year }
import ./columns { is_headed, padding }
import ./input { Invalid }
import ./sheet { as_bytes, next_row, read_header, table_in }

// If a vintage's file has a column headed source, line or year, each of its cells has to match or
// be blank.
internal fn check_vintage(text: Str, source: Str, proxy_line: Str, year: Year) {
  claim if succeeds { is_all_from(text, source, proxy_line, year) }

  var reader = csv.reader(text, ',')
  names = read_header(edit reader)
  spec all_rows = table_in(text)

  if not names.any(name => name.trim_chars(padding) is "source" | "line" | "year") { return }
  while next_row(edit reader) {
    invariant reader.separator_byte() == ',' and not reader.is_exact()

    // If any row contradicts the options, one that's still to be read does.
    invariant is_all_from(text, source, proxy_line, year)
      or any row in csv.table_of(reader.remaining(), ',') {
        all_rows.size > 0 and not is_row_from(all_rows[0], row, source, proxy_line, year)
      }

    check_cells(names, reader, source, proxy_line, year)
  }
}

fn check_cells(names: [Text], reader: csv.Reader, source: Str, proxy_line: Str, year: Year) {
  claim if succeeds {
    is_row_from(as_bytes(names), as_bytes(reader.row), source, proxy_line, year)
  }

  for column, name in names {
    heading = name.trim_chars(padding)
    cell = (reader.row.get(column) else break).trim_chars(padding)  // A blank row may be short.
    if cell.is_empty() { continue }
    option: Text = match heading {
      "source" if cell != source => source
      "line" if cell != proxy_line => proxy_line
      "year" if cell.to_int() != year => "{year}"
      else => continue
    }

    fail Invalid { message: "{heading}: doesn't match --{heading} {option}, on line {reader.line}" }
  }
}

// Returns what a list of biases says in its line column, if it has one.
internal fn stated_lines(text: Str) -> Set<StatedLine> {
  claim if succeeds { has_every_line_cell(result, text) }

  var reader = csv.reader(text, ','), stated = Set<StatedLine>()
  names = read_header(edit reader)
  if not names.any(name => name.trim_chars(padding) == "line") {
    prove every at in 0..names.size { not is_headed(as_bytes(names)[at], "line") }
    return stated
  }

  spec all_rows = csv.table_of(reader.remaining(), ',')
  spec var done: List<List<List<u8>>> = []
  while next_row(edit reader) {
    invariant reader.separator_byte() == ',' and not reader.is_exact()
    invariant all_rows == done + csv.table_of(reader.remaining(), ',')
    invariant every row in done { has_line_cells(stated, as_bytes(names), row) }

    add_line_cells(edit stated, names, reader.row)
    spec done = done + [as_bytes(reader.row)]
  }

  stated
}

fn add_line_cells(edit stated: Set<StatedLine>, names: [Text], row: [Text]) {
  claim every one in old stated { stated.has(one) }
  claim has_line_cells(stated, as_bytes(names), as_bytes(row))

  spec (headings, cells) = (as_bytes(names), as_bytes(row))
  for source_at in 0..names.size {
    invariant every done in 0..source_at {
      every at in 0..names.size { has_pair(stated, headings, cells, done, at) }
    }

    source = name_under("source", names, row, source_at) else continue
    spec before = stated
    for line_at in 0..names.size {
      invariant every one in before { stated.has(one) }
      invariant every at in 0..line_at { has_pair(stated, headings, cells, source_at, at) }

      proxy_line = name_under("line", names, row, line_at) else continue
      stated.add(StatedLine { source, line: proxy_line })
    }
  }
}

// Returns none if the column has another heading, or if its cell is blank.
fn name_under(heading: Str, names: [Text], row: [Text], column: Size) -> Name? {
  claim match result {
    some(name) => name == cell_under(heading, as_bytes(names), as_bytes(row), column)
    none => cell_under(heading, as_bytes(names), as_bytes(row), column) == ""
  }

  if (try names.get(column)).trim_chars(padding) != heading { return none }
  Name.of((try row.get(column)).trim_chars(padding))
}

// No row of this CSV says that it has another source, line or year.
internal spec fn is_all_from(text: [u8], source: [u8], proxy_line: [u8], year: Year) -> Bool {
  rows = table_in(text)
  every at in 1..rows.size { is_row_from(rows[0], rows[at], source, proxy_line, year) }
}

spec fn is_row_from(
  headings: [List<u8>],
  cells: [List<u8>],
  source: [u8],
  proxy_line: [u8],
  year: Year,
) -> Bool {
  every column in 0..min(headings.size, cells.size) {
    heading = headings[column].trim_chars(ascii_set(" \t"))
    cell = cells[column].trim_chars(ascii_set(" \t"))
    if cell != "" {
      (if heading == "source" { cell == source })
        and (if heading == "line" { cell == proxy_line })
        and (if heading == "year" { parsed_int(cell) == year })
    }
  }
}

// Wherever a row of this CSV names a source and a line, that pair is among those stated.
internal spec fn has_every_line_cell(stated: Set<StatedLine>, text: [u8]) -> Bool {
  rows = table_in(text)
  every at in 1..rows.size { has_line_cells(stated, rows[0], rows[at]) }
}

spec fn has_line_cells(stated: Set<StatedLine>, headings: [List<u8>], cells: [List<u8>]) -> Bool {
  every source_at in 0..headings.size {
    every line_at in 0..headings.size { has_pair(stated, headings, cells, source_at, line_at) }
  }
}

spec fn has_pair(
  stated: Set<StatedLine>,
  headings: [List<u8>],
  cells: [List<u8>],
  source_at: Int,
  line_at: Int,
) -> Bool {
  source = cell_under("source", headings, cells, source_at)
  proxy_line = cell_under("line", headings, cells, line_at)
  if source != "" and proxy_line != "" {
    any one in stated { one.source == source and one.line == proxy_line }
  }
}

// The trimmed cell in this column, or nothing if the column has another heading.
spec fn cell_under(heading: [u8], headings: [List<u8>], cells: [List<u8>], column: Int) -> [u8] {
  if 0 <= column < min(headings.size, cells.size) and is_headed(headings[column], heading) {
    cells[column].trim_chars(ascii_set(" \t"))
  } else {
    ""
  }
}
