// Reads the CSV files that an analyst loads. One bad row refuses the whole file.
import csv
import model/records { BiasKey, BiasMeters, Biases, Name, ProxyMeters, Year }
import ./columns { Choice, Column, Row }
import ./own_columns

internal data Invalid { message: Text }

// The headings of the columns that hold a vintage's transects and its distances.
internal data Headings { transect: Text, distance: Text }

const bias_columns: List<Choice> = [
  Choice { field: :source, usual: "source", heading: "source" },
  Choice { field: :transect, usual: "transect", heading: "transect" },
  Choice { field: :distance, usual: "bias_m", heading: "bias_m" },
]

// Reads a file that's being loaded with this source, line and year.
internal fn positions(
  text: Str,
  headings: Headings,
  source: Str,
  line: Str,
  year: Year,
) -> Map<Name, ProxyMeters> {
  claim if succeeds { own_columns.is_all_from(text, source, line, year) }
  claim if succeeds { result.size == lines_below_header(text) }

  // Every row is kept, and nothing else is.
  claim if succeeds {
    any rows(read_text, choices) returned read {
      read_text == text
        and chooses(choices, headings)
        and result.size == read.size
        and every row in read { has_position_of(result, row) }
    }
  }

  listed = rows(text, [
    Choice { field: :transect, usual: "transect", heading: headings.transect },
    Choice { field: :distance, usual: "proxy_m", heading: headings.distance },
  ])

  // This comes first, since a repeated transect is often just a sign of mixed years.
  own_columns.check_vintage(text, source, line, year)

  var by_transect = Map<Name, ProxyMeters>()
  for done, row in listed {
    invariant by_transect.size == done
    invariant every kept in listed[..done] { has_position_of(by_transect, kept) }

    if by_transect.put(row.transect, ProxyMeters.units(row.distance.units)) is not none {
      fail Invalid { message: "transect {row.transect} has more than one position" }
    }
  }

  by_transect
}

internal fn biases(text: Str) -> Biases {
  claim if succeeds { result.size == lines_below_header(text) }

  // Every row is kept, and nothing else is.
  claim if succeeds {
    any rows(read_text, _) returned read {
      read_text == text
        and result.size == read.size
        and every row in read { has_bias_of(result, row) }
    }
  }

  var by_key: Biases = Map()
  listed = rows(text, bias_columns)
  for done, row in listed {
    invariant by_key.size == done
    invariant every kept in listed[..done] { has_bias_of(by_key, kept) }

    key = BiasKey { source: row.source, transect: row.transect }
    if by_key.put(key, BiasMeters.units(row.distance.units)) is not none {
      fail Invalid {
        message: "source {row.source} has more than one bias on transect {row.transect}",
      }
    }
  }

  by_key
}

spec fn has_position_of(by_transect: Map<Name, ProxyMeters>, row: Row) -> Bool {
  by_transect.get(row.transect) is some(proxy) and proxy.units == row.distance.units
}

spec fn has_bias_of(by_key: Biases, row: Row) -> Bool {
  row.source != ""
    and row.transect != ""
    and by_key.get(BiasKey { source: row.source, transect: row.transect }) is some(bias)
    and bias.units == row.distance.units
}

spec fn chooses(choices: [Choice], headings: Headings) -> Bool {
  choices.size == 2
    and (choices[0].field is :transect and choices[0].heading == headings.transect)
    and (choices[1].field is :distance and choices[1].heading == headings.distance)
}

// Reads each line below the header as one row.
fn rows(text: Str, choices: [Choice]) -> List<Row> {
  claim if succeeds { result.size == lines_below_header(text) }

  var reader = line_reader(), listed = List<Row>(), chosen: List<Column>? = none
  lines = text.lines()
  for index, line in lines {
    invariant listed.size + Int(chosen is not none) == count_filled(lines[..index])

    if is_blank_row(line) { continue }
    number = index + 1
    read_line(edit reader, line, number)
    if chosen is some(found) {
      listed.push(columns.read_row(found, reader.row, number))
    } else {
      chosen = columns.find(choices, reader.names, number)
    }
  }

  // A file with no header lacks every column.
  if chosen is none { _ = columns.find(choices, [], 1) }
  listed
}

// A spreadsheet saves a blank row as commas, and some programs put quotes around each empty cell.
fn is_blank_row(line: Str) -> Bool {
  claim result == is_only_commas(line)

  line.bytes.split(',').all(cell => cell.is_empty() or cell == "\"\"")
}

fn line_reader() -> csv.LineReader {
  var reader = csv.named_line_reader(',')
  reader.max_row_bytes = 1 << 56

  // It would drop a byte-order mark from its first line, but only the file's start may have one.
  _ = reader.add_line("")
  reader
}

// Two ditto marks (") can't be told from the quotes around a note, so no cell may leave its line.
fn read_line(edit reader: csv.LineReader, line: Str, number: Size) {
  if reader.add_line(line) is :invalid(kind) {
    fail Invalid { message: "{csv.ParseError { line: number, kind }}" }
  }

  if reader.is_mid_row() or line.has('\r') {
    fail Invalid {
      message: "a cell can't hold a line break or a lone quote, such as a ditto mark, on line {number}",
    }
  }
}

// How many of the file's lines, other than its header, aren't blank rows. These are the lines that
// an analyst sees, whatever CSV makes of the quotes in them.
spec fn lines_below_header(text: Str) -> Int { max(count_filled(text.lines()) - 1, 0) }

spec fn count_filled(lines: [Str]) -> Int { lines.count(line => not is_only_commas(line)) }

// An empty cell may be written in quotes.
spec fn is_only_commas(line: [u8]) -> Bool {
  every cell in line.parts(',') { cell == "" or cell == "\"\"" }
}
