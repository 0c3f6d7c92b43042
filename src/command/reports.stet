// Prints answers as CSV, a few rows at a time.
import csv
import io
import correction/datum { Position }
import correction/rates { Basis, Rate }
import correction/trend { Figure }
import model/history { History }
import model/records { Biases, Change, Revision, Year }
import ./order

const position_columns: List<Text> = [
  "as_of", "transect", "status", "year", "vintage", "source", "line", "proxy_m", "bias_m",
  "datum_m",
]

const rate_columns: List<Text> = [
  "as_of", "transect", "basis", "line", "used", "left_out", "first_year", "last_year", "net_m",
  "end_point_m_yr", "regression_m_yr", "std_error_m_yr", "r2",
]

internal fn revisions(history: History) {
  io.with_stdout(add => {
    add("revision,kind,vintage,source,line,year,rows\n")
    for index, change in history.changes { add(revision_row(index + 1, change)) }
  })
}

internal fn biases(as_of: Revision, in_force: Biases) {
  keys = order.sorted(in_force.keys(), key => (order.key(key.source), order.key(key.transect)))
  print_each("as_of,source,transect,bias_m\n", keys, key => {
    row(["{as_of}", key.source, key.transect, in_force[key].text()])
  })
}

internal fn positions(as_of: Revision, by_transect: Map<Str, List<Position>>) {
  // It prints the header, and then each transect's rows once.
  claim if succeeds {
    any transects: List<Str> {
      is_permutation(transects, by_transect.keys()) and has_printed(as_of, transects, by_transect)
    }
  }

  print_transects(as_of, order.sorted(by_transect.keys(), order.key), by_transect)
}

internal fn rates(as_of: Revision, basis: Basis, by_transect: Map<Str, Rate>) {
  // It prints the header, and then one row for each transect.
  claim if succeeds {
    any transects: List<Str> {
      is_permutation(transects, by_transect.keys())
        and has_printed_rates(as_of, basis, transects, by_transect)
    }
  }

  print_rates(as_of, basis, order.sorted(by_transect.keys(), order.key), by_transect)
}

fn print_rates(as_of: Revision, basis: Basis, transects: [Str], by_transect: Map<Str, Rate>) {
  proved require every transect in transects { by_transect.has(transect) }
  claim if succeeds { has_printed_rates(as_of, basis, transects, by_transect) }

  print_each(
    row(rate_columns),
    transects,
    transect => rate_row(as_of, transect, basis, by_transect[transect]),
  )
}

fn print_transects(as_of: Revision, transects: [Str], by_transect: Map<Str, List<Position>>) {
  proved require every transect in transects { by_transect.has(transect) }
  claim if succeeds { has_printed(as_of, transects, by_transect) }

  print_each(
    row(position_columns),
    transects,
    transect => transect_rows(as_of, transect, by_transect[transect]),
  )
}

fn print_each<T>(header: Str, items: [T], rows_of: fn(T) -> Text) {
  claim if succeeds {
    io.printed() == header.bytes + items.flat_map(item => rows_of(item).bytes)
  }

  io.with_stdout(add => {
    add(header)
    for item in items { add(rows_of(item)) }
  })
}

spec fn has_printed(
  as_of: Revision,
  transects: [Str],
  by_transect: Map<Str, List<Position>>,
) -> Bool {
  io.printed()
    == row(position_columns).bytes
      + transects.flat_map(transect => transect_rows(as_of, transect, by_transect[transect]).bytes)
}

spec fn has_printed_rates(
  as_of: Revision,
  basis: Basis,
  transects: [Str],
  by_transect: Map<Str, Rate>,
) -> Bool {
  io.printed()
    == row(rate_columns).bytes + transects.flat_map(
      transect => rate_row(as_of, transect, basis, by_transect[transect]).bytes
    )
}

fn revision_row(revision: Int, change: Change) -> Text {
  row(match change {
    :vintage(v) => [
      "{revision}",
      "vintage",
      v.name,
      v.source,
      v.line,
      "{v.year}",
      "{v.positions.size}",
    ]
    :biases(biases) => ["{revision}", "biases", "", "", "", "", "{biases.size}"]
  })
}

fn transect_rows(as_of: Revision, transect: Str, found: [Position]) -> Text {
  // Each position has one row, and a transect is only called unmapped if it has none.
  claim if found.is_empty() {
    result == unmapped_row(as_of, transect)
  } else {
    any listed: List<Position> {
      is_permutation(listed, found)
        and result == listed.flat_map(position => position_row(as_of, position).bytes)
    }
  }

  if found.is_empty() { return unmapped_row(as_of, transect) }
  listed = found.sorted_by(it => (it.observed.year, it.observed.vintage))
  var rows = ""
  for done, position in listed {
    invariant rows == listed[..done].flat_map(shown => position_row(as_of, shown).bytes)

    rows.add(position_row(as_of, position))
  }

  rows
}

fn unmapped_row(as_of: Revision, transect: Str) -> Text {
  claim any cells: List<Text> {
    reads_as(result, cells) and shows_unmapped(cells, as_of, transect)
  }

  row(["{as_of}", transect, "unmapped", "", "", "", "", "", "", ""])
}

fn position_row(as_of: Revision, position: Position) -> Text {
  claim any cells: List<Text> {
    reads_as(result, cells) and shows_position(cells, as_of, position)
  }

  seen = position.observed
  (status, bias, datum): (Str, Text, Text) = match position.correction {
    some(applied) => ("corrected", applied.bias.text(), applied.datum_text())
    none => ("uncorrected", "", "")
  }

  row([
    "{as_of}",
    seen.transect,
    status,
    "{seen.year}",
    seen.vintage,
    seen.source,
    seen.line,
    seen.proxy.text(),
    bias,
    datum,
  ])
}

fn rate_row(as_of: Revision, transect: Str, basis: Basis, rate: Rate) -> Text {
  claim any cells: List<Text> {
    reads_as(result, cells) and shows_rate(cells, as_of, transect, basis, rate)
  }

  (kind, line): (Str, Str) = match basis {
    :datum => ("datum", "")
    :proxy(name) => ("proxy", name)
  }

  row([
    "{as_of}",
    transect,
    kind,
    line,
    "{rate.used}",
    "{rate.left_out}",
    year_cell(rate.first_year),
    year_cell(rate.last_year),
    figure_cell(rate.trend?.net),
    figure_cell(rate.trend?.end_point),
    figure_cell(rate.trend?.regression),
    figure_cell(rate.trend?.std_error),
    figure_cell(rate.trend?.r2),
  ])
}

fn year_cell(year: Year?) -> Text {
  if year is some(known) { "{known}" } else { "" }
}

fn figure_cell(figure: Figure?) -> Text { figure?.text() else "" }

fn row(cells: [Text]) -> Text {
  claim if cells.size > 0 { reads_as(result, cells) }

  proof if cells.size > 0 { a_row_reads_back(cells) }
  var writer = csv.Writer.for_programs(',', line_ending: :lf)
  writer.write_row(cells)
  writer.take_text()
}

proof fn a_row_reads_back(cells: [Text]) {
  require cells.size > 0

  claim reads_as(csv.format_row(cells, cells.size, ',') + "\n", cells)

  line = csv.format_row(cells, cells.size, ',') + "\n"
  prove every rest: List<u8> {
    csv.is_next_row(cells, line + rest, ',', true)
      and csv.after_records(line + rest, ',', true, 1) == rest
  } by {
    csv.row_round_trip(cells, ',', "\n", rest, true)
  }
}

// Whatever follows this text, a CSV reader finds a row with just these cells, and then the rest.
spec fn reads_as(text: [u8], cells: [Text]) -> Bool {
  every rest: List<u8> {
    csv.is_next_row(cells, text + rest, ',', true)
      and csv.after_records(text + rest, ',', true, 1) == rest
  }
}

// A position is called corrected, and has a datum_m, just if it has a bias.
spec fn shows_position(cells: [Text], as_of: Revision, position: Position) -> Bool {
  seen = position.observed
  cells.size == position_columns.size
    and cell(cells, "as_of") == signed_decimal(as_of)
    and cell(cells, "transect") == seen.transect
    and cell(cells, "year") == signed_decimal(seen.year)
    and cell(cells, "vintage") == seen.vintage
    and cell(cells, "source") == seen.source
    and cell(cells, "line") == seen.line
    and cell(cells, "proxy_m") == in_meters(seen.proxy.units)
    and match position.correction {
      some(applied) => cell(cells, "status") == "corrected"
        and cell(cells, "bias_m") == in_meters(applied.bias.units)
        and cell(cells, "datum_m") == in_meters(seen.proxy.units + applied.bias.units)
      none => cell(cells, "status") == "uncorrected"
        and cell(cells, "bias_m") == ""
        and cell(cells, "datum_m") == ""
    }
}

spec fn shows_unmapped(cells: [Text], as_of: Revision, transect: Str) -> Bool {
  cells.size == position_columns.size
    and cell(cells, "as_of") == signed_decimal(as_of)
    and cell(cells, "transect") == transect
    and cell(cells, "status") == "unmapped"
    and every column in position_columns {
      column is "as_of" | "transect" | "status" or cell(cells, column) == ""
    }
}

spec fn shows_rate(
  cells: [Text],
  as_of: Revision,
  transect: Str,
  basis: Basis,
  rate: Rate,
) -> Bool {
  opaque  // The proof of print_each gets lost if it looks in here.
  cells.size == rate_columns.size
    and rate_cell(cells, "as_of") == signed_decimal(as_of)
    and rate_cell(cells, "transect") == transect
    and match basis {
      :datum => rate_cell(cells, "basis") == "datum" and rate_cell(cells, "line") == ""
      :proxy(line) => rate_cell(cells, "basis") == "proxy" and rate_cell(cells, "line") == line
    }
    and rate_cell(cells, "used") == signed_decimal(rate.used)
    and rate_cell(cells, "left_out") == signed_decimal(rate.left_out)
    and rate_cell(cells, "first_year") == year_or_blank(rate.first_year)
    and rate_cell(cells, "last_year") == year_or_blank(rate.last_year)
    and rate_cell(cells, "net_m") == figure_or_blank(rate.trend?.net)
    and rate_cell(cells, "end_point_m_yr") == figure_or_blank(rate.trend?.end_point)
    and rate_cell(cells, "regression_m_yr") == figure_or_blank(rate.trend?.regression)
    and rate_cell(cells, "std_error_m_yr") == figure_or_blank(rate.trend?.std_error)
    and rate_cell(cells, "r2") == figure_or_blank(rate.trend?.r2)
}

spec fn rate_cell(cells: [Text], column: Str) -> [u8]? {
  at = try rate_columns.find_where(heading => heading == column)
  (try cells.get(at)).bytes
}

spec fn year_or_blank(year: Year?) -> [u8] {
  known = year else return []
  signed_decimal(known)
}

spec fn figure_or_blank(figure: Figure?) -> [u8] {
  known = figure else return []
  fixed_point_text(known.units, 3)
}

// Returns the cell that's under this heading.
spec fn cell(cells: [Text], column: Str) -> [u8]? {
  at = try position_columns.find_where(heading => heading == column)
  (try cells.get(at)).bytes
}

spec fn in_meters(millimeters: Int) -> [u8] { fixed_point_text(millimeters, 3) }
