// Prints answers as CSV, a few rows at a time.
part proofs/reports

import csv
import io
import correction/datum { Position }
import correction/rates { Basis, Rate }
import correction/trend { Figure }
import model/history { History }
import model/records { Biases, Change, Revision, Year }
import ./order

const position_columns: List<Text> = [
  "as_of", "transect", "status", "year", "vintage", "source", "line", "proxy_m", "bias_m",
  "datum_m",
]

const rate_columns: List<Text> = [
  "as_of", "transect", "basis", "line", "used", "left_out", "first_year", "last_year", "net_m",
  "end_point_m_yr", "regression_m_yr", "std_error_m_yr", "r2",
]

internal fn revisions(history: History) {
  io.with_stdout(add => {
    add("revision,kind,vintage,source,line,year,rows\n")
    for index, change in history.changes { add(revision_row(index + 1, change)) }
  })
}

internal fn biases(as_of: Revision, in_force: Biases) {
  keys = order.sorted(in_force.keys(), key => (order.key(key.source), order.key(key.transect)))
  print_each("as_of,source,transect,bias_m\n", keys, key => {
    row(["{as_of}", key.source, key.transect, in_force[key].text()])
  })
}

internal fn positions(as_of: Revision, by_transect: Map<Str, List<Position>>) {
  claim if succeeds {
    is_report(
      io.printed(),
      position_columns,
      by_transect,
      (transect, found) => position_rows(as_of, transect, found),
    )
  }

  print_by_transect(
    position_columns,
    by_transect,
    (transect, found) => position_rows(as_of, transect, found),
  )
}

internal fn rates(as_of: Revision, basis: Basis, by_transect: Map<Str, Rate>) {
  claim if succeeds {
    is_report(
      io.printed(),
      rate_columns,
      by_transect,
      (transect, rate) => rate_row(as_of, transect, basis, rate),
    )
  }

  print_by_transect(
    rate_columns,
    by_transect,
    (transect, rate) => rate_row(as_of, transect, basis, rate),
  )
}

fn print_by_transect<T>(columns: [Text], by_transect: Map<Str, T>, rows_of: fn(Str, T) -> Text) {
  claim if succeeds { is_report(io.printed(), columns, by_transect, rows_of) }

  transects = order.sorted(by_transect.keys(), order.key)
  print_each(row(columns), transects, transect => rows_of(transect, by_transect[transect]))
}

fn print_each<T>(header: Str, items: [T], rows_of: fn(T) -> Text) {
  claim if succeeds {
    io.printed() == header.bytes + items.flat_map(item => rows_of(item).bytes)
  }

  io.with_stdout(add => {
    add(header)
    for item in items { add(rows_of(item)) }
  })
}

fn revision_row(revision: Int, change: Change) -> Text {
  row(match change {
    :vintage(v) => [
      "{revision}",
      "vintage",
      v.name,
      v.source,
      v.line,
      "{v.year}",
      "{v.positions.size}",
    ]
    :biases(biases) => ["{revision}", "biases", "", "", "", "", "{biases.size}"]
  })
}

fn position_rows(as_of: Revision, transect: Str, found: [Position]) -> Text {
  // Each position has one row, and a transect is only called unmapped if it has none.
  claim if found.is_empty() {
    result == unmapped_row(as_of, transect)
  } else {
    any listed: List<Position> {
      is_permutation(listed, found)
        and result == listed.flat_map(position => position_row(as_of, position).bytes)
    }
  }

  if found.is_empty() { return unmapped_row(as_of, transect) }
  listed = found.sorted_by(it => (it.observed.year, it.observed.vintage))
  var rows = ""
  for done, position in listed {
    invariant rows == listed[..done].flat_map(shown => position_row(as_of, shown).bytes)

    rows.add(position_row(as_of, position))
  }

  rows
}

fn unmapped_row(as_of: Revision, transect: Str) -> Text {
  claim any cells: List<Text> {
    reads_as(result, cells) and shows_unmapped(cells, as_of, transect)
  }

  row(["{as_of}", transect, "unmapped", "", "", "", "", "", "", ""])
}

fn position_row(as_of: Revision, position: Position) -> Text {
  claim any cells: List<Text> {
    reads_as(result, cells) and shows_position(cells, as_of, position)
  }

  seen = position.observed
  (status, bias, datum): (Str, Text, Text) = match position.correction {
    some(applied) => ("corrected", applied.bias.text(), applied.datum_text())
    none => ("uncorrected", "", "")
  }

  row([
    "{as_of}",
    seen.transect,
    status,
    "{seen.year}",
    seen.vintage,
    seen.source,
    seen.line,
    seen.proxy.text(),
    bias,
    datum,
  ])
}

fn rate_row(as_of: Revision, transect: Str, basis: Basis, rate: Rate) -> Text {
  claim any cells: List<Text> {
    reads_as(result, cells) and shows_rate(cells, as_of, transect, basis, rate)
  }

  (kind, line): (Str, Str) = match basis {
    :datum => ("datum", "")
    :proxy(name) => ("proxy", name)
  }

  row([
    "{as_of}",
    transect,
    kind,
    line,
    "{rate.used}",
    "{rate.left_out}",
    year_cell(rate.first_year),
    year_cell(rate.last_year),
    figure_cell(rate.trend?.net),
    figure_cell(rate.trend?.end_point),
    figure_cell(rate.trend?.regression),
    figure_cell(rate.trend?.std_error),
    figure_cell(rate.trend?.r2),
  ])
}

fn year_cell(year: Year?) -> Text {
  if year is some(known) { "{known}" } else { "" }
}

fn figure_cell(figure: Figure?) -> Text { figure?.text() else "" }

fn row(cells: [Text]) -> Text {
  claim if cells.size > 0 { reads_as(result, cells) }

  proof if cells.size > 0 { a_row_reads_back(cells) }
  var writer = csv.Writer.for_programs(',', line_ending: :lf)
  writer.write_row(cells)
  writer.take_text()
}
