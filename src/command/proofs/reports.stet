// What the claims in reports.stet mean by a report, a row and a cell.
part of reports

// The output is the header, and then each transect's rows once.
spec fn is_report<T>(
  output: List<u8>?,
  columns: [Text],
  by_transect: Map<Str, T>,
  rows_of: fn(Str, T) -> Text,
) -> Bool {
  any transects: List<Str> {
    is_permutation(transects, by_transect.keys())
      and output
        == row(columns).bytes
          + transects.flat_map(transect => rows_of(transect, by_transect[transect]).bytes)
  }
}

proof fn a_row_reads_back(cells: [Text]) {
  require cells.size > 0

  claim reads_as(csv.format_row(cells, cells.size, ',') + "\n", cells)

  line = csv.format_row(cells, cells.size, ',') + "\n"
  prove every rest: List<u8> {
    csv.is_next_row(cells, line + rest, ',', true)
      and csv.after_records(line + rest, ',', true, 1) == rest
  } by {
    csv.row_round_trip(cells, ',', "\n", rest, true)
  }
}

// Whatever follows this text, a CSV reader finds a row with just these cells, and then the rest.
spec fn reads_as(text: [u8], cells: [Text]) -> Bool {
  every rest: List<u8> {
    csv.is_next_row(cells, text + rest, ',', true)
      and csv.after_records(text + rest, ',', true, 1) == rest
  }
}

// A position is called corrected, and has a datum_m, just if it has a bias.
spec fn shows_position(cells: [Text], as_of: Revision, position: Position) -> Bool {
  seen = position.observed
  cells.size == position_columns.size
    and cell(position_columns, cells, "as_of") == signed_decimal(as_of)
    and cell(position_columns, cells, "transect") == seen.transect
    and cell(position_columns, cells, "year") == signed_decimal(seen.year)
    and cell(position_columns, cells, "vintage") == seen.vintage
    and cell(position_columns, cells, "source") == seen.source
    and cell(position_columns, cells, "line") == seen.line
    and cell(position_columns, cells, "proxy_m") == in_meters(seen.proxy.units)
    and match position.correction {
      some(applied) => cell(position_columns, cells, "status") == "corrected"
        and cell(position_columns, cells, "bias_m") == in_meters(applied.bias.units)
        and cell(position_columns, cells, "datum_m")
          == in_meters(seen.proxy.units + applied.bias.units)
      none => cell(position_columns, cells, "status") == "uncorrected"
        and cell(position_columns, cells, "bias_m") == ""
        and cell(position_columns, cells, "datum_m") == ""
    }
}

spec fn shows_unmapped(cells: [Text], as_of: Revision, transect: Str) -> Bool {
  cells.size == position_columns.size
    and cell(position_columns, cells, "as_of") == signed_decimal(as_of)
    and cell(position_columns, cells, "transect") == transect
    and cell(position_columns, cells, "status") == "unmapped"
    and every column in position_columns {
      column is "as_of" | "transect" | "status" or cell(position_columns, cells, column) == ""
    }
}

spec fn shows_rate(
  cells: [Text],
  as_of: Revision,
  transect: Str,
  basis: Basis,
  rate: Rate,
) -> Bool {
  opaque  // The proof of print_each gets lost if it looks in here.
  cells.size == rate_columns.size
    and cell(rate_columns, cells, "as_of") == signed_decimal(as_of)
    and cell(rate_columns, cells, "transect") == transect
    and match basis {
      :datum =>
        cell(rate_columns, cells, "basis") == "datum" and cell(rate_columns, cells, "line") == ""
      :proxy(line) =>
        cell(rate_columns, cells, "basis") == "proxy" and cell(rate_columns, cells, "line") == line
    }
    and cell(rate_columns, cells, "used") == signed_decimal(rate.used)
    and cell(rate_columns, cells, "left_out") == signed_decimal(rate.left_out)
    and cell(rate_columns, cells, "first_year") == year_or_blank(rate.first_year)
    and cell(rate_columns, cells, "last_year") == year_or_blank(rate.last_year)
    and cell(rate_columns, cells, "net_m") == figure_or_blank(rate.trend?.net)
    and cell(rate_columns, cells, "end_point_m_yr") == figure_or_blank(rate.trend?.end_point)
    and cell(rate_columns, cells, "regression_m_yr") == figure_or_blank(rate.trend?.regression)
    and cell(rate_columns, cells, "std_error_m_yr") == figure_or_blank(rate.trend?.std_error)
    and cell(rate_columns, cells, "r2") == figure_or_blank(rate.trend?.r2)
}

spec fn year_or_blank(year: Year?) -> [u8] {
  known = year else return []
  signed_decimal(known)
}

spec fn figure_or_blank(figure: Figure?) -> [u8] {
  known = figure else return []
  fixed_point_text(known.units, 3)
}

// Returns the cell that's under this heading.
spec fn cell(columns: [Text], cells: [Text], column: Str) -> [u8]? {
  at = try columns.find_where(heading => heading == column)
  (try cells.get(at)).bytes
}

spec fn in_meters(millimeters: Int) -> [u8] { fixed_point_text(millimeters, 3) }
