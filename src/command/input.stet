// Reads the CSV files that an analyst loads. One bad row refuses the whole file.
import model/records { BiasKey, BiasMeters, Biases, Name, ProxyMeters, Year }
import ./columns { Choice, Row }
import ./own_columns
import ./sheet { lines_below_header }

internal data Invalid { message: Text }

// The headings of the columns that hold a vintage's transects and its distances.
internal data Headings { transect: Text, distance: Text }

const bias_columns: List<Choice> = [
  Choice { field: :source, usual: "source", heading: "source" },
  Choice { field: :transect, usual: "transect", heading: "transect" },
  Choice { field: :distance, usual: "bias_m", heading: "bias_m" },
]

// Reads a file that's being loaded with this source, proxy line and year.
internal fn positions(
  text: Str,
  headings: Headings,
  source: Str,
  proxy_line: Str,
  year: Year,
) -> Map<Name, ProxyMeters> {
  claim if succeeds { own_columns.is_all_from(text, source, proxy_line, year) }
  claim if succeeds { result.size == lines_below_header(text) }

  // Every row is kept, and nothing else is.
  claim if succeeds {
    any sheet.rows(read_text, choices) returned read {
      read_text == text
        and chooses(choices, headings)
        and result.size == read.size
        and every row in read { has_position_of(result, row) }
    }
  }

  listed = sheet.rows(text, [
    Choice { field: :transect, usual: "transect", heading: headings.transect },
    Choice { field: :distance, usual: "proxy_m", heading: headings.distance },
  ])

  // This comes first, since a repeated transect is often just a sign of mixed years.
  own_columns.check_vintage(text, source, proxy_line, year)

  var by_transect = Map<Name, ProxyMeters>()
  for done, row in listed {
    invariant by_transect.size == done
    invariant every kept in listed[..done] { has_position_of(by_transect, kept) }

    if by_transect.put(row.transect, ProxyMeters.units(row.distance.units)) is not none {
      fail Invalid { message: "transect {row.transect} has more than one position" }
    }
  }

  by_transect
}

internal fn biases(text: Str) -> Biases {
  claim if succeeds { result.size == lines_below_header(text) }

  // Every row is kept, and nothing else is.
  claim if succeeds {
    any sheet.rows(read_text, _) returned read {
      read_text == text
        and result.size == read.size
        and every row in read { has_bias_of(result, row) }
    }
  }

  var by_key: Biases = Map()
  listed = sheet.rows(text, bias_columns)
  for done, row in listed {
    invariant by_key.size == done
    invariant every kept in listed[..done] { has_bias_of(by_key, kept) }

    key = BiasKey { source: row.source, transect: row.transect }
    if by_key.put(key, BiasMeters.units(row.distance.units)) is not none {
      fail Invalid {
        message: "source {row.source} has more than one bias on transect {row.transect}",
      }
    }
  }

  by_key
}

spec fn has_position_of(by_transect: Map<Name, ProxyMeters>, row: Row) -> Bool {
  by_transect.get(row.transect) is some(proxy) and proxy.units == row.distance.units
}

spec fn has_bias_of(by_key: Biases, row: Row) -> Bool {
  row.source != ""
    and row.transect != ""
    and by_key.get(BiasKey { source: row.source, transect: row.transect }) is some(bias)
    and bias.units == row.distance.units
}

spec fn chooses(choices: [Choice], headings: Headings) -> Bool {
  choices.size == 2
    and (choices[0].field is :transect and choices[0].heading == headings.transect)
    and (choices[1].field is :distance and choices[1].heading == headings.distance)
}
