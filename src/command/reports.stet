// Writes answers as CSV, a row at a time.
import csv
import io
import correction/datum { Position }
import model/history { History }
import model/records { Biases, Revision }
import ./order

internal fn revisions(history: History, add: fn([u8]) fails io.Error) {
  add("revision,kind,vintage,source,line,year,rows\n")
  for index, change in history.changes {
    add(row(match change {
      :vintage(v) => [
        "{index + 1}",
        "vintage",
        v.name,
        v.source,
        v.line,
        "{v.year}",
        "{v.positions.size}",
      ]
      :biases(biases) => ["{index + 1}", "biases", "", "", "", "", "{biases.size}"]
    }))
  }
}

internal fn biases(as_of: Revision, in_force: Biases, add: fn([u8]) fails io.Error) {
  add("as_of,source,transect,bias_m\n")
  for key in order.sorted(
    in_force.keys(),
    key => (order.key(key.source), order.key(key.transect)),
  ) {
    add(row(["{as_of}", key.source, key.transect, in_force[key].text()]))
  }
}

internal fn positions(
  as_of: Revision,
  by_transect: Map<Str, List<Position>>,
  add: fn([u8]) fails io.Error,
) {
  add("as_of,transect,status,year,vintage,source,line,proxy_m,bias_m,datum_m\n")
  for transect in order.sorted(by_transect.keys(), order.key) {
    found = by_transect[transect]
    if found.is_empty() {
      add(row(["{as_of}", transect, "unmapped", "", "", "", "", "", "", ""]))
    }

    for position in found.sorted_by(it => (it.observed.year, it.observed.vintage)) {
      add(position_row(as_of, position))
    }
  }
}

fn position_row(as_of: Revision, position: Position) -> Text {
  seen = position.observed
  (status, bias, datum): (Str, Text, Text) = match position.correction {
    some(applied) => ("corrected", applied.bias.text(), applied.datum_text())
    none => ("uncorrected", "", "")
  }

  row([
    "{as_of}",
    seen.transect,
    status,
    "{seen.year}",
    seen.vintage,
    seen.source,
    seen.line,
    seen.proxy.text(),
    bias,
    datum,
  ])
}

fn row(cells: [Text]) -> Text {
  var writer = csv.Writer.for_programs(',', line_ending: :lf)
  writer.write_row(cells)
  writer.take_text()
}
