// Writes answers as CSV, a row at a time.
import csv
import io
import model/history { History }
import model/records { Biases, Revision }
import ./order

internal fn revisions(history: History, add: fn([u8]) fails io.Error) {
  add("revision,kind,vintage,source,line,year,rows\n")
  for index, change in history.changes {
    add(row(match change {
      :vintage(v) => [
        "{index + 1}",
        "vintage",
        v.name,
        v.source,
        v.line,
        "{v.year}",
        "{v.positions.size}",
      ]
      :biases(biases) => ["{index + 1}", "biases", "", "", "", "", "{biases.size}"]
    }))
  }
}

internal fn biases(as_of: Revision, in_force: Biases, add: fn([u8]) fails io.Error) {
  add("as_of,source,transect,bias_m\n")
  for key in order.sorted(
    in_force.keys(),
    key => (order.key(key.source), order.key(key.transect)),
  ) {
    add(row(["{as_of}", key.source, key.transect, in_force[key].text()]))
  }
}

fn row(cells: [Text]) -> Text {
  var writer = csv.Writer.for_programs(',', line_ending: :lf)
  writer.write_row(cells)
  writer.take_text()
}
