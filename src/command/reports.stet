// Writes answers as CSV, a row at a time.
import csv
import io
import model/history { History }

internal fn revisions(history: History, add: fn([u8]) fails io.Error) {
  add("revision,kind,vintage,source,line,year,rows\n")
  for index, change in history.changes {
    add(row(match change {
      :vintage(v) => [
        "{index + 1}",
        "vintage",
        v.name,
        v.source,
        v.line,
        "{v.year}",
        "{v.positions.size}",
      ]
      :biases(biases) => ["{index + 1}", "biases", "", "", "", "", "{biases.size}"]
    }))
  }
}

fn row(cells: [Text]) -> Text {
  var writer = csv.Writer.for_programs(',', line_ending: :lf)
  writer.write_row(cells)
  writer.take_text()
}
