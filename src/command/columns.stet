// Finds the columns that a file is read from, and reads their cells.
import csv
import error
import ./input { Invalid }

// What a column gives. A list of biases has all three, and its distance is the bias.
internal type Field = source | transect | distance

// The heading to take a field from. It's the usual one, unless an option names another.
internal data Choice { field: Field, usual: Text, heading: Text }

// `label` is what a message calls the column. It's a repeat if an earlier one gives the same field.
internal data Column { at: Size, field: Field, label: Text, is_repeat: Bool }

// A name is blank only if no column was chosen for it.
internal data Row { source: NameCell = "", transect: NameCell = "", distance: Meters = 0 }

// A no-break space isn't trimmed, so it would make another name that looks the same. Name itself
// has to allow one, because a store may hold it already.
type NameCell = Text where not it.contains("\u{a0}")

type Number = Decimal(3)
type Meters = Number where -1_000_000_000_000 <= it <= 1_000_000_000_000

table BadCell    | message: error.Sentence {
  repeated       | "appears twice"
  blank          | "can't be blank"
  no_break_space | "can't hold a no-break space"
  not_a_number   | "must be a number with at most 3 decimal places"
  out_of_range   | "must be -1000000000000 to 1000000000000"
}

// What's trimmed from each cell and heading.
internal const padding = ascii_set(" \t")

// How much of the header is shown when a column is missing.
const headings_shown = 3
const chars_shown = 40
const escaped_bytes_shown = 200

// Returns the chosen columns from left to right, so that a row's leftmost bad cell is the one
// named.
internal fn find(choices: [Choice], headings: [Text], line_number: Size) -> List<Column> {
  // Just the chosen columns reach a row's fields, so there's no falling back on the usual ones.
  claim if succeeds {
    every column in result {
      any choice in choices { is_chosen(column, choice, headings) }
    }
  }

  claim if succeeds {
    every choice in choices {
      any column in result { column.field == choice.field }
    }
  }

  claim if succeeds { has_each_chosen(result, choices, headings) }

  var found = List<Column>()
  for at, heading in headings {
    invariant has_each_chosen(found, choices, headings[..at])

    choice = choices.first_where(one => one.heading == heading.trim_chars(padding)) else continue
    is_repeat = found.any(column => column.field == choice.field)

    // Only headings that differ in their padding can repeat here. A usual one refuses each row, and
    // any other refuses the file at once, with a message that always names line 1.
    is_usual = choice.heading == choice.usual
    if is_repeat and not is_usual {
      fail Invalid { message: "{csv.ParseError { line: 1, kind: :duplicate_column }}" }
    }

    label = if is_usual { heading } else { choice.heading }
    found.push(Column { at, field: choice.field, label, is_repeat })
  }

  for choice in choices {
    if not found.any(column => column.field == choice.field) {
      hint = unused_headings(choices, headings)
      fail invalid(choice.heading, line_number, "there's no column with this name", hint)
    }
  }

  found
}

// One of them may be the missing column's, misspelled.
fn unused_headings(choices: [Choice], headings: [Text]) -> Text {
  unused = headings.filter(heading => {
    name = heading.trim_chars(padding)
    not choices.any(choice => name == choice.heading or name == choice.usual)
  })

  if unused.is_empty() { return "" }
  var shown = unused.first_items(headings_shown).map(name => quoted(name))
  if unused.size > headings_shown { shown.push("some more") }
  "no field matches {shown.join(" or ")}"
}

fn quoted(heading: Str) -> Text {
  "'{error.printable(heading.first_chars(chars_shown), escaped_bytes_shown)}'"
}

// `cells` has a cell for each heading that `columns` was found among.
internal fn read_row(columns: [Column], cells: [Text], line_number: Size) -> Row {
  var row = Row {}
  for column in columns {
    row.fill(column, cells[column.at].trim_chars(padding)) catch bad {
      fail invalid(column.label, line_number, bad.message)
    }
  }

  row
}

fn Row.fill(edit self, column: Column, cell: Str) {
  if column.is_repeat { fail BadCell.repeated }
  match column.field {
    :source => @source = name_in(cell)
    :transect => @transect = name_in(cell)
    :distance => @distance = meters_in(cell)
  }
}

fn name_in(cell: Str) -> NameCell {
  if cell.is_empty() { fail BadCell.blank }
  NameCell.of(cell) else fail BadCell.no_break_space
}

fn meters_in(cell: Str) -> Meters {
  number = Number.read(cell) else fail BadCell.not_a_number
  Meters.of(number) else fail BadCell.out_of_range
}

fn invalid(column: Str, line_number: Size, message: error.Sentence, hint: Str = "") -> Invalid {
  Invalid { message: "{csv.RecordError { column, line: line_number, message, hint }}" }
}

spec fn is_chosen(column: Column, choice: Choice, headings: [Text]) -> Bool {
  column.field == choice.field
    and column.at < headings.size
    and is_headed(headings[column.at], choice.heading)
}

spec fn has_each_chosen(found: [Column], choices: [Choice], headings: [Text]) -> Bool {
  every at, heading in headings {
    every choice in choices {
      if is_headed(heading, choice.heading) {
        any column in found { column.at == at }
      }
    }
  }
}

internal spec fn is_headed(name: [u8], heading: [u8]) -> Bool {
  name.trim_chars(ascii_set(" \t")) == heading
}
