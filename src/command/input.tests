type Millimeters = Int where -1_000_000_000_000_000 <= it <= 1_000_000_000_000_000
type Places = Int where 0 <= it <= 20

const usual = Headings { transect: "transect", distance: "proxy_m" }

fn read_chart(text: Str, headings: Headings = usual) -> Map<Name, ProxyMeters> {
  positions(text, headings, "chart", "wet-dry", 1934)
}

test "a distance has the same value wherever its exponent puts the point" (
  millimeters: Millimeters,
  places: Places,
) {
  digits = millimeters.abs().zero_pad(places + 1)
  point = digits.size - places
  sign = if millimeters < 0 { "-" } else { "" }
  cell = "{sign}{digits.first_bytes(point)}.{digits.last_bytes(places)}e{places - 3}"
  expect read_chart("transect,proxy_m\n1,{cell}\n")["1"].units == millimeters
  expect biases("source,transect,bias_m\nchart,1,{cell}\n").values()[0].units == millimeters
}

// In UTF-8, à and ° each share a byte with a no-break space.
table Piece      | text: Str {
  letter         | "T"
  space          | " "
  grave          | "à"
  degree         | "°"
  narrow_space   | "\u{202f}"
  no_break_space | "\u{a0}"
}

type Pieces = List<Piece> where it.size <= 3

test "a name is refused just if it has a no-break space, and is otherwise kept exactly" (
  before: Pieces,
  after: Pieces,
) {
  name = "{before.map(piece => piece.text).join("")}1{after.map(piece => piece.text).join("")}"
  column = each(0..3)
  read = name_read_from(column, name) catch e { e.message }
  if (before + after).has(:no_break_space) {
    expect read.ends_with("no-break space, on line 2")
  } else {
    expect read == name.trim()
  }
}

// Reads a name from one of the three columns that hold one, beside a cell that's ignored.
fn name_read_from(column: Int, name: Str) -> Text {
  match column {
    0 => read_chart("transect,proxy_m,note\n{name},5,\u{a0}\n").keys()[0]
    1 => biases("source,transect,bias_m,note\nchart,{name},5,\u{a0}\n").keys()[0].transect
    else => biases("source,transect,bias_m,note\n{name},1,5,\u{a0}\n").keys()[0].source
  }
}

// Any of these may head any column, and be chosen for either job.
table Heading | text: Str   | in_file: Str {
  transect    | "transect"  | "transect"
  proxy       | "proxy_m"   | " proxy_m\t"
  capital     | "Transect"  | "Transect "
  comma       | "Dist, (m)" | "\"Dist, (m)\""
  two_lines   | "Dist\n(m)" | "\"Dist\n(m)\""
}

// A message stays on one line.
fn Heading.shown(self) -> Text { @text.replace("\n", `\u{a}`) }

// A row of numbers has a different one in each cell, so a cell from the wrong place is noticed.
type RowKind = numbers | commas | with_word_under(Heading)
type Rows = List<RowKind> where it.size <= 4
type Columns = List<Heading> where it.size <= 8

test "a load reads just the chosen columns, or names the one that's missing or bad" (
  drawn: Columns,
  rows: Rows,
) {
  (transect, distance) = (each(Heading.all), each(Heading.all))
  if transect == distance { return }  // That's a wrong command line.
  columns = Set.of(drawn).keys()      // No file may repeat a heading.
  header = columns.map(column => column.in_file).join(",")
  var text = "{header}\n", expected = List<(Text, Int)>(), faults = List<Text>()
  if columns.has(:two_lines) { faults.push("a cell can't hold a line break") }
  for chosen in [transect, distance] {
    if not columns.has(chosen) {
      faults.push("{chosen.shown()}: there's no column with this name")
    }
  }

  // The usual heading is named with its padding, as it always was.
  bad_column: Text = if distance is :proxy { ` proxy_m\u{9}` } else { distance.shown() }
  for index, row in rows {
    line = text.count("\n") + 1
    cells = columns.map(column => cell_in(row, index, column))
    text.add("{cells.join(",")}\n")
    if row is :commas { continue }
    if cell_in(row, index, distance).to_int() is some(meters) {
      expected.push((cell_in(row, index, transect), meters * 1000))
    } else {
      faults.push("{bad_column}: must be a number with at most 3 decimal places, on line {line}")
    }
  }

  read = read_chart(text, Headings { transect: transect.text, distance: distance.text }) catch e {
    expect faults.first() is some(fault) and e.message.starts_with(fault)
    return
  }

  expect faults == []
  expect read.map((name, meters) => ("{name}", Int(meters.units))) == expected
}

fn cell_in(row: RowKind, index: Int, column: Heading) -> Text {
  match row {
    :commas => ""
    :with_word_under(heading) if heading == column => "gap {index}"
    else => "{10 * index + Int(column)}"
  }
}

// Reads a vintage's file or a list of biases, and returns each transect with its whole meters.
fn read_either(text: Str, is_biases: Bool) -> List<(Text, Int)> {
  if is_biases {
    biases(text).map((key, bias) => ("{key.transect}", Int(bias.units) / 1000))
  } else {
    read_chart(text).map((name, proxy) => ("{name}", Int(proxy.units) / 1000))
  }
}

table Note | in_file: Str           | is_whole: Bool {
  plain    | "cliff"                | true
  quoted   | "\"cliff, 12\"\" up\"" | true
  ditto    | "\""                   | false
  with_lf  | "\"a\nb\""             | false
  with_cr  | "\"a\rb\""             | false
  with_end | "\"a\r\n\""            | false
}

// The first is the heading of the notes.
type Notes = List<Note> where 1 <= it.size <= 5

test "each line gives one row, or the first cell that runs past its line is named" (notes: Notes) {
  is_biases = each(false, true)
  (column, ending) = (each(0..=4), each("\n", "\r\n"))
  var text = "", expected = List<(Text, Int)>()
  for at, note in notes {
    var cells: List<Text> = ["source", "transect", "proxy_m", "bias_m"]
    if at > 0 {
      cells = ["chart", "T{at}", "{at}", "{at}"]
      expected.push(("T{at}", at))
    }

    cells.insert(column, note.in_file)
    text.add("{cells.join(",")}{ending}")
  }

  broken = notes.find_where(note => not note.is_whole)
  read = read_either(text, is_biases) catch e {
    expect broken is some(at) and e.message.ends_with("ditto mark, on line {at + 1}")
    return
  }

  expect read == expected and broken is none
}

// Each is a file's lines, and most of them are refused on some line.
const sample_files: List<List<Text>> = [
  ["source,transect,proxy_m,bias_m", "chart,T1,1,1", "chart,T2,2,2"],
  ["source,transect,proxy_m,bias_m"],
  ["source,transect", "chart,T1"],
  ["source,transect,proxy_m,bias_m,source"],
  ["source,transect,proxy_m,bias_m", "chart,T1,1,1", "chart,T2,x,x"],
  ["source,transect,proxy_m,bias_m", "chart,T1,1", "chart,T2,2,2"],
  ["source,transect,proxy_m,bias_m", "chart,T1,1,1", " ,,,"],
  ["source,transect,proxy_m,bias_m,note", "chart,T1,1,1,\"", "chart,T2,2,2,\""],
  ["source,transect,proxy_m,bias_m,year", "chart,T1,1,1,1934", "chart,T2,2,2,1978"],
]

fn outcome_of(lines: [Text], ending: Str, is_biases: Bool) -> Text {
  "{read_either(lines.join(ending), is_biases)}" catch e { e.message }
}

type Commas = Int where 0 <= it <= 6
type Gap = List<Commas> where it.size <= 2

test "rows of only commas change nothing but the numbers of the lines below" (gaps: [Gap; 4]) {
  plain = sample_files[each(0..sample_files.size)]
  (ending, is_biases) = (each("\n", "\r\n"), each(false, true))
  var expected = outcome_of(plain, ending, is_biases), lines = List<Text>()
  original = copy expected
  for at, gap in gaps {
    for commas in gap { lines.push(",".repeat(commas)) }
    lines.push(plain.get(at) else continue)
    if original.strip_suffix("on line {at + 1}") is some(words) {
      expected = "{words}on line {lines.size}"
    }
  }

  expect outcome_of(lines, ending, is_biases) == expected
}
