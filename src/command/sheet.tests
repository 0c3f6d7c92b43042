// Ways to write a row, most of which are blank or nearly so.
table Line      | in_file: Str {
  empty         | ""
  commas        | ",,,"
  quoted_blanks | "\"\",\"\""
  space         | " ,"
  quoted_comma  | "\",\","
  quoted_quote  | "\"\"\"\","
  order_mark    | "\u{feff},"
  plain         | "a,b"
}

type Lines = List<Line> where it.size <= 5

// The header and the rows, as `rows` finds them.
fn read_by_line(text: Str) -> List<List<Text>> {
  var reader = line_reader(), found = List<List<Text>>()
  for file_line in text.lines() {
    if is_blank_row(file_line) { continue }
    read_line(edit reader, file_line, 1)
    found.push(if found.is_empty() { reader.names } else { reader.row })
  }

  found
}

fn read_whole(text: Str) -> List<List<Text>> {
  var reader = csv.reader(text, ',')
  header = read_header(edit reader)
  if header.is_empty() { return [] }
  var found: List<List<Text>> = [header]
  while next_row(edit reader) {
    if reader.row.any(cell => cell != "") { found.push(reader.row) }
  }

  found
}

test "both ways of reading a file find the same header and rows" (lines: Lines) {
  (start, ending) = (each("", "\u{feff}"), each("\n", "\r\n"))
  text = "{start}{lines.map(line => line.in_file).join(ending)}"
  expect read_by_line(text) == read_whole(text)
}
