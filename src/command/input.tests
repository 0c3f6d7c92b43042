type Millimeters = Int where -1_000_000_000_000_000 <= it <= 1_000_000_000_000_000
type Places = Int where 0 <= it <= 20

const usual = Headings { transect: "transect", distance: "proxy_m" }

fn read_chart(text: Str, headings: Headings = usual) -> Map<Name, ProxyMeters> {
  positions(text, headings, "chart", "wet-dry", 1934)
}

test "a distance has the same value wherever its exponent puts the point" (
  millimeters: Millimeters,
  places: Places,
) {
  digits = millimeters.abs().zero_pad(places + 1)
  point = digits.size - places
  sign = if millimeters < 0 { "-" } else { "" }
  cell = "{sign}{digits.first_bytes(point)}.{digits.last_bytes(places)}e{places - 3}"
  expect read_chart("transect,proxy_m\n1,{cell}\n")["1"].units == millimeters
  expect biases("source,transect,bias_m\nchart,1,{cell}\n").values()[0].units == millimeters
}

// In UTF-8, à and ° each share a byte with a no-break space.
table Piece      | text: Str {
  letter         | "T"
  space          | " "
  grave          | "à"
  degree         | "°"
  narrow_space   | "\u{202f}"
  no_break_space | "\u{a0}"
}

type Pieces = List<Piece> where it.size <= 3

test "a name is refused just if it has a no-break space, and is otherwise kept exactly" (
  before: Pieces,
  after: Pieces,
) {
  name = "{before.map(piece => piece.text).join("")}1{after.map(piece => piece.text).join("")}"
  column = each(0..3)
  read = name_read_from(column, name) catch e { e.message }
  if (before + after).has(:no_break_space) {
    expect read.ends_with("no-break space, on line 2")
  } else {
    expect read == name.trim()
  }
}

// Reads a name from one of the three columns that hold one, beside a cell that's ignored.
fn name_read_from(column: Int, name: Str) -> Text {
  match column {
    0 => read_chart("transect,proxy_m,note\n{name},5,\u{a0}\n").keys()[0]
    1 => biases("source,transect,bias_m,note\nchart,{name},5,\u{a0}\n").keys()[0].transect
    else => biases("source,transect,bias_m,note\n{name},1,5,\u{a0}\n").keys()[0].source
  }
}
