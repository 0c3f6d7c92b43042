// A model of the spec, which shares no code with the program and takes nothing from its output. Its
// world is small, so that steps often meet the same vintage, source, line, transect or year.
import correction/plain_trend

pub type Three = Int where 0 <= it <= 2
pub type Cells = [i8?; 3]  // Quarters of a meter, by transect.
pub type Line = wet | dune

pub data Load { name: Three, source: Three, line: Line, year: Three, cells: Cells }

pub type Request =
  | load(Load)
  | revise([Cells; 3])                        // Biases are by source.
  | revise_on([Cells; 3], lines: [Line?; 3])  // The list has a line column, filled in by transect.

// Both are in the order that they're listed in.
pub const transects: List<Text> = ["T2", "T10", "t2"]
pub const sources: List<Text> = ["s2", "s10", "t2"]

pub fn meters(quarters: Int) -> Text {
  sign = if quarters < 0 { "-" } else { "" }
  "{sign}{quarters.abs() / 4}.{(quarters.abs() % 4 * 250).zero_pad(3)}"
}

// Holds the request that each revision recorded.
pub type PlainStore { pub readonly recorded: List<Request> = [] }

pub fn PlainStore.empty() -> PlainStore { PlainStore {} }

pub fn PlainStore.as_of(self, revision: Size) -> PlainStore {
  PlainStore { recorded: copy @recorded[..revision] }
}

// A refusal holds some words of the message for each row or rule that it may name.
pub type Outcome = receipt(Text) | refusal(List<Text>)

pub fn PlainStore.submit(edit self, request: Request) -> Outcome {
  if request is :revise_on(biases, lines) {
    var reasons = List<Text>()
    for source, cells in biases {
      marked = @line_of(source) else continue
      for transect, cell in cells {
        if cell is not none and lines[transect] is some(line) and line != marked {
          reasons.push("source {sources[source]} marks the {marked.name} line, so")
        }
      }
    }

    return if reasons.is_empty() { @submit(:revise(biases)) } else { :refusal(reasons) }
  }

  if request is :load(load) and count(load.cells) > 0 and @has_any_bias(load.source) {
    if @line_of(load.source) is some(line) and line != load.line {
      return :refusal(["source {sources[load.source]} has biases for the {line.name} line"])
    }
  }

  after = PlainStore { recorded: @recorded + [request] }
  if after.has_source_with_two_lines() { return :refusal([" marks the "]) }
  if after.vintages() == @vintages() and after.bias_rows() == @bias_rows() {
    return :receipt("unchanged at revision {@recorded.size}\n")
  }

  self = after
  :receipt("recorded revision {@recorded.size}\n")
}

pub fn PlainStore.revisions(self) -> Text {
  var answer = "revision,kind,vintage,source,line,year,rows\n"
  for index, request in @recorded {
    details = match request {
      :load(load) => "vintage,v{load.name},{sources[load.source]},{load.line.name},{load.year},{count(load.cells)}"
      :revise(biases) | :revise_on(biases, _) => "biases,,,,,{biases.sum(cells => count(cells))}"
    }

    answer.add("{index + 1},{details}\n")
  }

  answer
}

pub fn PlainStore.biases(self) -> Text {
  var answer = "as_of,source,transect,bias_m\n"
  for row in @bias_rows() { answer.add("{@recorded.size},{row}\n") }
  answer
}

pub fn PlainStore.positions(self, year: Three?) -> Text {
  var answer = "as_of,transect,status,year,vintage,source,line,proxy_m,bias_m,datum_m\n"
  for transect, name in transects {
    var rows = @position_rows(transect)
    if rows.is_empty() { continue }
    if year is some(asked) {
      rows.retain(row => row.0 <= asked)
      latest = rows.last().map(row => row.0)
      rows.retain(row => row.0 == latest)
    }

    if rows.is_empty() { answer.add("{@recorded.size},{name},unmapped,,,,,,,\n") }
    for row in rows { answer.add("{@recorded.size},{name},{row.1}\n") }
  }

  answer
}

pub data Study { from: Three?, to: Three?, line: Line? }

// Returns none if no position is on the line.
pub fn PlainStore.rates(self, study: Study) -> Text? {
  if study.line is some(line) {
    if not @vintages().any(load => load.line == line and count(load.cells) > 0) { return none }
  }

  var answer = "as_of,transect,basis,line,used,left_out,first_year,last_year,"
  answer.add("net_m,end_point_m_yr,regression_m_yr,std_error_m_yr,r2\n")
  for transect, name in transects {
    if @position_rows(transect).is_empty() { continue }
    answer.add("{@recorded.size},{name},{@rate_cells(transect, study)}\n")
  }

  answer
}

fn PlainStore.rate_cells(self, transect: Int, study: Study) -> Text {
  var used = List<(Int, Int)>(), left_out = 0
  for load in @vintages() {
    proxy = load.cells[transect] else continue
    if study.from is some(from) and load.year < from { continue }
    if study.to is some(to) and load.year > to { continue }
    if study.line is none and @bias(load.source, transect) is some(bias) {
      used.push((load.year, 250 * (Int(proxy) + bias)))
    } else if study.line == load.line {
      used.push((load.year, 250 * Int(proxy)))
    } else {
      left_out += 1
    }
  }

  used.sort()
  basis: Text = if study.line is some(line) { "proxy,{line.name}" } else { "datum," }
  years: Text = if used.is_empty() { "," } else { "{used[0].0},{used[used.size - 1].0}" }
  "{basis},{used.size},{left_out},{years},{plain_trend.figures(used)}"
}

fn count(cells: Cells) -> Int { cells.count(cell => cell is not none) }

// Returns the last load of each vintage, in order of name.
fn PlainStore.vintages(self) -> List<Load> {
  var loads = List<Load>()
  for name in 0..3 {
    last = @recorded.last_where(request => request is :load(load) and load.name == name)
    if last is some(:load(load)) { loads.push(load) }
  }

  loads
}

fn PlainStore.has_source_with_two_lines(self) -> Bool {
  mapped = @vintages().filter(load => count(load.cells) > 0)
  mapped.any(one => mapped.any(other => one.source == other.source and one.line != other.line))
}

fn PlainStore.line_of(self, source: Int) -> Line? {
  var line: Line? = none
  for request in @recorded {
    if request is :load(load) and load.source == source and count(load.cells) > 0 {
      line = load.line
    }
  }

  line
}

fn PlainStore.has_any_bias(self, source: Int) -> Bool {
  @recorded.any(request => request is :revise(biases) and count(biases[source]) > 0)
}

fn PlainStore.bias(self, source: Int, transect: Int) -> i8? {
  for request in reverse @recorded {
    if request is :revise(biases) and biases[source][transect] is some(bias) { return bias }
  }

  none
}

fn PlainStore.bias_rows(self) -> List<Text> {
  var rows = List<Text>()
  for source in 0..3 {
    for transect in 0..3 {
      bias = @bias(source, transect) else continue
      rows.push("{sources[source]},{transects[transect]},{meters(bias)}")
    }
  }

  rows
}

// Returns the year and the row of each position on a transect, in order of year and vintage.
fn PlainStore.position_rows(self, transect: Int) -> List<(Int, Text)> {
  var rows = List<(Int, Text)>()
  for load in @vintages() {
    proxy = load.cells[transect] else continue
    raw = "{load.year},v{load.name},{sources[load.source]},{load.line.name},{meters(proxy)}"
    row = match @bias(load.source, transect) {
      some(bias) => "corrected,{raw},{meters(bias)},{meters(Int(proxy) + bias)}"
      none => "uncorrected,{raw},,"
    }

    rows.push((load.year, row))
  }

  rows.sorted_by(row => row.0)
}
