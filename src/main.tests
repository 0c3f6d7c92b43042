// These tests run the real main on a simulated machine.
import codec
import server/scenarios {
  CommandResult, check_all_or_nothing, check_concurrent, run_command, write_file,
}
import ./plain_store { Cells, PlainStore, Request, Study, Three, meters, sources, transects }
import ./scenes/tool {
  expect_nothing_recorded, expect_refused, load_chart, load_dune, load_photo, load_rows, output_of,
  photo_keeps_its_line, positions_header, refusal, revise_biases, revise_first, revise_second,
  with_tool,
}

test "each load is a revision, unless it changes nothing" with scenarios {
  with_tool(() => {
    expect_nothing_recorded()
    expect output_of(load_chart) == "recorded revision 1\n"
    expect run_command(load_photo) == CommandResult { stdout: "recorded revision 2\n" }
    expect output_of(load_chart) == "unchanged at revision 2\n"
    expect output_of("store revisions") == """
      revision,kind,vintage,source,line,year,rows
      1,vintage,t-1934,chart,high-water,1934,2
      2,vintage,air-1978,photo,wet-dry,1978,3

      """
  })
}

test "a source marks one line, so its bias isn't applied to another" with scenarios {
  with_tool(() => {
    _ = output_of(load_photo)
    expect run_command(load_dune) == refusal(
      "source photo marks the wet-dry line in air-1978; give another line its own source"
    )

    // A mistaken line can be mended, and a vintage can be taken back by emptying it.
    expect output_of(load_photo.replace("wet-dry", "swash")) == "recorded revision 2\n"
    write_file("photo.csv", "transect,proxy_m\n")
    expect output_of(load_photo) == "recorded revision 3\n"
    expect output_of(load_dune) == "recorded revision 4\n"
  })
}

test "a source with a bias keeps its line, whatever has become of its vintage" with scenarios {
  // The vintage is left in force, emptied under the other line, or given to another source.
  meanwhile = each(
    "store revisions",
    "store load air-1978 empty.csv --source photo --line vegetation --year 1978",
    "store load air-1978 chart.csv --source chart --line high-water --year 1978",
  )
  other_line = each(load_photo.replace("wet-dry", "vegetation"), load_dune)
  with_tool(() => {
    write_file("empty.csv", "transect,proxy_m\n")
    _ = output_of(load_photo)
    _ = output_of(revise_first)
    _ = output_of(meanwhile)
    expect_refused(other_line, photo_keeps_its_line)
    _ = output_of(other_line.replace("--source photo", "--source plants"))
    _ = output_of(load_photo)
  })
}

test "a source's line is its latest, and is fixed by any bias, even a later 0" with scenarios {
  with_tool(() => {
    _ = output_of(load_photo.replace("wet-dry", "vegetation"))
    _ = output_of(load_photo)
    write_file("photo.csv", "transect,proxy_m\n")
    _ = output_of(load_photo)
    write_file("first.csv", "source,transect,bias_m\nphoto,unmapped,0\n")
    _ = output_of(revise_first)
    expect run_command(load_dune) == refusal(photo_keeps_its_line)
  })
}

test "a source that has a bias, but has never had positions, takes any line" with scenarios {
  with_tool(() => {
    _ = output_of(revise_first)
    write_file("photo.csv", "transect,proxy_m\n")
    _ = output_of(load_photo)
    expect output_of(load_dune) == "recorded revision 3\n"
  })
}

fn revise_with_lines(rows: Str) -> CommandResult {
  write_file("biases.csv", "source,transect,line,bias_m\n{rows}")
  run_command(revise_biases)
}

fn bias_for(line: Str) -> CommandResult {
  refusal("source photo marks the wet-dry line, so it can't take a bias for the {line} line")
}

test "a list with a bias for another line is refused, even if it changes nothing" with scenarios {
  with_tool(() => {
    load_rows("air-1978", "photo", "wet-dry", 1978, "T1,130\nT2,140.5\nT3,90\n")
    expect revise_with_lines("photo,T3,wet-dry,7\nphoto,T1,vegetation,40\n")
      == bias_for("vegetation")
    expect revise_with_lines("photo,T1, wet-dry ,3\nphoto,T2,,-1.25\nchart,T1,high-water,12\n")
      == CommandResult { stdout: "recorded revision 2\n" }
    expect revise_with_lines("photo,T1,vegetation,3\n") == bias_for("vegetation")
    expect output_of("store positions") == """
      {positions_header}
      2,T1,corrected,1978,air-1978,photo,wet-dry,130.000,3.000,133.000
      2,T2,corrected,1978,air-1978,photo,wet-dry,140.500,-1.250,139.250
      2,T3,uncorrected,1978,air-1978,photo,wet-dry,90.000,,

      """
  })
}

test "a list's line column is checked among rows of only commas" with scenarios {
  with_tool(() => {
    _ = output_of(load_photo)
    write_file(
      "biases.csv",
      ",,,\nsource,transect,line,bias_m\nphoto,T1, wet-dry ,3\n,\nphoto,T2,,-1.25\n,,,,,\n",
    )
    expect output_of(revise_biases) == "recorded revision 2\n"
    expect output_of("store biases")
      == "as_of,source,transect,bias_m\n2,photo,T1,3.000\n2,photo,T2,-1.250\n"
    write_file("biases.csv", ",\nsource,transect,line,bias_m\nphoto,T1,vegetation,3\n")
    expect run_command(revise_biases) == bias_for("vegetation")
  })
}

test "every column of a list that's headed line is checked, and no other" with scenarios {
  (headings, cells, refused): (Str, Str, Str?) = each(
    (" line\t,note", "Wet-dry,", "Wet-dry"),
    ("line, line", "wet-dry,dune", "dune"),
    ("line, line", " \t,wet-dry", none),
    ("Line,year", "dune,1934", none),
  )
  with_tool(() => {
    _ = output_of(load_photo)
    write_file("biases.csv", "{headings}, source ,transect,bias_m\n{cells}, photo ,1,3\n")
    expect run_command(revise_biases) == match refused {
      some(line) => bias_for(line)
      none => CommandResult { stdout: "recorded revision 2\n" }
    }
  })
}

// An earlier version of the program wrote this log. It gave photo biases, two of them under names
// with a no-break space, and then moved it from the wet-dry line to the vegetation line.
const old_log_in_hex: List<Text> = [
  "0a323138343231333439362031200a0a3136303635313431333220313520c13e6f85fc01df301732a3d663e34777",
  "65742d647279486169722d313937384570686f746f624254311aa0860119ba070a0a323036303938393835332037",
  "3920c1839a66821732b33c4570686f746f42543119e02e821732b33c4570686f746f445431c2a0198813821732b3",
  "3c4770686f746fc2a042543119581b0a0a323136303536353231382031353420c13e6f85fc01df301732a3d663e3",
  "4a76656765746174696f6e486169722d313937384570686f746f644254311a701101445431c2a01a80380119ba07",
  "0a0a31333230303036333735203d3233310a",
]

fn write_store(log_in_hex: [Text], end: Str, count: Int) {
  var log = codec.from_hex(log_in_hex.join("")) else panic("that's hex")
  log.grow_to(4096, 0)
  write_file("store/revisions.0", log)
  write_file("store/revisions.1", "\n{"-".repeat(62)}\n")
  write_file("store/revisions.end", end)
  write_file("store/revisions.count", "{count}\n")
}

fn write_old_store() { write_store(old_log_in_hex, "\n538365994 231 4 1 15\n\n", 3) }

test "an old store answers as it did, though it holds what's now refused" with scenarios {
  with_tool(() => {
    write_old_store()
    expect output_of("store revisions") == """
      revision,kind,vintage,source,line,year,rows
      1,vintage,air-1978,photo,wet-dry,1978,1
      2,biases,,,,,3
      3,vintage,air-1978,photo,vegetation,1978,2

      """
    expect output_of("store biases") == """
      as_of,source,transect,bias_m
      3,photo,T1,12.000
      3,photo,T1\u{a0},5.000
      3,photo\u{a0},T1,7.000

      """
    expect output_of("store positions") == """
      {positions_header}
      3,T1,corrected,1978,air-1978,photo,vegetation,70.000,12.000,82.000
      3,T1\u{a0},corrected,1978,air-1978,photo,vegetation,80.000,5.000,85.000

      """
    expect output_of("store positions --year 1980 --as-of 2")
      == "{positions_header}\n2,T1,corrected,1978,air-1978,photo,wet-dry,100.000,12.000,112.000\n"
  })
}

test "in an old store, a source that changed its line keeps the latest" with scenarios {
  with_tool(() => {
    write_old_store()
    expect run_command(load_photo) == refusal(photo_keeps_its_line.replace("wet-dry", "vegetation"))
    expect output_of(load_dune) == "recorded revision 4\n"
  })
}

// An earlier version loaded a position and a bias for a transect whose name is on two lines.
const two_line_log_in_hex: List<Text> = [
  "0a323138343231333439362031200a0a3231353436303736363920313520c13e6f85fc01df301732a3d663e341",
  "6c41614173624354fb4a311ad0fbbb0119d0070a0a3239383339303632313420363520c1839a62821732b33c41",
  "734354fb4a3119e02e0a0a31363435313733303036203d3130300a",
]

test "an old store answers as it did, though a name in it has a line break" with scenarios {
  with_tool(() => {
    write_store(two_line_log_in_hex, "\n2933565335 100 3 1 15\n", 2)
    expect output_of("store positions")
      == "{positions_header}\n2,\"T\n1\",corrected,2000,a,s,l,130.000,12.000,142.000\n"
    expect output_of(load_chart) == "recorded revision 3\n"
  })
}

test "refusals between good loads leave no trace in the revisions" with scenarios {
  with_tool(() => {
    write_file(
      "photo.csv",
      """
        transect,vintage,source,line,year,proxy_m
        T1,draft, photo ,wet-dry,1978,100
        T2,draft,,,,110

        """,
    )
    expect output_of(load_photo) == "recorded revision 1\n"
    write_file("biases.csv", "source,transect,bias_m\nphoto,T1,12\n")
    expect output_of(revise_biases) == "recorded revision 2\n"

    reload = "store load air-1978 plants.csv --source photo --line vegetation --year 1978"
    write_file("plants.csv", "transect,proxy_m\nT1,70\nT2,82\n")
    expect run_command(reload) == refusal(photo_keeps_its_line)

    mixed = "store load air-2005 mixed.csv --source photo --line wet-dry --year 2005"
    write_file("mixed.csv", "transect,year,proxy_m\nT1,2005,90\nT2,1934,130\n")
    expect run_command(mixed) == refusal("mixed.csv: year: doesn't match --year 2005, on line 3")

    write_file("pasted.csv", "source,transect,bias_m\nphoto,T2,4\nphoto,T1\u{a0},5\n")
    expect run_command("store revise-biases pasted.csv")
      == refusal("pasted.csv: transect: can't hold a no-break space, on line 3")

    write_file("plants.csv", "transect,proxy_m\n")
    expect output_of(reload) == "recorded revision 3\n"
    later = "store load air-1990 later.csv --source photo --line vegetation --year 1990"
    write_file("later.csv", "transect,proxy_m\nT2,75\n")
    expect run_command(later) == refusal(photo_keeps_its_line)

    expect output_of("store revisions") == """
      revision,kind,vintage,source,line,year,rows
      1,vintage,air-1978,photo,wet-dry,1978,2
      2,biases,,,,,1
      3,vintage,air-1978,photo,vegetation,1978,0

      """
  })
}

test "a wrong command line exits with 2" with scenarios {
  with_tool(() => {
    expect run_command("store load a chart.csv --source chart --year 1934").exit_code == 2
    expect run_command("store load a chart.csv --source 'x ' --line wet --year 1934").exit_code == 2
    expect run_command("store rates --line 'wet '").exit_code == 2
  })
}

const reads: List<Text> = ["store revisions", "store positions"]

// The log notes its length here as it closes. The note holds no data, and if the disk fails just
// then, it's left missing or out of date.
const length_note: List<Text> = ["store/revisions.end"]

test "whatever fails, a revision is recorded whole or not at all" with scenarios {
  set_time_limit(120s)
  command = each(load_photo, revise_second)
  with_tool(() => {
    _ = output_of(load_chart)
    _ = output_of(revise_first)
    check_all_or_nothing(command, reads: reads, ignored_files: length_note)
  })
}

test "whatever fails, a new store has its first revision or none" with scenarios {
  set_time_limit(120s)
  with_tool(() => check_all_or_nothing(load_chart, reads: reads, ignored_files: length_note))
}

table Concurrent | arguments: Str {
  load           | load_photo
  revise         | revise_first
  query          | "store positions"
}

test "two commands at once act as if one ran after the other" with scenarios {
  set_time_limit(120s)
  (first, second) = (each(Concurrent.all), each(Concurrent.all))
  has_store = each(false, true)
  with_tool(() => {
    if has_store { _ = output_of(load_chart) }
    check_concurrent(first.arguments, second.arguments, reads: reads)
  })
}

test "two loads at once can't give a source two lines" with scenarios {
  set_time_limit(120s)
  with_tool(() => {
    _ = output_of(load_chart)
    check_concurrent(load_photo, load_dune, reads: reads)
  })
}

test "a bias and a change of line at once act as if one came first" with scenarios {
  set_time_limit(120s)
  with_tool(() => {
    _ = output_of(load_photo)
    other_line = load_photo.replace("wet-dry", "vegetation")
    check_concurrent(revise_first, other_line, reads: reads)
  })
}

test "a bias for a line and a move to another at once act as if one came first" with scenarios {
  set_time_limit(120s)
  with_tool(() => {
    _ = output_of(load_photo)
    write_file("first.csv", "source,transect,line,bias_m\nphoto,1,wet-dry,3\n")
    other_line = load_photo.replace("wet-dry", "vegetation")
    check_concurrent(revise_first, other_line, reads: reads)
  })
}

test "rates that run while biases are revised see all of them or none" with scenarios {
  set_time_limit(120s)
  with_tool(() => {
    _ = output_of(load_chart)
    _ = output_of(load_photo)
    _ = output_of(revise_first)
    check_concurrent("store rates", revise_second, reads: reads)
  })
}

test "a store that can't be used exits with 3, and isn't taken for an empty one" with scenarios {
  command = each(load_chart, "store positions", "store rates")
  with_tool(() => {
    write_file("store", "not a folder")
    ran = run_command(command)
    expect ran.exit_code == 3 and ran.stdout == "" and ran.stderr.contains("can't use the store")
  })
}

fn expect_damaged(command: Str) {
  ran = run_command(command)
  expect ran.exit_code == 3 and ran.stdout == "" and ran.stderr.contains("the store is damaged")
}

// If the last revision were dropped quietly, its number would go to some other change.
test "damage to the last revision is reported, and nothing is written over it" with scenarios {
  is_cut_short = each(false, true)
  with_tool(() => {
    _ = output_of(load_chart)
    _ = output_of(load_photo)
    var log = scenarios.read_file_bytes("store/revisions.0") else panic("the log is there")
    at = log.find_bytes("air-1978") else panic("the vintage is in the log")
    if is_cut_short { log.truncate(at) } else { log[at] = 'x' }
    write_file("store/revisions.0", log)
    for command in ["store positions", revise_first, "store revisions"] { expect_damaged(command) }

    expect_damaged("store rates")

    expect scenarios.read_file_bytes("store/revisions.0") == log
  })
}

test "a store that has lost its log isn't taken for a new one" with scenarios {
  with_tool(() => {
    _ = output_of(load_chart)
    scenarios.remove_file("store/revisions.0")
    scenarios.remove_file("store/revisions.1")
    damaged = CommandResult {
      exit_code: 3,
      stderr: "shoreline: the store is damaged: revisions.0 is missing\n",
    }

    expect run_command("store positions") == damaged
    expect run_command(load_photo) == damaged
  })
}

test "a store whose log files were emptied isn't taken for a new one" with scenarios {
  command = each("store positions", load_photo)
  with_tool(() => {
    _ = output_of(load_chart)
    write_file("store/revisions.0", "")
    write_file("store/revisions.1", "")
    expect_damaged(command)
  })
}

test "a copy that stopped partway through the log isn't taken for a store" with scenarios {
  command = each("copy revisions", "copy revise-biases first.csv")
  with_tool(() => {
    _ = output_of(load_chart)
    _ = output_of(load_photo)
    log = scenarios.read_file_bytes("store/revisions.0") else panic("the log is there")
    at = log.find_bytes("air-1978") else panic("the vintage is in the log")
    write_file("copy/revisions.0", log[..at])
    expect_damaged(command)
  })
}

// A repeat sends an earlier request again, with its rows in the other order.
type Step = send(Request) | repeat(steps_back: Three)
type Steps = List<Step> where 1 <= it.size <= 12

fn bias_rows(biases: [Cells; 3], extra: fn(Int) -> Text) -> List<Text> {
  var rows = List<Text>()
  for source, cells in biases {
    for transect, cell in cells {
      bias = cell else continue
      rows.push("{sources[source]},{transects[transect]},{meters(bias)}{extra(transect)}\n")
    }
  }

  rows
}

fn send(request: Request, is_reversed: Bool) -> CommandResult {
  var rows = List<Text>()
  (command, columns): (Text, Str) = match request {
    :load(load) => {
      for transect, cell in load.cells {
        if cell is some(proxy) { rows.push("{transects[transect]},{meters(proxy)}\n") }
      }

      survey = "--source {sources[load.source]} --line {load.line.name} --year {load.year}"
      ("load v{load.name} in.csv {survey}", "transect,proxy_m")
    }
    :revise(biases) => {
      rows = bias_rows(biases, _ => "")
      ("revise-biases in.csv", "source,transect,bias_m")
    }
    :revise_on(biases, lines) => {
      rows = bias_rows(biases, transect => ",{lines[transect]?.name else ""}")
      ("revise-biases in.csv", "source,transect,bias_m,line")
    }
  }

  if is_reversed { rows.reverse() }
  write_file("in.csv", "{columns}\n{rows.join("")}")
  run_command("store {command}")
}

// Takes each step in both the program and the model, and returns the model.
fn take_steps(steps: [Step]) -> PlainStore {
  var model = PlainStore.empty(), sent = List<Request>()
  for step in steps {
    request = match step {
      :send(new) => new
      :repeat(steps_back) => sent.get(sent.size - 1 - steps_back) else continue
    }

    ran = send(request, step is :repeat(_))
    match model.submit(request) {
      :receipt(receipt) => expect ran.exit_code == 0 and ran.stdout == receipt
      :refusal(reasons) => {
        expect ran.exit_code == 1 and ran.stdout == ""
        expect reasons.any(words => ran.stderr.contains(words))
      }
    }

    sent.push(request)
  }

  model
}

test "every receipt, and every answer as of each revision, matches the model" (
  steps: Steps,
  year: Three?,
) with scenarios {
  set_time_limit(120s)
  with_tool(() => {
    model = take_steps(steps)
    latest = model.recorded.size
    if latest == 0 {
      expect_nothing_recorded()
      return
    }

    expect output_of("store revisions") == model.revisions()
    expect output_of("store biases") == model.biases()
    expect output_of("store positions") == model.positions(none)
    in_year = if year is some(asked) { "--year {asked}" } else { "" }
    for revision in 0..=latest {
      then = model.as_of(revision)
      expect output_of("store biases --as-of {revision}") == then.biases()
      expect output_of("store positions --as-of {revision} {in_year}") == then.positions(year)
    }

    expect run_command("store positions --as-of {latest + 1}")
      == refusal("there's no revision {latest + 1}; the latest is {latest}")
  })
}

fn run_rates(study: Study, revision: Int) -> CommandResult {
  var command = "store rates --as-of {revision}"
  if study.from is some(year) { command.add(" --from {year}") }
  if study.to is some(year) { command.add(" --to {year}") }
  if study.line is some(line) { command.add(" --line {line.name}") }
  run_command(command)
}

// A span often leaves too little for any figure, so each history is also asked without one.
test "the rates as of each revision match the model" (steps: Steps, asked: Study) with scenarios {
  set_time_limit(120s)
  with_tool(() => {
    model = take_steps(steps)
    if model.recorded.is_empty() { return }
    for revision in 0..=model.recorded.size {
      for study in [asked, Study { ..asked, from: none, to: none }] {
        ran = run_rates(study, revision)
        if study.from is some(from) and study.to is some(to) and from > to {
          expect ran.exit_code == 2 and ran.stdout == ""
        } else if model.as_of(revision).rates(study) is some(answer) {
          expect ran.exit_code == 0 and ran.stdout == answer
        } else {
          expect ran.exit_code == 1 and ran.stdout == "" and ran.stderr.contains("no position is")
        }
      }
    }
  })
}

type Requests = List<Request> where 1 <= it.size <= 12

// This asks nothing of the model, so it doesn't share its reading of the rule.
test "whatever is sent, a source's biases only ever correct one line" (requests: Requests)
    with scenarios {
  set_time_limit(120s)
  with_tool(() => {
    var corrected_lines = Map<Text, Text>()
    for request in requests {
      sent = send(request, false)
      if sent.exit_code != 0 { continue }
      if sent.stdout == "unchanged at revision 0\n" {
        expect_nothing_recorded("store positions")
        continue
      }

      for row in output_of("store positions").lines() {
        [_, _, "corrected", _, _, source, line, ..] = row.split(',').list() else continue
        expect corrected_lines.get_or_insert(source, line) == line
      }
    }
  })
}
