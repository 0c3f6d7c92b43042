// Sends generated histories to the program, and compares its answers with the plain model's.
import server/scenarios { CommandResult, run_command, write_file }
import ./plain_store { Cells, PlainStore, Request, Study, Three, meters, sources, transects }
import ./tool { expect_nothing_recorded, output_of, refusal, with_tool }

// A repeat sends an earlier request again, with its rows in the other order.
type Step = send(Request) | repeat(steps_back: Three)
type Steps = List<Step> where 1 <= it.size <= 12

fn bias_rows(biases: [Cells; 3], extra: fn(Int) -> Text) -> List<Text> {
  var rows = List<Text>()
  for source, cells in biases {
    for transect, cell in cells {
      bias = cell else continue
      rows.push("{sources[source]},{transects[transect]},{meters(bias)}{extra(transect)}\n")
    }
  }

  rows
}

fn send(request: Request, is_reversed: Bool) -> CommandResult {
  var rows = List<Text>()
  (command, columns): (Text, Str) = match request {
    :load(load) => {
      for transect, cell in load.cells {
        if cell is some(proxy) { rows.push("{transects[transect]},{meters(proxy)}\n") }
      }

      survey = "--source {sources[load.source]} --line {load.line.name} --year {load.year}"
      ("load v{load.name} in.csv {survey}", "transect,proxy_m")
    }
    :revise(biases) => {
      rows = bias_rows(biases, _ => "")
      ("revise-biases in.csv", "source,transect,bias_m")
    }
    :revise_on(biases, lines) => {
      rows = bias_rows(biases, transect => ",{lines[transect]?.name else ""}")
      ("revise-biases in.csv", "source,transect,bias_m,line")
    }
  }

  if is_reversed { rows.reverse() }
  write_file("in.csv", "{columns}\n{rows.join("")}")
  run_command("store {command}")
}

// Takes each step in both the program and the model, and returns the model.
fn take_steps(steps: [Step]) -> PlainStore {
  var model = PlainStore.empty(), sent = List<Request>()
  for step in steps {
    request = match step {
      :send(new) => new
      :repeat(steps_back) => sent.get(sent.size - 1 - steps_back) else continue
    }

    ran = send(request, step is :repeat(_))
    match model.submit(request) {
      :receipt(receipt) => expect ran.exit_code == 0 and ran.stdout == receipt
      :refusal(reasons) => {
        expect ran.exit_code == 1 and ran.stdout == ""
        expect reasons.any(words => ran.stderr.contains(words))
      }
    }

    sent.push(request)
  }

  model
}

test "every receipt, and every answer as of each revision, matches the model" (
  steps: Steps,
  year: Three?,
) with scenarios {
  set_time_limit(120s)
  with_tool(() => {
    model = take_steps(steps)
    latest = model.recorded.size
    if latest == 0 {
      expect_nothing_recorded()
      return
    }

    expect output_of("store revisions") == model.revisions()
    expect output_of("store biases") == model.biases()
    expect output_of("store positions") == model.positions(none)
    in_year = if year is some(asked) { "--year {asked}" } else { "" }
    for revision in 0..=latest {
      then = model.as_of(revision)
      expect output_of("store biases --as-of {revision}") == then.biases()
      expect output_of("store positions --as-of {revision} {in_year}") == then.positions(year)
    }

    expect run_command("store positions --as-of {latest + 1}")
      == refusal("there's no revision {latest + 1}; the latest is {latest}")
  })
}

fn run_rates(study: Study, revision: Int) -> CommandResult {
  var command = "store rates --as-of {revision}"
  if study.from is some(year) { command.add(" --from {year}") }
  if study.to is some(year) { command.add(" --to {year}") }
  if study.line is some(line) { command.add(" --line {line.name}") }
  run_command(command)
}

// A span often leaves too little for any figure, so each history is also asked without one.
test "the rates as of each revision match the model" (steps: Steps, asked: Study) with scenarios {
  set_time_limit(120s)
  with_tool(() => {
    model = take_steps(steps)
    if model.recorded.is_empty() { return }
    for revision in 0..=model.recorded.size {
      for study in [asked, Study { ..asked, from: none, to: none }] {
        ran = run_rates(study, revision)
        if study.from is some(from) and study.to is some(to) and from > to {
          expect ran.exit_code == 2 and ran.stdout == ""
        } else if model.as_of(revision).rates(study) is some(answer) {
          expect ran.exit_code == 0 and ran.stdout == answer
        } else {
          expect ran.exit_code == 1 and ran.stdout == "" and ran.stderr.contains("no position is")
        }
      }
    }
  })
}

type Requests = List<Request> where 1 <= it.size <= 12

// This asks nothing of the model, so it doesn't share its reading of the rule.
test "whatever is sent, a source's biases only ever correct one line" (requests: Requests)
    with scenarios {
  set_time_limit(120s)
  with_tool(() => {
    var corrected_lines = Map<Text, Text>()
    for request in requests {
      sent = send(request, false)
      if sent.exit_code != 0 { continue }
      if sent.stdout == "unchanged at revision 0\n" {
        expect_nothing_recorded("store positions")
        continue
      }

      for row in output_of("store positions").lines() {
        [_, _, "corrected", _, _, source, line, ..] = row.split(',').list() else continue
        expect corrected_lines.get_or_insert(source, line) == line
      }
    }
  })
}
