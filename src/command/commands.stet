// The command line: its subcommands, its messages and its exit codes.
pub module

import cli
import io
import system
import correction/query
import correction/rates { Scope }
import model/history { History, is_state_after }
import model/lines
import model/records { Request, Revision, Vintage, Year }
import model/snapshot { Snapshot }
import storage/store
import ./input
import ./own_columns
import ./reports

// Keeps shoreline vintages and their biases, and answers as of any revision.
pub data Options {
  store: cli.File,  // the store's folder, which the first revision creates
  command: Command,
}

pub type Command =
  | load(vintage: Label, file: cli.File, Survey)  // add or replace a vintage (transect,proxy_m)
  | revise_biases(file: cli.File)                 // merge in biases (source,transect,bias_m)
  | positions(Question)                           // list where each transect stood
  | rates(Study)                                  // list how fast each transect moved
  | biases(When)                                  // list the biases in force
  | revisions                                     // list the revisions

pub data Survey {
  source: Label,                        // the source that mapped it, which its biases name
  line: Label,                          // the proxy line that the source marks, such as wet-dry
  year: Year,                           // the year that it was mapped
  transect_column: Label = "transect",  // the column that holds the transects
  distance_column: Label = "proxy_m",   // the column that holds the distances
} where transect_column != distance_column, "the transects and the distances can't be in one column"

pub data Question {
  year: Year?,       // list only each transect's latest position in or before this year
  as_of: Revision?,  // answer as of this revision, and not the latest
}

pub data Study {
  from: Year?,       // use only positions mapped in or after this year
  to: Year?,         // use only positions mapped in or before this year
  line: Label?,      // use the raw positions on this line, and not the corrected ones
  as_of: Revision?,  // answer as of this revision, and not the latest
} where not (from is some(first) and to is some(last) and first > last), "--from is later than --to"

pub data When {
  as_of: Revision?,  // answer as of this revision, and not the latest
}

// CSV cells are trimmed, so a name with a space at its end could never be matched by one.
pub type Label = Text
  where not it.is_empty() and it == it.trim(), "can't be blank, or begin or end with a space"

pub Options is cli.Cli { store as "STORE", command as "COMMAND" }

pub Survey is cli.Cli {
  source as "--source NAME",
  line as "--line NAME",
  year as "--year YEAR",
  transect_column as "--transect-column HEADING",
  distance_column as "--distance-column HEADING"
}

pub Question is cli.Cli { year as "--year YEAR", as_of as "--as-of REVISION" }

pub Study is cli.Cli {
  from as "--from YEAR", to as "--to YEAR", line as "--line NAME", as_of as "--as-of REVISION"
}

pub When is cli.Cli { as_of as "--as-of REVISION" }

pub type Failure =
  | refused(Text)  // The request or its input is wrong.
  | trouble(Text)  // The store or the output couldn't be used.

pub fn run(options: Options) {
  // Only a load or a list of biases records anything, and that's what it was given.
  claim before store.record(_, request) { is_asked_for(request, options.command) }
  claim store.record.calls.size <= 1

  // No name from a file is recorded with a no-break space, which would make it miss its bias.
  claim before store.record(_, request) {
    match request {
      :load(vintage) => every transect, _ in vintage.positions { not transect.contains("\u{a0}") }
      :revise(biases, _) => every key, _ in biases {
        not key.source.contains("\u{a0}") and not key.transect.contains("\u{a0}")
      }
    }
  }

  // The column that corrected distances are printed in is never chosen for raw ones.
  claim before input.positions(_, headings, _, _, _) { headings.distance != "datum_m" }

  // A query is of the year and the revision that were asked for, and its answer is what's printed.
  claim before query.positions(snapshot, year) {
    match options.command {
      :positions(question) => year == question.year and is_state_as_of(snapshot, question.as_of)
      :rates(study) => year is none and is_state_as_of(snapshot, study.as_of)
      else => false
    }
  }

  claim before reports.positions(revision, printed) {
    options.command is :positions(question)
      and is_revision_for(revision, question.as_of)
      and last query.positions returned answer
      and identical(printed, answer)
  }

  claim before rates.by_transect(snapshot, scope) {
    options.command is :rates(study)
      and is_scope_for(scope, study)
      and is_state_as_of(snapshot, study.as_of)
  }

  claim before reports.rates(revision, basis, printed) {
    options.command is :rates(study)
      and is_revision_for(revision, study.as_of)
      and last rates.by_transect(_, scope) returned answer
      and basis == scope.basis
      and identical(printed, answer)
  }

  claim before reports.biases(revision, printed) {
    options.command is :biases(when)
      and is_revision_for(revision, when.as_of)
      and any read_snapshot(_, _) returned found {
        is_state_as_of(found.1, when.as_of) and identical(printed, found.1.biases)
      }
  }

  // The store is read at most once, and no command succeeds without doing its job.
  claim store.read.calls.size <= 1
  claim if succeeds {
    match options.command {
      :load(_, _, _) | :revise_biases(_) => record returned _
      :positions(_) => reports.positions returned _ and reports.positions.calls.size == 1
      :rates(_) => reports.rates returned _ and reports.rates.calls.size == 1
      :biases(_) => reports.biases returned _
      :revisions => reports.revisions returned _
    }
  }

  folder = options.store.path()
  match options.command {
    :load(name, file, survey) => {
      Survey { source, line, year, transect_column, distance_column } = survey

      // That's where `positions` prints corrected distances, which would be given a bias again.
      if distance_column == "datum_m" {
        fail Failure.refused("datum_m holds corrected distances; load the raw ones, as in proxy_m")
      }

      headings = input.Headings { transect: transect_column, distance: distance_column }
      positions = read_csv(file, text => input.positions(text, headings, source, line, year))
      record(folder, :load(Vintage { name, source, line, year, positions }))
    }
    :revise_biases(file) => {
      (biases, stated) =
        read_csv(file, text => (input.biases(text), own_columns.stated_lines(text)))
      record(folder, :revise(biases, stated))
    }
    :positions(question) => {
      (revision, snapshot) = read_snapshot(folder, question.as_of)
      print(() => reports.positions(revision, query.positions(snapshot, question.year)))
    }
    :rates(study) => {
      (revision, snapshot) = read_snapshot(folder, study.as_of)
      if study.line is some(line) and not snapshot.has_position_on(line) {
        fail Failure.refused("no position is on the {line} line at revision {revision}")
      }

      scope = study.scope()
      print(() => reports.rates(revision, scope.basis, rates.by_transect(snapshot, scope)))
    }
    :biases(when) => {
      (revision, snapshot) = read_snapshot(folder, when.as_of)
      print(() => reports.biases(revision, snapshot.biases))
    }
    :revisions => print(() => reports.revisions(read_history(folder)))
  }
}

spec fn is_asked_for(request: Request, command: Command) -> Bool {
  match (command, request) {
    (:load(name, _, survey), :load(vintage)) => vintage.name == name
      and vintage.source == survey.source
      and vintage.line == survey.line
      and vintage.year == survey.year
      and any input.positions(text, headings, _, _, _) returned positions {
        identical(vintage.positions, positions)
          and headings.transect == survey.transect_column
          and headings.distance == survey.distance_column
          and own_columns.is_all_from(text, vintage.source, vintage.line, vintage.year)
      }
    (:revise_biases(_), :revise(biases, stated)) => any input.biases(text) returned listed {
      identical(biases, listed) and own_columns.has_every_line_cell(stated, text)
    }
    else => false
  }
}

spec fn is_scope_for(scope: Scope, study: Study) -> Bool {
  scope.from == study.from and scope.to == study.to and match scope.basis {
    :datum => study.line is none
    :proxy(line) => study.line is some(named) and named == line
  }
}

spec fn is_revision_for(revision: Int, as_of: Revision?) -> Bool {
  any store.read(_) returned history { revision == (as_of else history.changes.size) }
}

spec fn is_state_as_of(snapshot: Snapshot, as_of: Revision?) -> Bool {
  any store.read(_) returned history {
    revision = as_of else history.changes.size
    revision <= history.changes.size and is_state_after(snapshot, history.changes[..revision])
  }
}

// Prints the failure, and returns its exit code. A wrong command line has the code 2.
pub fn report(failure: Failure) -> u8 {
  match failure {
    :refused(message) => io.report(1, "shoreline: {system.unquoted_line(message)}")
    :trouble(message) => io.report(3, "shoreline: {system.unquoted_line(message)}")
  }
}

fn read_csv<T: Owned>(file: cli.File, parse: fn(Str) -> T fails input.Invalid) -> T {
  text = io.read_text(file.path()) catch e { fail Failure.refused(e.unquoted()) }
  parse(text) catch e { fail Failure.refused("{file.text()}: {e.message}") }
}

fn record(folder: Path, request: Request) {
  // The store's own receipt is printed, and nothing is printed without one.
  claim before io.with_stdout(_) { store.record returned _ }
  claim if succeeds {
    any store.record(_, _) returned receipt {
      io.printed()
        == if receipt.is_new {
          "recorded revision {receipt.revision}\n".bytes
        } else {
          "unchanged at revision {receipt.revision}\n".bytes
        }
    }
  }

  receipt = store.record(folder, request) catch failure {
    fail match failure {
      store.Problem(problem) => explain(problem)
      lines.Conflict(conflict) => Failure.refused(explain_conflict(conflict))
    }
  }

  outcome = if receipt.is_new { "recorded" } else { "unchanged at" }
  print(() => io.with_stdout(add => add("{outcome} revision {receipt.revision}\n")))
}

fn read_history(folder: Path) -> History {
  store.read(folder) catch problem { fail explain(problem) }
}

// Returns the revision that was asked for, or else the latest, and the state at it.
fn read_snapshot(folder: Path, as_of: Revision?) -> (Revision, Snapshot) {
  history = read_history(folder)
  revision = as_of else history.latest()
  snapshot = history.as_of(revision)
    else fail Failure.refused("there's no revision {revision}; the latest is {history.latest()}")
  (revision, snapshot)
}

fn Study.scope(self) -> Scope {
  Scope { from: @from, to: @to, basis: if @line is some(line) { :proxy(line) } else { :datum } }
}

fn print(write: fn() fails io.Error | Failure) {
  write() catch io.Error(e) { fail Failure.trouble("the output is incomplete: {e}") }
}

fn explain(problem: store.Problem) -> Failure {
  match problem {
    :no_revisions => :refused("nothing has been recorded in that store")
    :damaged(cause) => :trouble("the store is damaged: {cause}")
    :unavailable(cause) => :trouble("can't use the store: {cause}")
    :unconfirmed =>
      :trouble("the disk didn't confirm the revision, so it may not last; run the command again")
  }
}

fn explain_conflict(conflict: lines.Conflict) -> Text {
  match conflict {
    :other_line(source, line, vintage) =>
      "source {source} marks the {line} line in {vintage}; give another line its own source"
    :biased_line(source, line) =>
      "source {source} has biases for the {line} line; use a new source name for another line"
    :misstated_line(stated, line) => "source {stated.source} marks the {line} line, so it can't take a bias for the {stated.line} line"
  }
}
