// Keeps the history in a folder, as a write-ahead log with one record for each revision.
//
// A record is written whole or not at all, so a revision is too. The log is never checkpointed,
// since any past revision may be asked for.
pub module

import bytes
import error
import io
import tasks
import model/history { History, has_one_line_per_source, is_in_force, is_prefix }
import model/records { Change, Name }
import server/wal

const log_name = "revisions"

// The revision that a change is in force at. It isn't new if the store had the change already.
pub data Receipt { revision: Size, is_new: Bool }

pub type Problem =
  | no_revisions
  | other_line(source: Name, line: Name, vintage: Name)  // The source marks that line already.
  | damaged(Text)
  | unavailable(Text)  // The files couldn't be used, and nothing was recorded.
  | unconfirmed        // The revision was written, but the disk didn't confirm it.

// Reads every revision, and changes nothing.
pub fn read(folder: Path) -> History {
  claim before wal.read(_, _, _) { io.sync_tree returned _ }

  // Revision r is the log's rth record, and no record is skipped.
  claim before replay(history, _) { history.changes.size == replay.calls.size }
  claim if succeeds { wal.read returned _ and replay never returned false }
  claim if succeeds { result.changes.size <= replay.calls.size }
  claim if succeeds { result.changes.size >= replay.calls.size }
  claim if succeeds { keeps_what_was_replayed(result) }

  var history = History.empty()
  {
    _lock = io.lock("{folder}/", shared: true)
    check_files(folder)

    // A writer that was killed may have left a record that isn't on disk yet. If a query saw it and
    // then the power failed, its revision number would go to some other change.
    io.sync_tree(folder)
    wal.read(folder, log_name, record => replay(edit history, record))
  } catch e {
    fail match e {
      io.Error { reason: :missing, .. } | error.Error { cause: :missing, .. } =>
        Problem.no_revisions
      io.Error(failure) => Problem.unavailable("{failure}")
      error.Error(failure) => problem_with_log(failure)
      Problem(problem) => problem
    }
  }

  if history.latest() == 0 { fail Problem.no_revisions }
  history
}

// Records the change as the next revision, and returns once that's on disk. It creates the store if
// there is none. Repeating a change records nothing, so it's safe to try again after a crash.
pub fn record(folder: Path, take change: Change) -> Receipt {
  // Nothing is acknowledged unless the disk has confirmed it.
  claim if succeeds { last wal.wait_synced returned true }
  claim before wal.write(_) { wal.wait_synced never called }
  claim before wal.wait_synced(number) { last wal.last_seq returned newest and number == newest }
  claim before wal.write(_) { wal.last_seq never called }

  // A revision is one record, which holds the change that was asked for.
  claim wal.write.calls.size <= 1
  claim if succeeds and result.is_new { wal.write returned _ }
  claim before wal.write(record) { bytes.spells(record, change) }

  // The change is judged against the whole log, and the receipt has the place of its last record.
  claim before replay(history, _) { history.changes.size == replay.calls.size }
  claim before append(history, asked) {
    history.changes.size == replay.calls.size
      and keeps_what_was_replayed(history)
      and identical(asked, change)
  }

  claim if succeeds { last append returned receipt and receipt == result }
  claim if succeeds { result.revision == replay.calls.size + wal.write.calls.size }
  claim if succeeds { wal.write.calls.size == Int(result.is_new) }

  _lock = create_and_lock(folder) catch e { fail Problem.unavailable("{e}") }
  check_files(folder)
  var history = History.empty()
  var log = wal.open(folder, log_name, record => replay(edit history, record)) catch e {
    fail problem_with_log(e)
  }

  log.disable_checkpoints()
  with wal.Wal = edit log {
    // The writer closes the log when it's canceled, and notes its length. A BlockingLog doesn't, so
    // it would take damage to the last revision for a torn write, and use that number again.
    tasks.cancel_when(
      () => append(edit history, change),
      () => wal.run_writer(_ => false, _ => false),
    )
  }
}

fn append(edit history: History, take change: Change) -> Receipt {
  // A change is new unless it's in force already, and either way it's in force afterwards.
  claim if succeeds {
    result.is_new == not is_in_force(change, old history.changes)
  }

  claim if succeeds { is_in_force(change, history.changes[..result.revision]) }

  // No record gives a source a second line, and nothing else is refused unless the disk fails.
  claim before wal.write(_) {
    if has_one_line_per_source(old history.changes) {
      has_one_line_per_source(old history.changes + [change])
    }
  }

  claim if has_one_line_per_source(old history.changes + [change]) {
    succeeds or wal.write failed _ or wal.wait_synced returned false
  }

  current = history.current()
  if change is :vintage(vintage) and current.conflict_with(vintage) is some(other) {
    fail Problem.other_line(other.source, other.line, other.name)
  }

  is_new = not current.has(change)
  if is_new {
    _ = wal.write(bytes.encode(change)) catch e { fail Problem.unavailable("{e}") }
    history.add(change)
  }

  // A repeat waits too, since the run that wrote the change may have died before its sync.
  if not wal.wait_synced(wal.last_seq()) { fail Problem.unconfirmed }
  Receipt { revision: history.latest(), is_new }
}

fn create_and_lock(folder: Path) -> io.Lock {
  io.make_folders(folder)
  io.lock("{folder}/")
}

// The log takes missing files to mean a new store. But its .end file shows that it has been used,
// and starting afresh would give old revision numbers to new changes.
fn check_files(folder: Path) {
  names = io.list_names(folder) catch e { fail Problem.unavailable("{e}") }
  if not names.has("{log_name}.end") { return }
  for name in ["{log_name}.0", "{log_name}.1"] {
    if not names.has(name) { fail Problem.damaged("{name} is missing") }
  }
}

// Each record that was replayed is still in the place where `replay` put it.
spec fn keeps_what_was_replayed(history: History) -> Bool {
  every replay(so_far, _) returned _ { is_prefix(so_far.changes, history.changes) }
}

fn replay(edit history: History, record: [u8]) -> Bool {
  claim match bytes.try_decode<Change>(record) {
    some(change) => result and identical(history.changes, old history.changes + [change])
    none => not result and identical(history, old history)
  }

  change = bytes.try_decode<Change>(record) else return false
  history.add(change)
  true
}

fn problem_with_log(failure: error.Error) -> Problem {
  if failure.cause is :damaged {
    :damaged(failure.operator_message())
  } else {
    :unavailable(failure.operator_message())
  }
}
