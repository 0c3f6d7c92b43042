// Keeps the history in a folder, as a write-ahead log with one record for each revision.
//
// A record is written whole or not at all, so a revision is too. The log is never checkpointed,
// since any past revision may be asked for.
pub module

part count

import bytes
import error
import io
import system { Disk }
import tasks
import model/history {
  History, has_one_line_per_source, is_in_force, is_prefix, keeps_biased_lines,
}
import model/lines { states_no_other_line }
import model/records { Change, Request, change_in }
import server/wal
import ./queue

const log_name = "revisions"
const log_files: List<Text> = ["{log_name}.0", "{log_name}.1"]

// The queue borrows a file of the log, since a new one would be added even to a damaged store.
const queue_name = "{log_name}.0"

// The revision that a change is in force at. It isn't new if the store had the change already.
pub data Receipt { revision: Size, is_new: Bool }

pub type Problem =
  | no_revisions
  | damaged(Text)
  | unavailable(Text)  // The files couldn't be used, and nothing was recorded.
  | unconfirmed        // The revision was written, but the disk didn't confirm it.

// Reads every revision, and changes nothing.
pub fn read(folder: Path) -> History {
  // A revision that it returns was either acknowledged, or has now been synced.
  claim if succeeds {
    any standing_of(_) returned standing {
      result.changes.size <= acknowledged_by(standing) or io.sync.calls.size == log_files.size
    }
  }

  claim if succeeds { io.sync never failed _ }

  // It only reads and locks, unless it has found a revision that may not be on disk yet.
  claim never uses files except [files.read, io.lock, Disk.lock, io.sync]
  claim before io.sync(_) {
    any standing_of(_) returned standing { replay.calls.size > acknowledged_by(standing) }
  }

  // Revision r is the log's rth record, and no record is skipped.
  claim before replay(history, _) { history.changes.size == replay.calls.size }
  claim if succeeds { wal.read returned _ and replay never returned false }
  claim if succeeds { result.changes.size == replay.calls.size }
  claim if succeeds { keeps_what_was_replayed(result) }
  claim if succeeds { has_all_acknowledged(result) }

  _lock = queue.lock_to_query(folder, "{folder}/{queue_name}") catch e {
    fail if e.reason is :missing { Problem.no_revisions } else { Problem.unavailable("{e}") }
  }

  standing = standing_of(folder)
  var history = History.empty()
  wal.read(folder, log_name, record => replay(edit history, record)) catch e {
    if e.cause is not :missing { fail problem_with_log(e) }
    check_none_lost(0, standing)
    fail Problem.no_revisions
  }

  check_none_lost(history.latest(), standing)
  if history.latest() == 0 { fail Problem.no_revisions }

  // A writer that was killed may have left a record that isn't on disk yet. If a query saw it and
  // then the power failed, its revision number would go to some other change.
  if history.latest() > standing.acknowledged() {
    sync_log(folder) catch e { fail Problem.unavailable("{e}") }
  }

  history
}

// Records the request as the next revision, and returns once that's on disk. It creates the store
// if there is none. Repeating a change records nothing, so it's safe to try again after a crash.
pub fn record(folder: Path, request: Request) -> Receipt {
  // Nothing is acknowledged unless the disk has confirmed it.
  claim if succeeds { last wal.wait_synced returned true }
  claim before wal.write(_) { wal.wait_synced never called }
  claim before wal.wait_synced(number) { last wal.last_seq returned newest and number == newest }
  claim before wal.write(_) { wal.last_seq never called }

  // The count never runs ahead of the disk or behind a receipt.
  claim before save_count(_, count) {
    last wal.wait_synced returned true
      or (count == 0 and last standing_of returned :new)
      or (sync_log returned _ and last count_records returned found and count == found)
  }

  claim if succeeds {
    last save_count(_, count) returned _ and count == result.revision
  }

  // Before a log that has been in use is opened, it has a count above 0, or is counted in full.
  claim before wal.open(_, _, _) {
    (last standing_of returned :counted(acknowledged) and acknowledged > 0)
      or last standing_of returned :new
      or (last count_records returned found
        and last save_count(_, count) returned _
        and count == found)
  }

  // A revision is one record, which holds the change that was asked for.
  claim wal.write.calls.size <= 1
  claim if succeeds and result.is_new { wal.write returned _ }
  claim before wal.write(record) { bytes.spells(record, change_in(request)) }

  // The change is judged against the whole log, and the receipt has the place of its last record.
  claim before replay(history, _) { history.changes.size == replay.calls.size }
  claim before append(history, _) { history.changes.size == replay.calls.size }
  claim before append(history, _) { keeps_what_was_replayed(history) }
  claim before append(history, _) { has_all_acknowledged(history) }
  claim before append(_, asked) { identical(asked, request) }
  claim if succeeds { last append returned receipt and receipt == result }
  claim if succeeds { result.revision == replay.calls.size + wal.write.calls.size }
  claim if succeeds { wal.write.calls.size == Int(result.is_new) }

  _lock = create_and_lock(folder) catch e { fail Problem.unavailable("{e}") }
  standing = standing_of(folder)

  // Opening the log cuts off what it can't read, so a damaged one has to be refused before that.
  found = count_records(folder)
  check_none_lost(found, standing)
  start_count(folder, standing, found) catch e { fail Problem.unavailable("{e}") }
  var history = History.empty()
  var log = wal.open(folder, log_name, record => replay(edit history, record)) catch e {
    fail problem_with_log(e)
  }

  // Opening read the files again, and nothing proves that it found the same records. The receipt's
  // number comes from this history, so it's checked too.
  check_none_lost(history.latest(), standing)
  log.disable_checkpoints()
  receipt = with wal.Wal = edit log {
    // The writer closes the log when it's canceled, and notes its length. A BlockingLog doesn't, so
    // it would take damage to the last revision for a torn write, and use that number again.
    tasks.cancel_when(
      () => append(edit history, request),
      () => wal.run_writer(_ => false, _ => false),
    )
  }

  save_count(folder, receipt.revision) catch _ { fail Problem.unconfirmed }
  receipt
}

fn append(edit history: History, request: Request) -> Receipt {
  spec asked = change_in(request)
  claim if succeeds { wal.write.calls.size == Int(result.is_new) }
  claim if succeeds {
    result.revision == old history.changes.size + Int(result.is_new)
  }

  // A change is new unless it's in force already, and either way it's in force afterwards.
  claim if succeeds { result.is_new == not is_in_force(asked, old history.changes) }
  claim if succeeds { is_in_force(asked, history.changes[..result.revision]) }

  // No record gives a source a second line.
  claim before wal.write(_) {
    if has_one_line_per_source(old history.changes) {
      has_one_line_per_source(old history.changes + [asked])
    }
  }

  // Nor does any take a source off the line that its biases are for.
  claim before wal.write(_) {
    keeps_biased_lines(old history.changes, old history.changes + [asked])
  }

  // Nothing is written, or called unchanged, if it's stated to be for a line that its source isn't
  // on.
  claim before wal.write(_) { states_no_other_line(request, old history) }
  claim if succeeds { states_no_other_line(request, old history) }

  // Nothing else is refused unless the disk fails.
  claim if has_one_line_per_source(old history.changes + [asked])
      and keeps_biased_lines(old history.changes, old history.changes + [asked])
      and states_no_other_line(request, old history) {
    succeeds or wal.write failed _ or wal.wait_synced returned false
  }

  if request is :revise(_, stated) { lines.check_stated(stated, history) }
  current = history.current()
  if request is :load(vintage) { lines.check_vintage(vintage, history, current) }

  change = request.change()
  is_new = not current.has(change)
  if is_new {
    _ = wal.write(bytes.encode(change)) catch e { fail Problem.unavailable("{e}") }
    history.add(change)
  }

  // A repeat waits too, since the run that wrote the change may have died before its sync.
  if not wal.wait_synced(wal.last_seq()) { fail Problem.unconfirmed }
  Receipt { revision: history.latest(), is_new }
}

fn create_and_lock(folder: Path) -> io.Lock {
  io.make_folders(folder)
  queue.lock_to_record(folder, "{folder}/{queue_name}")
}

fn sync_log(folder: Path) {
  claim if succeeds {
    io.sync.calls.size == log_files.size and io.sync never failed _
  }

  for name in log_files { io.sync("{folder}/{name}") }
}

fn count_records(folder: Path) -> Size {
  var count: Size = 0
  wal.read(folder, log_name, _ => {
    count += 1
    true
  }) catch e {
    if e.cause is not :missing { fail problem_with_log(e) }
  }

  count
}

// Each record that was replayed is still in the place where `replay` put it.
spec fn keeps_what_was_replayed(history: History) -> Bool {
  every replay(so_far, _) returned _ { is_prefix(so_far.changes, history.changes) }
}

fn replay(edit history: History, record: [u8]) -> Bool {
  claim match bytes.try_decode<Change>(record) {
    some(change) => result and identical(history.changes, old history.changes + [change])
    none => not result and identical(history, old history)
  }

  change = bytes.try_decode<Change>(record) else return false
  history.add(change)
  true
}

fn problem_with_log(failure: error.Error) -> Problem {
  if failure.cause is :damaged {
    :damaged(failure.operator_message())
  } else {
    :unavailable(failure.operator_message())
  }
}
