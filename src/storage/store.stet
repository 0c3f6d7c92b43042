// Keeps the history in a folder, as a write-ahead log with one record for each revision.
//
// A record is written whole or not at all, so a revision is too. The log is never checkpointed,
// since any past revision may be asked for.
//
// A log that has lost its end looks like a shorter log, and the note of its length that it keeps in
// its .end file isn't synced. So the store keeps its own count of the revisions that it has
// acknowledged, and refuses a log that has fewer.
pub module

import bytes
import error
import io
import system { Disk }
import tasks
import model/history {
  History, has_one_line_per_source, is_in_force, is_prefix, keeps_biased_lines,
}
import model/lines { states_no_other_line }
import model/records { Change, Request, change_in }
import server/wal
import ./queue

const log_name = "revisions"
const log_files: List<Text> = ["{log_name}.0", "{log_name}.1"]
const count_name = "revisions.count"

// The queue borrows a file of the log, since a new one would be added even to a damaged store.
const queue_name = "{log_name}.0"

// The revision that a change is in force at. It isn't new if the store had the change already.
pub data Receipt { revision: Size, is_new: Bool }

pub type Problem =
  | no_revisions
  | damaged(Text)
  | unavailable(Text)  // The files couldn't be used, and nothing was recorded.
  | unconfirmed        // The revision was written, but the disk didn't confirm it.

// Reads every revision, and changes nothing.
pub fn read(folder: Path) -> History {
  // A revision that it returns was either acknowledged, or has now been synced.
  claim if succeeds {
    any acknowledged_in(_) returned acknowledged {
      result.changes.size <= acknowledged or io.sync.calls.size == log_files.size
    }
  }

  claim if succeeds { io.sync never failed _ }

  // It only reads and locks, unless it has found a revision that may not be on disk yet.
  claim never uses files except [files.read, io.lock, Disk.lock, io.sync]
  claim before io.sync(_) {
    any acknowledged_in(_) returned acknowledged { replay.calls.size > acknowledged }
  }

  // Revision r is the log's rth record, and no record is skipped.
  claim before replay(history, _) { history.changes.size == replay.calls.size }
  claim if succeeds { wal.read returned _ and replay never returned false }
  claim if succeeds { result.changes.size <= replay.calls.size }
  claim if succeeds { result.changes.size >= replay.calls.size }
  claim if succeeds { keeps_what_was_replayed(result) }
  claim if succeeds { has_all_acknowledged(result) }

  _lock = queue.lock_to_query(folder, "{folder}/{queue_name}") catch e {
    fail if e.reason is :missing { Problem.no_revisions } else { Problem.unavailable("{e}") }
  }

  acknowledged = acknowledged_in(folder)
  var history = History.empty()
  wal.read(folder, log_name, record => replay(edit history, record)) catch e {
    if e.cause is not :missing { fail problem_with_log(e) }
    check_none_lost(0, acknowledged)
    fail Problem.no_revisions
  }

  check_none_lost(history.latest(), acknowledged)
  if history.latest() == 0 { fail Problem.no_revisions }

  // A writer that was killed may have left a record that isn't on disk yet. If a query saw it and
  // then the power failed, its revision number would go to some other change.
  if history.latest() > acknowledged {
    sync_log(folder) catch e { fail Problem.unavailable("{e}") }
  }

  history
}

// Records the request as the next revision, and returns once that's on disk. It creates the store
// if there is none. Repeating a change records nothing, so it's safe to try again after a crash.
pub fn record(folder: Path, request: Request) -> Receipt {
  // Nothing is acknowledged unless the disk has confirmed it.
  claim if succeeds { last wal.wait_synced returned true }
  claim before wal.write(_) { wal.wait_synced never called }
  claim before wal.wait_synced(number) { last wal.last_seq returned newest and number == newest }
  claim before wal.write(_) { wal.last_seq never called }

  // The count never runs ahead of the disk or behind a receipt.
  claim before save_count(_, count) {
    last wal.wait_synced returned true
      or (count == 0 and last was_ever_closed returned false and last acknowledged_in returned 0)
      or (sync_log returned _ and last count_records returned found and count == found)
  }

  claim if succeeds {
    last save_count(_, count) returned _ and count == result.revision
  }

  // Before a log that has been in use is opened, it has a count above 0, or is counted in full.
  claim before wal.open(_, _, _) {
    (last acknowledged_in returned acknowledged and acknowledged > 0)
      or last was_ever_closed returned false
      or (last count_records returned found
        and last save_count(_, count) returned _
        and count == found)
  }

  // A revision is one record, which holds the change that was asked for.
  claim wal.write.calls.size <= 1
  claim if succeeds and result.is_new { wal.write returned _ }
  claim before wal.write(record) { bytes.spells(record, change_in(request)) }

  // The change is judged against the whole log, and the receipt has the place of its last record.
  claim before replay(history, _) { history.changes.size == replay.calls.size }
  claim before append(history, asked) {
    history.changes.size == replay.calls.size
      and keeps_what_was_replayed(history)
      and has_all_acknowledged(history)
      and identical(asked, request)
  }

  claim if succeeds { last append returned receipt and receipt == result }
  claim if succeeds { result.revision == replay.calls.size + wal.write.calls.size }
  claim if succeeds { wal.write.calls.size == Int(result.is_new) }

  _lock = create_and_lock(folder) catch e { fail Problem.unavailable("{e}") }
  acknowledged = acknowledged_in(folder)

  // Opening the log cuts off what it can't read, so a damaged one has to be refused before that.
  found = count_records(folder)
  check_none_lost(found, acknowledged)
  start_count(folder, acknowledged, found) catch e { fail Problem.unavailable("{e}") }
  var history = History.empty()
  var log = wal.open(folder, log_name, record => replay(edit history, record)) catch e {
    fail problem_with_log(e)
  }

  check_none_lost(history.latest(), acknowledged)
  log.disable_checkpoints()
  receipt = with wal.Wal = edit log {
    // The writer closes the log when it's canceled, and notes its length. A BlockingLog doesn't, so
    // it would take damage to the last revision for a torn write, and use that number again.
    tasks.cancel_when(
      () => append(edit history, request),
      () => wal.run_writer(_ => false, _ => false),
    )
  }

  save_count(folder, receipt.revision) catch _ { fail Problem.unconfirmed }
  receipt
}

fn append(edit history: History, request: Request) -> Receipt {
  spec asked = change_in(request)
  claim if succeeds { wal.write.calls.size == Int(result.is_new) }
  claim if succeeds {
    result.revision == old history.changes.size + Int(result.is_new)
  }

  // A change is new unless it's in force already, and either way it's in force afterwards.
  claim if succeeds { result.is_new == not is_in_force(asked, old history.changes) }

  claim if succeeds { is_in_force(asked, history.changes[..result.revision]) }

  // No record gives a source a second line.
  claim before wal.write(_) {
    if has_one_line_per_source(old history.changes) {
      has_one_line_per_source(old history.changes + [asked])
    }
  }

  // Nor does any take a source off the line that its biases are for.
  claim before wal.write(_) {
    keeps_biased_lines(old history.changes, old history.changes + [asked])
  }

  // Nothing is written, or called unchanged, if it's stated to be for a line that its source isn't
  // on.
  claim before wal.write(_) { states_no_other_line(request, old history) }
  claim if succeeds { states_no_other_line(request, old history) }

  // Nothing else is refused unless the disk fails.
  claim if has_one_line_per_source(old history.changes + [asked])
      and keeps_biased_lines(old history.changes, old history.changes + [asked])
      and states_no_other_line(request, old history) {
    succeeds or wal.write failed _ or wal.wait_synced returned false
  }

  if request is :revise(_, stated) { lines.check_stated(stated, history) }
  current = history.current()
  if request is :load(vintage) { lines.check_vintage(vintage, history, current) }

  change = request.change()
  is_new = not current.has(change)
  if is_new {
    _ = wal.write(bytes.encode(change)) catch e { fail Problem.unavailable("{e}") }
    history.add(change)
  }

  // A repeat waits too, since the run that wrote the change may have died before its sync.
  if not wal.wait_synced(wal.last_seq()) { fail Problem.unconfirmed }
  Receipt { revision: history.latest(), is_new }
}

fn create_and_lock(folder: Path) -> io.Lock {
  io.make_folders(folder)
  queue.lock_to_record(folder, "{folder}/{queue_name}")
}

// Returns how many revisions the log has to have, as far as the folder shows.
fn acknowledged_in(folder: Path) -> Size {
  {
    has_end = was_ever_closed(folder)
    if has_end { check_used_log(folder) }
    if io.exists("{folder}/{count_name}") { return read_count(folder) }

    // The count is made before the log. A store from before there were counts has the .end file.
    if not has_end and log_files.any(name => io.exists("{folder}/{name}")) {
      fail Problem.damaged("{count_name} is missing")
    }

    0
  } catch io.Error(e) {
    fail Problem.unavailable("{e}")
  }
}

// The log takes missing or empty files to mean a new store, even if its .end file is there.
fn check_used_log(folder: Path) {
  var size = 0
  for name in log_files {
    size += (io.stat("{folder}/{name}") else fail Problem.damaged("{name} is missing")).size
  }

  if size == 0 { fail Problem.damaged("its log is empty") }
}

fn read_count(folder: Path) -> Size {
  parse_count(io.read("{folder}/{count_name}"))
    else fail Problem.damaged("{count_name} doesn't hold a number")
}

// The line's end shows that no digit was cut off.
fn parse_count(line: [u8]) -> Size? {
  digits = try line.strip_suffix("\n")
  Size.of(try digits.parse_digits(10))
}

// An earlier version may have acknowledged all that's in the log, and left no count or a count
// of 0.
fn start_count(folder: Path, acknowledged: Size, found: Size) {
  claim before save_count(_, count) { count == 0 or (count == found and sync_log returned _) }
  claim if succeeds and acknowledged == 0 {
    last was_ever_closed returned false or (last save_count(_, count) returned _ and count == found)
  }

  if acknowledged > 0 { return }
  if was_ever_closed(folder) {
    sync_log(folder)
    save_count(folder, found)
  } else {
    // It's a new store, and a record of a first load that was killed may never reach the disk.
    save_count(folder, 0)
  }
}

fn was_ever_closed(folder: Path) -> Bool { io.exists("{folder}/{log_name}.end") }

// It's private like the log, and later saves keep whatever mode its owner gives it.
fn save_count(folder: Path, count: Size) {
  path: Path = "{folder}/{count_name}"
  if io.exists(path) { io.save(path, "{count}\n") } else { io.save_private(path, "{count}\n") }
}

fn sync_log(folder: Path) {
  claim if succeeds {
    io.sync.calls.size == log_files.size and io.sync never failed _
  }

  for name in log_files { io.sync("{folder}/{name}") }
}

fn count_records(folder: Path) -> Size {
  var count: Size = 0
  wal.read(folder, log_name, _ => {
    count += 1
    true
  }) catch e {
    if e.cause is not :missing { fail problem_with_log(e) }
  }

  count
}

fn check_none_lost(found: Size, acknowledged: Size) {
  claim succeeds == (found >= acknowledged)

  if found < acknowledged {
    fail Problem.damaged("it has {found} of the {acknowledged} revisions that were acknowledged")
  }
}

spec fn has_all_acknowledged(history: History) -> Bool {
  any acknowledged_in(_) returned acknowledged { history.changes.size >= acknowledged }
}

// Each record that was replayed is still in the place where `replay` put it.
spec fn keeps_what_was_replayed(history: History) -> Bool {
  every replay(so_far, _) returned _ { is_prefix(so_far.changes, history.changes) }
}

fn replay(edit history: History, record: [u8]) -> Bool {
  claim match bytes.try_decode<Change>(record) {
    some(change) => result and identical(history.changes, old history.changes + [change])
    none => not result and identical(history, old history)
  }

  change = bytes.try_decode<Change>(record) else return false
  history.add(change)
  true
}

fn problem_with_log(failure: error.Error) -> Problem {
  if failure.cause is :damaged {
    :damaged(failure.operator_message())
  } else {
    :unavailable(failure.operator_message())
  }
}
