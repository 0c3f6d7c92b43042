import system { FakeDisk }
import model/records { BiasKey }
import model/samples { biases, photo_bias, photo_on }

with Fs, Disk, FileInfo, FileControl = FakeDisk.new()

const count_path = "store/revisions.count"
const end_path = "store/revisions.end"

// Helpers that make a store, or interrupt a command.

fn submit(change: Change) -> Receipt {
  record("store", match change {
    :vintage(vintage) => :load(vintage)
    :biases(listed) => :revise(listed, Set())
  })
}

fn three_revisions() -> List<Change> {
  changes: List<Change> = [photo_bias(5), photo_bias(6), photo_bias(7)]
  for change in changes { _ = submit(change) }
  changes
}

// After a kill, the next writer moves the log to its other file.
fn used_store(was_killed: Bool) -> List<Change> {
  var changes = three_revisions()
  if was_killed {
    var log = wal.open_blocking("store", log_name, _ => true)
    log.append(bytes.encode(photo_bias(8)))
    wal.ended(log)
    _ = submit(photo_bias(9))
    changes.append([photo_bias(8), photo_bias(9)])
  }

  changes
}

// Leaves a record in the log that's neither synced nor acknowledged.
fn kill_while_recording(change: Change) {
  var log = wal.open("store", log_name, _ => true)
  with wal.Wal = edit log { _ = wal.write(bytes.encode(change)) }
  wal.crashed(log)
}

type Interruption = kill | power_cut | disk_error

// Interrupts the command after that many changes to the disk. Returns whether it got that far.
fn record_until(interruption: Interruption, changes: Size, change: Change) -> Bool {
  before = Fs.changes_tried
  match interruption {
    :kill => Fs.snapshot_at = changes
    :power_cut => Fs.power_loss_after = changes
    :disk_error => Fs.failing_changes = [changes]
  }

  _ = submit(change) catch _ {}
  was_reached = Fs.changes_tried - before > changes
  (Fs.snapshot_at, Fs.power_loss_after, Fs.failing_changes) = (-1, -1, [])
  match interruption {
    :kill => if was_reached { Fs.files = Fs.at_snapshot().files }
    :power_cut => Disk.restart(changes)
    :disk_error => {}
  }

  was_reached
}

// Helpers that harm its files.

// Whichever files the store keeps.
fn store_files() -> List<Text> { Fs.files.keys().sorted() }

type Harm = removed | emptied | cut_early | cut_late | zeroed

fn harm(path: Text, kind: Harm) {
  var contents = copy (Fs.files.get(path) else return)
  used = (contents.find_last_where(byte => byte != 0) else 0) + 1
  match kind {
    :removed => {
      _ = Fs.files.swap_remove(path)
      return
    }
    :emptied => contents.clear()
    :cut_early => contents.truncate(min(8, used - 1))
    :cut_late => contents.truncate(used * 2 / 3)
    :zeroed => contents = List.filled(contents.size, u8(0))
  }

  Fs.files[path] = contents
}

// Cuts the log just where this change begins.
fn lose_from(change: Change) {
  encoded = bytes.encode(change)
  for name in log_files {
    edit log = Fs.files["store/{name}"]
    if log.find_bytes(encoded) is some(at) { log.truncate(at) }
  }
}

// Helpers that check what became of it.

fn expect_damaged() {
  expect read("store") fails Problem.damaged(_)
  expect submit(photo_bias(99)) fails Problem.damaged(_)
}

// Harmless damage, as to the log's padding, may go unreported. But no revision may be lost or
// changed.
fn expect_intact_or_damaged(changes: [Change], damage: Str) {
  history = read("store") catch problem {
    expect (damage, problem) is (_, :damaged(_))
    return
  }

  expect (damage, history.changes[..]) == (damage, changes)
}

// Either every revision is still there and the next has a new number, or the store is refused by
// both kinds of command, and left as it was for someone to mend.
fn expect_no_number_is_reused(changes: [Change]) {
  before = copy Fs.files
  history = read("store") catch problem {
    expect problem is :damaged(_)
    expect submit(photo_bias(99)) fails Problem.damaged(_)
    expect Fs.files == before
    return
  }

  expect history.changes[..] == changes
  expect submit(photo_bias(99)) == Receipt { revision: changes.size + 1, is_new: true }
}

// Returns the ways of copying the two notes for which a copy that lacks this change is refused.
fn copies_that_show_loss_of(change: Change) -> List<Text> {
  whole = copy Fs.files
  var refused = List<Text>()
  for count in [none, some(Harm.removed), some(Harm.emptied)] {
    for end in [none, some(Harm.removed), some(Harm.emptied)] {
      lose_from(change)
      if count is some(kind) { harm(count_path, kind) }
      if end is some(kind) { harm(end_path, kind) }
      _ = read("store") catch problem {
        if problem is :damaged(_) {
          refused.push("count {count?.name else "whole"}, end {end?.name else "whole"}")
        }
      }

      Fs.files = whole
    }
  }

  refused
}

fn syncs_in_a_query() -> Int {
  before = Fs.changes_tried
  _ = read("store")
  Fs.changes_tried - before
}

// Commands arrive 10 ms apart, most of them while a slow query is under way.
type Tick = Int where 0 <= it <= 25
data Arrival { is_query: Bool, tick: Tick }
type Arrivals = List<Arrival> where it.size <= 6

// Each command that records gives a transect of its own a bias, so a query shows which went first.
fn arrive(arrivals: [Arrival], command: Int) {
  Arrival { is_query, tick } = arrivals[command]
  _ = tasks.sleep(10ms * tick)
  if not is_query {
    _ = submit(biases([("chart", "{command}", 1)]))
    return
  }

  began = Clock.monotonic()
  seen = read("store").current().biases
  for other, arrival in arrivals {
    if not arrival.is_query and arrival.tick != tick {
      expect seen.has(BiasKey { source: "chart", transect: "{other}" }) == (arrival.tick < tick)
    }
  }

  // Queries don't wait for each other.
  if arrivals.all(arrival => arrival.is_query or arrival.tick > tick) {
    expect Clock.monotonic() - began < 5ms
  }
}

// Recording.

test "revisions are numbered from 1, and read back in order" {
  expect read("store") fails Problem.no_revisions
  expect submit(photo_bias(5)) == Receipt { revision: 1, is_new: true }
  expect submit(photo_bias(6)) == Receipt { revision: 2, is_new: true }
  expect read("store").changes == [photo_bias(5), photo_bias(6)]
}

test "a repeat records nothing, but going back to an earlier value does" {
  _ = submit(photo_bias(5))
  expect submit(photo_bias(5)) == Receipt { revision: 1, is_new: false }
  _ = submit(photo_bias(6))
  expect submit(photo_bias(5)) == Receipt { revision: 3, is_new: true }
}

test "an acknowledged revision survives a power failure" {
  _ = submit(photo_bias(5))
  Disk.restart(each(0..10))
  expect read("store").changes == [photo_bias(5)]
}

// Damage.

// If it were skipped, each later revision would take the number of the one before it.
test "a record that isn't a change makes the store damaged" {
  _ = submit(photo_bias(5))
  var log = wal.open_blocking("store", log_name, _ => true)
  log.append("not a change")
  log.append(bytes.encode(photo_bias(6)))
  wal.ended(log)
  expect_damaged()
}

test "no changed byte or lost end makes a closed store give another history" {
  changes = three_revisions()
  path = each("store/revisions.0", "store/revisions.1", end_path, count_path)
  saved = copy Fs.files[path]
  for at in 0..saved.size {
    var flipped = copy saved
    flipped[at] ^= 1
    Fs.files[path] = flipped
    expect_intact_or_damaged(changes, "byte {at} is changed")
    Fs.files[path] = copy saved[..at]
    expect_intact_or_damaged(changes, "it ends at byte {at}")
  }
}

test "a store that has lost either file of its log is damaged" {
  _ = three_revisions()
  harm(each("store/revisions.0", "store/revisions.1"), :removed)
  expect_damaged()
}

test "a power failure doesn't hide later damage to an acknowledged revision" {
  _ = three_revisions()
  Disk.restart(each(0..10))
  at = Fs.files["store/revisions.0"].find_bytes(bytes.encode(photo_bias(7)))
    else panic("the last revision is in the log")
  Fs.files["store/revisions.0"].truncate(at)
  expect read("store") fails Problem.damaged(_)
}

test "no number is reused after harm to any two files" {
  changes = used_store(each(false, true))
  files = store_files()
  first = each(0..files.size)
  for path in [files[first], files[each(first..files.size)]] { harm(path, each(Harm.all)) }
  expect_no_number_is_reused(changes)
}

test "no number is reused in a copy that stopped, whatever order it took the files in" {
  changes = used_store(each(false, true))
  files = store_files()
  unfinished = files[each(0..files.size)]
  harm(unfinished, each(Harm.emptied, Harm.cut_early, Harm.cut_late))
  for path in files {
    if path != unfinished and each(false, true) { harm(path, :removed) }
  }

  expect_no_number_is_reused(changes)
}

test "no number is reused after a power failure and then harm to a file" {
  changes = used_store(each(false, true))
  Disk.restart(each(0..10))
  files = store_files()
  harm(files[each(0..files.size)], each(Harm.all))
  expect_no_number_is_reused(changes)
}

test "no number is reused after a load that outlived a disk error, and then harm to a file" {
  var changes = three_revisions()
  Fs.failing_changes = [each(0..40)]
  _ = submit(photo_bias(8)) catch _ { return }
  changes.push(photo_bias(8))
  Fs.failing_changes = []
  files = store_files()
  harm(files[each(0..files.size)], each(Harm.all))
  expect_no_number_is_reused(changes)
}

// The count, and stores that have none.

test "a store from before there were counts is read, and its next command gives it one" {
  changes = three_revisions()
  harm(count_path, :removed)
  expect read("store").changes == changes
  expect submit(photo_bias(7)) == Receipt { revision: 3, is_new: false }
  expect Fs.files[count_path] == "3\n".bytes
}

test "a store with no count is damaged if its log was emptied" {
  _ = three_revisions()
  harm(count_path, :removed)
  for name in log_files { harm("store/{name}", :emptied) }
  expect_damaged()
}

test "a refused load doesn't let a copy of a store from before there were counts pass for whole" {
  changes = [photo_on("wet-dry"), photo_bias(5), photo_bias(6)]
  for change in changes { _ = submit(change) }
  harm(count_path, :removed)
  expect submit(photo_on("dune")) fails lines.Conflict.biased_line(_, _)

  harm(end_path, :removed)
  lose_from(photo_bias(6))
  expect_damaged()
}

test "even a refused command mends a count that an earlier version left at 0" {
  for change in [photo_on("wet-dry"), photo_bias(5), photo_bias(6)] { _ = submit(change) }
  Fs.files[count_path] = copy "0\n".bytes
  expect submit(photo_on("dune")) fails lines.Conflict.biased_line(_, _)
  expect Fs.files[count_path] == "3\n".bytes
}

test "a revision that was never acknowledged is on disk before it's counted" {
  changes = three_revisions()
  kill_while_recording(photo_bias(8))
  harm(count_path, :removed)
  _ = record_until(:power_cut, each(0..=40), photo_bias(9))
  expect read("store").changes[..3] == changes[..]
}

// What a failed sync left in the file still reads back, though no later sync will save it.
test "a first revision that the disk refused isn't counted by the next command" {
  io.make_folders("store")
  save_count("store", 0)
  kill_while_recording(photo_bias(5))
  Fs.failing_syncs = 1
  expect read("store") fails Problem.unavailable(_)
  _ = record_until(:power_cut, each(0..=40), photo_bias(6))
  _ = submit(photo_bias(7))
}

test "no command makes a lost revision harder to detect, however it ends" {
  _ = submit(photo_on("wet-dry"))
  last = used_store(each(false, true)).last() else panic("it has revisions")
  if each(false, true) { kill_while_recording(photo_bias(98)) }
  if each(false, true) { harm(count_path, :removed) }
  before = copies_that_show_loss_of(last)

  change = each(photo_on("dune"), last, photo_bias(99))
  changes = each(0..=40)
  was_interrupted = record_until(each(Interruption.all), changes, change)
  if changes == 40 { expect not was_interrupted }  // So no moment was left out.

  after = copies_that_show_loss_of(last)
  expect before.filter(way => not after.has(way)) == []
}

// Queries, and taking turns.

test "a query can run beside another, and changes no file" {
  changes = three_revisions()
  before = copy Fs.files
  _other_query = io.lock("store/", shared: true)
  expect read("store").changes == changes
  expect Fs.files == before
}

test "a finished store can be queried on a disk that can't sync, such as a read-only image" {
  changes = three_revisions()
  Fs.syncs_before_failure = 0
  expect read("store").changes == changes
}

// One that belongs to someone else couldn't be opened, and would stop the query.
test "a query doesn't sync other files in the store's folder" {
  _ = three_revisions()
  if each(false, true) { kill_while_recording(photo_bias(8)) }
  alone = syncs_in_a_query()
  Fs.files["store/notes"] = []
  expect syncs_in_a_query() == alone
}

test "a revision that a query has shown survives a power failure, though its writer was killed" {
  var changes = used_store(each(false, true))
  kill_while_recording(photo_bias(10))
  changes.push(photo_bias(10))
  expect read("store").changes == changes
  Disk.restart(each(0..10))
  expect read("store").changes == changes
}

test "a query doesn't show a revision that it couldn't sync" {
  _ = three_revisions()
  kill_while_recording(photo_bias(8))
  Fs.syncs_before_failure = each(0, 1)
  expect read("store") fails Problem.unavailable(_)
}

test "commands go in the order that they arrive, though queries go together" (arrivals: Arrivals) {
  _ = three_revisions()
  var slow_query: io.Lock? = io.lock("store/", shared: true)
  _ = tasks.all(
    () => {
      _ = tasks.sleep(200ms)
      _ = slow_query.take()
    },
    () => tasks.map(List.filled_by(arrivals.size, at => at), command => arrive(arrivals, command)),
  )
}
