import system { FakeDisk }
import model/records { BiasKey, BiasMeters }

with Fs, Disk, FileInfo, FileControl = FakeDisk.new()

fn bias_of(meters: BiasMeters) -> Change {
  :biases(Map.of_pairs([(BiasKey { source: "photo", transect: "1" }, meters)]))
}

test "revisions are numbered from 1, and read back in order" {
  expect read("store") fails Problem.no_revisions
  expect record("store", bias_of(5)) == Receipt { revision: 1, is_new: true }
  expect record("store", bias_of(6)) == Receipt { revision: 2, is_new: true }
  expect read("store").changes == [bias_of(5), bias_of(6)]
}

test "a repeat records nothing, but going back to an earlier value does" {
  _ = record("store", bias_of(5))
  expect record("store", bias_of(5)) == Receipt { revision: 1, is_new: false }
  _ = record("store", bias_of(6))
  expect record("store", bias_of(5)) == Receipt { revision: 3, is_new: true }
}

test "an acknowledged revision survives a power failure" {
  _ = record("store", bias_of(5))
  Disk.restart(each(0..10))
  expect read("store").changes == [bias_of(5)]
}

// If it were skipped, each later revision would take the number of the one before it.
test "a record that isn't a change makes the store damaged" {
  var log = wal.open_blocking("store", log_name, _ => true)
  log.append(bytes.encode(bias_of(5)))
  log.append("not a change")
  log.append(bytes.encode(bias_of(6)))
  wal.ended(log)
  expect read("store") fails Problem.damaged(_)
  expect record("store", bias_of(7)) fails Problem.damaged(_)
}

fn three_revisions() -> List<Change> {
  changes: List<Change> = [bias_of(5), bias_of(6), bias_of(7)]
  for change in changes { _ = record("store", change) }
  changes
}

// Harmless damage, as to the log's padding, may go unreported. But no revision may be lost or
// changed.
fn expect_intact_or_damaged(changes: [Change], damage: Str) {
  history = read("store") catch problem {
    expect (damage, problem) is (_, :damaged(_))
    return
  }

  expect (damage, history.changes[..]) == (damage, changes)
}

test "no changed byte or lost end makes a closed store give another history" {
  changes = three_revisions()
  path = each("store/revisions.0", "store/revisions.1", "store/revisions.end")
  saved = copy Fs.files[path]
  for at in 0..saved.size {
    var flipped = copy saved
    flipped[at] ^= 1
    Fs.files[path] = flipped
    expect_intact_or_damaged(changes, "byte {at} is changed")
    Fs.files[path] = copy saved[..at]
    expect_intact_or_damaged(changes, "it ends at byte {at}")
  }
}

test "a store that has lost either file of its log is damaged" {
  _ = three_revisions()
  io.remove(each("store/revisions.0", "store/revisions.1"))
  expect read("store") fails Problem.damaged(_)
  expect record("store", bias_of(8)) fails Problem.damaged(_)
}

test "a power failure doesn't hide later damage to an acknowledged revision" {
  _ = three_revisions()
  Disk.restart(each(0..10))
  at = Fs.files["store/revisions.0"].find_bytes(bytes.encode(bias_of(7)))
    else panic("the last revision is in the log")
  Fs.files["store/revisions.0"].truncate(at)
  expect read("store") fails Problem.damaged(_)
}

test "a query can run beside another, and changes no file" {
  changes = three_revisions()
  before = copy Fs.files
  _other_query = io.lock("store/", shared: true)
  expect read("store").changes == changes
  expect Fs.files == before
}
