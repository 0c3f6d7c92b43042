import system { FakeDisk }
import model/records { BiasKey, BiasMeters }

with Fs, Disk, FileInfo, FileControl = FakeDisk.new()

fn bias_of(meters: BiasMeters) -> Change {
  :biases(Map.of_pairs([(BiasKey { source: "photo", transect: "1" }, meters)]))
}

test "revisions are numbered from 1, and read back in order" {
  expect read("store") fails Problem.no_revisions
  expect record("store", bias_of(5)) == Receipt { revision: 1, is_new: true }
  expect record("store", bias_of(6)) == Receipt { revision: 2, is_new: true }
  expect read("store").changes == [bias_of(5), bias_of(6)]
}

test "a repeat records nothing, but going back to an earlier value does" {
  _ = record("store", bias_of(5))
  expect record("store", bias_of(5)) == Receipt { revision: 1, is_new: false }
  _ = record("store", bias_of(6))
  expect record("store", bias_of(5)) == Receipt { revision: 3, is_new: true }
}

test "an acknowledged revision survives a power failure" {
  _ = record("store", bias_of(5))
  Disk.restart(each(0..10))
  expect read("store").changes == [bias_of(5)]
}

// If it were skipped, each later revision would take the number of the one before it.
test "a record that isn't a change makes the store damaged" {
  var log = wal.open_blocking("store", log_name, _ => true)
  log.append(bytes.encode(bias_of(5)))
  log.append("not a change")
  log.append(bytes.encode(bias_of(6)))
  wal.ended(log)
  expect read("store") fails Problem.damaged(_)
  expect record("store", bias_of(7)) fails Problem.damaged(_)
}
