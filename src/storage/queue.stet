// Keeps queries from going ahead of a command that's waiting to record.
//
// The lock on the store's folder isn't fair: while queries overlap, it's never free. So a command
// that waits to record takes a place in a queue, by locking the byte of a file whose offset is the
// time. A query first waits until no earlier byte is locked. Such locks change no file, and end
// with their process, and a query only needs to read the file.
//
// The queue only decides who goes first, and it's the folder's lock that keeps the store safe. So
// where the file is missing or can't be locked, a command goes on without the queue.
import io
import system { Disk }
import tasks

const first_pause = 1ms
const longest_pause = 64ms
const report_after = 10s

// Locks the folder for a command that records. `queue` is a file there that's never replaced.
internal fn lock_to_record(folder: Path, queue: Path) -> io.Lock {
  var pause = first_pause
  loop {
    if take_place(queue) is some(_place) { return io.lock("{folder}/") }

    // Another command may be about to create the file, or have taken this very place.
    return io.lock("{folder}/", pause) catch io.Error { reason: :busy, .. } {
      pause *= 2
      continue
    }
  }
}

// Locks the folder for a query, once each command that was already waiting to record has had it.
internal fn lock_to_query(folder: Path, queue: Path) -> io.Lock {
  wait_for_earlier_places(queue)
  io.lock("{folder}/", shared: true)
}

// The place is held until the file is dropped.
fn take_place(queue: Path) -> io.File? {
  file = io.open_to_write(queue, create: false) catch _ { return none }
  if Disk.lock(file.handle, current_place(), 1, :exclusive) is :done { file } else { none }
}

// Later places don't count, so a run of loads can't keep a query in the queue.
fn wait_for_earlier_places(queue: Path) {
  file = io.open(queue) catch _ { return }
  latest = current_place()
  var pause = first_pause, waited = 0s
  while Disk.lock(file.handle, 1, latest, :shared) is :failed(:busy) {
    if tasks.sleep(pause) is not :woke { return }
    if waited < report_after <= waited + pause {
      Log.line("shoreline: waiting for an earlier command to record")
    }

    (waited, pause) = (waited + pause, min(pause * 2, longest_pause))
  }
}

// It's above 0 whatever the clock says, since the log locks byte 0 for itself.
fn current_place() -> Int { (1 << 60) + Clock.now().micros() }
