// Gives commands the lock on the store's folder in the order that they asked for it.
//
// That lock isn't fair: while queries overlap, it's never free. So each command takes a place in a
// queue, by locking the byte of a file whose offset is the time, and then waits until it can lock
// all the earlier bytes too. A query's locks are shared, so it waits only for commands that record.
// Such locks change no file, and end with their process, and a query only needs to read the file.
//
// The queue only decides who goes first, and it's the folder's lock that keeps the store safe. So
// where the file is missing or can't be locked, a command goes on without the queue.
import io
import system { Disk }
import tasks

const shortest_pause = 1ms
const longest_pause = 64ms
const report_after = 10s

// It's held until it's dropped.
type Place { file: io.File, at: Int, mode: system.Lock }

// `queue` is a file in the folder that's never replaced.
internal fn lock_to_record(folder: Path, queue: Path) -> io.Lock {
  lock_in_turn(folder, :exclusive, () => io.open_to_write(queue, create: false))
}

internal fn lock_to_query(folder: Path, queue: Path) -> io.Lock {
  lock_in_turn(folder, :shared, () => io.open(queue))
}

fn lock_in_turn(folder: Path, mode: system.Lock, open: fn() -> io.File fails io.Error) -> io.Lock {
  shared = mode is :shared
  var pause = shortest_pause
  loop {
    if take_place(mode, open) is some(place) {
      place.wait_for_earlier_ones()
      return io.lock("{folder}/", shared: shared)
    }

    // Another command may be about to create the file.
    return io.lock("{folder}/", pause, shared) catch io.Error { reason: :busy, .. } {
      pause *= 2
      continue
    }
  }
}

fn take_place(mode: system.Lock, open: fn() -> io.File fails io.Error) -> Place? {
  file = open() catch _ { return none }
  loop {
    // It's above 0 whatever the clock says, since the log locks byte 0 for itself.
    at = (1 << 60) + Clock.now().micros()
    match Disk.lock(file.handle, at, 1, mode) {
      :done => return Place { file, at, mode }
      :failed(:busy) => if tasks.sleep(shortest_pause) is not :woke { return none }
      else => return none
    }
  }
}

fn Place.wait_for_earlier_ones(self) {
  var waited = 0s
  while Disk.lock(@file.handle, 1, @at, @mode) is :failed(:busy) {
    // Everyone behind loses the time that a turn goes unnoticed, so that's kept small.
    pause = min(max(waited / 100, shortest_pause), longest_pause)
    if tasks.sleep(pause) is not :woke { return }
    if waited < report_after <= waited + pause {
      Log.line("shoreline: waiting for an earlier command on this store")
    }

    waited += pause
  }
}
