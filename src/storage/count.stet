// The store's own count of the revisions that it has acknowledged.
//
// A log that has lost its end looks like a shorter log, and the note of its length that it leaves
// in its .end file as it closes isn't synced. So the store refuses a log that has fewer revisions
// than the count. The count is made before the log is, and is saved again before each receipt.
part of store

const count_name = "revisions.count"

// What the files in a folder show it to be, unless it's damaged.
type Standing =
  | new            // No command has finished, though a killed one may have left records.
  | uncounted      // An earlier version may have acknowledged all that's in the log.
  | counted(Size)  // It's whole if its log has that many revisions.

// The first of these that fits decides. A counted store may still turn out to have lost revisions.
// - It's damaged if it has the .end file and its log is missing or empty, or if its count is
//   garbled.
// - It's counted if its count is above 0.
// - It's uncounted if it has the .end file.
// - It's damaged if it has a log and no count, as a copy that stopped early would.
// - Otherwise it's new.
fn standing_of(folder: Path) -> Standing {
  // A store that was ever closed is never taken for a new one, and no count above 0 is ignored.
  claim if succeeds {
    match result {
      :new => (last was_ever_closed returned false) and has_no_count()
      :uncounted => (last was_ever_closed returned true) and has_no_count()
      :counted(count) => count > 0 and last read_count returned some(saved) and saved == count
    }
  }

  {
    has_end = was_ever_closed(folder)
    if has_end { check_used_log(folder) }
    match read_count(folder) {
      some(count) if count > 0 => :counted(count)
      _ if has_end => :uncounted
      none if has_log(folder) => fail Problem.damaged("{count_name} is missing")
      else => :new
    }
  } catch io.Error(e) {
    fail Problem.unavailable("{e}")
  }
}

// Returns how many revisions the log has to have.
fn Standing.acknowledged(self) -> Size {
  if self is :counted(count) { count } else { 0 }
}

fn check_none_lost(found: Size, standing: Standing) {
  claim succeeds == (found >= acknowledged_by(standing))

  acknowledged = standing.acknowledged()
  if found < acknowledged {
    fail Problem.damaged("it has {found} of the {acknowledged} revisions that were acknowledged")
  }
}

// Makes sure that there's a count, before a log that has `found` records is opened.
fn start_count(folder: Path, standing: Standing, found: Size) {
  claim before save_count(_, count) {
    (standing is :new and count == 0) or (count == found and sync_log returned _)
  }

  claim if succeeds and standing is :uncounted {
    last save_count(_, count) returned _ and count == found
  }

  match standing {
    // A record of a first load that was killed may never reach the disk, so it isn't counted.
    :new => save_count(folder, 0)
    :uncounted => {
      sync_log(folder)
      save_count(folder, found)
    }
    :counted(_) => {}
  }
}

// It's private like the log, and later saves keep whatever mode its owner gives it.
fn save_count(folder: Path, count: Size) {
  path: Path = "{folder}/{count_name}"
  if io.exists(path) { io.save(path, "{count}\n") } else { io.save_private(path, "{count}\n") }
}

// Returns none if the count's file is missing.
fn read_count(folder: Path) -> Size? {
  path: Path = "{folder}/{count_name}"
  if not io.exists(path) { return none }
  some(parse_count(io.read(path)) else fail Problem.damaged("{count_name} doesn't hold a number"))
}

// The line's end shows that no digit was cut off.
fn parse_count(line: [u8]) -> Size? {
  digits = try line.strip_suffix("\n")
  Size.of(try digits.parse_digits(10))
}

fn was_ever_closed(folder: Path) -> Bool { io.exists("{folder}/{log_name}.end") }

fn has_log(folder: Path) -> Bool { log_files.any(name => io.exists("{folder}/{name}")) }

// The log takes missing or empty files to mean a new store, even if its .end file is there.
fn check_used_log(folder: Path) {
  var size = 0
  for name in log_files {
    size += (io.stat("{folder}/{name}") else fail Problem.damaged("{name} is missing")).size
  }

  if size == 0 { fail Problem.damaged("its log is empty") }
}

spec fn has_no_count() -> Bool {
  last read_count returned none or last read_count returned some(0)
}

spec fn acknowledged_by(standing: Standing) -> Int {
  if standing is :counted(count) { count } else { 0 }
}

spec fn has_all_acknowledged(history: History) -> Bool {
  any standing_of(_) returned standing { history.changes.size >= acknowledged_by(standing) }
}
