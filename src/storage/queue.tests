import system { FakeDisk }

with Fs, Disk, FileInfo, FileControl = FakeDisk.new()

fn create_store() { Fs.files["store/queue"] = [] }

fn wait_to_record() -> Place? {
  take_place(:exclusive, () => io.open_to_write("store/queue"))
}

// Returns how long the query waited, while another task did this.
fn query_during(meanwhile: fn()) -> Duration {
  (_, waited) = tasks.all(meanwhile, () => {
    began = Clock.monotonic()
    _ = lock_to_query("store", "store/queue")
    Clock.monotonic() - began
  })

  waited
}

test "a query waits for the places before its own, and not for later ones" {
  create_store()
  var earlier = wait_to_record()
  waited = query_during(() => {
    _ = tasks.sleep(1s)
    later = wait_to_record()
    _ = earlier.take()
    _ = tasks.sleep(1m)
    expect later is not none
  })

  expect 1s <= waited < 1.1s
}

test "a command that began to wait before the store had its files still gets a place" {
  io.make_folders("store")
  var first_load: io.Lock? = io.lock("store/")
  _ = tasks.all(
    () => {
      _ = tasks.sleep(1s)
      create_store()
      _ = tasks.sleep(2s)
      file = io.open("store/queue")
      expect Disk.lock(file.handle, 1, 1 << 61, :shared) is :failed(:busy)
      _ = first_load.take()
    },
    () => { _ = lock_to_record("store", "store/queue") },
  )
}

test "a query goes on without the queue on a disk that can't lock a file's bytes" {
  create_store()
  Disk.lock.answer_next(:failed(each(:unsupported, :read_only)))
  expect query_during(() => {}) == 0s
}
