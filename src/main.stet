import cli
import command/commands { Options }
import server/wal
import storage/store

// The claims on `store.record` cover every write to the log.
claim never uses wal.write except [store.record]
claim never uses wal.open_blocking
claim never uses files except [files.read, store.read, store.record]

fn main() -> u8 {
  options = cli.read<Options>("shoreline") catch e { return cli.report(e) }
  commands.run(options) catch failure { return commands.report(failure) }
  0
}
