import cli
import command/commands { Options }

fn main() -> u8 {
  options = cli.read<Options>("shoreline") catch e { return cli.report(e) }
  commands.run(options) catch failure { return commands.report(failure) }
  0
}
