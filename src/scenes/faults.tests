// Crashes, failing disks, commands that run at once, and damaged stores.
import server/scenarios {
  CommandResult, check_all_or_nothing, check_concurrent, run_command, write_file,
}
import ./tool {
  load_chart, load_dune, load_photo, output_of, revise_first, revise_second, with_tool,
}

const reads: List<Text> = ["store revisions", "store positions"]

// The log notes its length here as it closes. The note holds no data, and if the disk fails just
// then, it's left missing or out of date.
const length_note: List<Text> = ["store/revisions.end"]

test "whatever fails, a revision is recorded whole or not at all" with scenarios {
  set_time_limit(120s)
  command = each(load_photo, revise_second)
  with_tool(() => {
    _ = output_of(load_chart)
    _ = output_of(revise_first)
    check_all_or_nothing(command, reads: reads, ignored_files: length_note)
  })
}

test "whatever fails, a new store has its first revision or none" with scenarios {
  set_time_limit(120s)
  with_tool(() => check_all_or_nothing(load_chart, reads: reads, ignored_files: length_note))
}

table Concurrent | arguments: Str {
  load           | load_photo
  revise         | revise_first
  query          | "store positions"
}

test "two commands at once act as if one ran after the other" with scenarios {
  set_time_limit(120s)
  (first, second) = (each(Concurrent.all), each(Concurrent.all))
  has_store = each(false, true)
  with_tool(() => {
    if has_store { _ = output_of(load_chart) }
    check_concurrent(first.arguments, second.arguments, reads: reads)
  })
}

test "two loads at once can't give a source two lines" with scenarios {
  set_time_limit(120s)
  with_tool(() => {
    _ = output_of(load_chart)
    check_concurrent(load_photo, load_dune, reads: reads)
  })
}

test "a bias and a change of line at once act as if one came first" with scenarios {
  set_time_limit(120s)
  with_tool(() => {
    _ = output_of(load_photo)
    other_line = load_photo.replace("wet-dry", "vegetation")
    check_concurrent(revise_first, other_line, reads: reads)
  })
}

test "a bias for a line and a move to another at once act as if one came first" with scenarios {
  set_time_limit(120s)
  with_tool(() => {
    _ = output_of(load_photo)
    write_file("first.csv", "source,transect,line,bias_m\nphoto,1,wet-dry,3\n")
    other_line = load_photo.replace("wet-dry", "vegetation")
    check_concurrent(revise_first, other_line, reads: reads)
  })
}

test "rates that run while biases are revised see all of them or none" with scenarios {
  set_time_limit(120s)
  with_tool(() => {
    _ = output_of(load_chart)
    _ = output_of(load_photo)
    _ = output_of(revise_first)
    check_concurrent("store rates", revise_second, reads: reads)
  })
}

test "a store that can't be used exits with 3, and isn't taken for an empty one" with scenarios {
  command = each(load_chart, "store positions", "store rates")
  with_tool(() => {
    write_file("store", "not a folder")
    ran = run_command(command)
    expect ran.exit_code == 3 and ran.stdout == "" and ran.stderr.contains("can't use the store")
  })
}

fn expect_damaged(command: Str) {
  ran = run_command(command)
  expect ran.exit_code == 3 and ran.stdout == "" and ran.stderr.contains("the store is damaged")
}

// If the last revision were dropped quietly, its number would go to some other change.
test "damage to the last revision is reported, and nothing is written over it" with scenarios {
  is_cut_short = each(false, true)
  with_tool(() => {
    _ = output_of(load_chart)
    _ = output_of(load_photo)
    var log = scenarios.read_file_bytes("store/revisions.0") else panic("the log is there")
    at = log.find_bytes("air-1978") else panic("the vintage is in the log")
    if is_cut_short { log.truncate(at) } else { log[at] = 'x' }
    write_file("store/revisions.0", log)
    for command in ["store positions", revise_first, "store revisions"] { expect_damaged(command) }

    expect_damaged("store rates")

    expect scenarios.read_file_bytes("store/revisions.0") == log
  })
}

test "a store that has lost its log isn't taken for a new one" with scenarios {
  with_tool(() => {
    _ = output_of(load_chart)
    scenarios.remove_file("store/revisions.0")
    scenarios.remove_file("store/revisions.1")
    damaged = CommandResult {
      exit_code: 3,
      stderr: "shoreline: the store is damaged: revisions.0 is missing\n",
    }

    expect run_command("store positions") == damaged
    expect run_command(load_photo) == damaged
  })
}

test "a store whose log files were emptied isn't taken for a new one" with scenarios {
  command = each("store positions", load_photo)
  with_tool(() => {
    _ = output_of(load_chart)
    write_file("store/revisions.0", "")
    write_file("store/revisions.1", "")
    expect_damaged(command)
  })
}

test "a copy that stopped partway through the log isn't taken for a store" with scenarios {
  command = each("copy revisions", "copy revise-biases first.csv")
  with_tool(() => {
    _ = output_of(load_chart)
    _ = output_of(load_photo)
    log = scenarios.read_file_bytes("store/revisions.0") else panic("the log is there")
    at = log.find_bytes("air-1978") else panic("the vintage is in the log")
    write_file("copy/revisions.0", log[..at])
    expect_damaged(command)
  })
}
