// Stores that earlier versions wrote, which hold things that are now refused.
import codec
import server/scenarios { run_command, write_file }
import ./tool {
  load_chart, load_dune, load_photo, output_of, photo_keeps_its_line, positions_header, refusal,
  with_tool,
}

// An earlier version of the program wrote this log. It gave photo biases, two of them under names
// with a no-break space, and then moved it from the wet-dry line to the vegetation line.
const old_log_in_hex: List<Text> = [
  "0a323138343231333439362031200a0a3136303635313431333220313520c13e6f85fc01df301732a3d663e34777",
  "65742d647279486169722d313937384570686f746f624254311aa0860119ba070a0a323036303938393835332037",
  "3920c1839a66821732b33c4570686f746f42543119e02e821732b33c4570686f746f445431c2a0198813821732b3",
  "3c4770686f746fc2a042543119581b0a0a323136303536353231382031353420c13e6f85fc01df301732a3d663e3",
  "4a76656765746174696f6e486169722d313937384570686f746f644254311a701101445431c2a01a80380119ba07",
  "0a0a31333230303036333735203d3233310a",
]

fn write_store(log_in_hex: [Text], end: Str, count: Int) {
  var log = codec.from_hex(log_in_hex.join("")) else panic("that's hex")
  log.grow_to(4096, 0)
  write_file("store/revisions.0", log)
  write_file("store/revisions.1", "\n{"-".repeat(62)}\n")
  write_file("store/revisions.end", end)
  write_file("store/revisions.count", "{count}\n")
}

fn write_old_store() { write_store(old_log_in_hex, "\n538365994 231 4 1 15\n\n", 3) }

test "an old store answers as it did, though it holds what's now refused" with scenarios {
  with_tool(() => {
    write_old_store()
    expect output_of("store revisions") == """
      revision,kind,vintage,source,line,year,rows
      1,vintage,air-1978,photo,wet-dry,1978,1
      2,biases,,,,,3
      3,vintage,air-1978,photo,vegetation,1978,2

      """
    expect output_of("store biases") == """
      as_of,source,transect,bias_m
      3,photo,T1,12.000
      3,photo,T1\u{a0},5.000
      3,photo\u{a0},T1,7.000

      """
    expect output_of("store positions") == """
      {positions_header}
      3,T1,corrected,1978,air-1978,photo,vegetation,70.000,12.000,82.000
      3,T1\u{a0},corrected,1978,air-1978,photo,vegetation,80.000,5.000,85.000

      """
    expect output_of("store positions --year 1980 --as-of 2")
      == "{positions_header}\n2,T1,corrected,1978,air-1978,photo,wet-dry,100.000,12.000,112.000\n"
  })
}

test "in an old store, a source that changed its line keeps the latest" with scenarios {
  with_tool(() => {
    write_old_store()
    expect run_command(load_photo) == refusal(photo_keeps_its_line.replace("wet-dry", "vegetation"))
    expect output_of(load_dune) == "recorded revision 4\n"
  })
}

// An earlier version loaded a position and a bias for a transect whose name is on two lines.
const two_line_log_in_hex: List<Text> = [
  "0a323138343231333439362031200a0a3231353436303736363920313520c13e6f85fc01df301732a3d663e341",
  "6c41614173624354fb4a311ad0fbbb0119d0070a0a3239383339303632313420363520c1839a62821732b33c41",
  "734354fb4a3119e02e0a0a31363435313733303036203d3130300a",
]

test "an old store answers as it did, though a name in it has a line break" with scenarios {
  with_tool(() => {
    write_store(two_line_log_in_hex, "\n2933565335 100 3 1 15\n", 2)
    expect output_of("store positions")
      == "{positions_header}\n2,\"T\n1\",corrected,2000,a,s,l,130.000,12.000,142.000\n"
    expect output_of(load_chart) == "recorded revision 3\n"
  })
}
