// The rules that keep a source, and so its biases, on one proxy line.
import server/scenarios { CommandResult, run_command, write_file }
import ./tool {
  expect_refused, load_dune, load_photo, load_rows, output_of, photo_keeps_its_line,
  positions_header, refusal, revise_biases, revise_first, with_tool,
}

test "a source marks one line, so its bias isn't applied to another" with scenarios {
  with_tool(() => {
    _ = output_of(load_photo)
    expect run_command(load_dune) == refusal(
      "source photo marks the wet-dry line in air-1978; give another line its own source"
    )

    // A mistaken line can be mended, and a vintage can be taken back by emptying it.
    expect output_of(load_photo.replace("wet-dry", "swash")) == "recorded revision 2\n"
    write_file("photo.csv", "transect,proxy_m\n")
    expect output_of(load_photo) == "recorded revision 3\n"
    expect output_of(load_dune) == "recorded revision 4\n"
  })
}

test "a source with a bias keeps its line, whatever has become of its vintage" with scenarios {
  // The vintage is left in force, emptied under the other line, or given to another source.
  meanwhile = each(
    "store revisions",
    "store load air-1978 empty.csv --source photo --line vegetation --year 1978",
    "store load air-1978 chart.csv --source chart --line high-water --year 1978",
  )
  other_line = each(load_photo.replace("wet-dry", "vegetation"), load_dune)
  with_tool(() => {
    write_file("empty.csv", "transect,proxy_m\n")
    _ = output_of(load_photo)
    _ = output_of(revise_first)
    _ = output_of(meanwhile)
    expect_refused(other_line, photo_keeps_its_line)
    _ = output_of(other_line.replace("--source photo", "--source plants"))
    _ = output_of(load_photo)
  })
}

test "a source's line is its latest, and is fixed by any bias, even a later 0" with scenarios {
  with_tool(() => {
    _ = output_of(load_photo.replace("wet-dry", "vegetation"))
    _ = output_of(load_photo)
    write_file("photo.csv", "transect,proxy_m\n")
    _ = output_of(load_photo)
    write_file("first.csv", "source,transect,bias_m\nphoto,unmapped,0\n")
    _ = output_of(revise_first)
    expect run_command(load_dune) == refusal(photo_keeps_its_line)
  })
}

test "a source that has a bias, but has never had positions, takes any line" with scenarios {
  with_tool(() => {
    _ = output_of(revise_first)
    write_file("photo.csv", "transect,proxy_m\n")
    _ = output_of(load_photo)
    expect output_of(load_dune) == "recorded revision 3\n"
  })
}

fn revise_with_lines(rows: Str) -> CommandResult {
  write_file("biases.csv", "source,transect,line,bias_m\n{rows}")
  run_command(revise_biases)
}

fn bias_for(line: Str) -> CommandResult {
  refusal("source photo marks the wet-dry line, so it can't take a bias for the {line} line")
}

test "a list with a bias for another line is refused, even if it changes nothing" with scenarios {
  with_tool(() => {
    load_rows("air-1978", "photo", "wet-dry", 1978, "T1,130\nT2,140.5\nT3,90\n")
    expect revise_with_lines("photo,T3,wet-dry,7\nphoto,T1,vegetation,40\n")
      == bias_for("vegetation")
    expect revise_with_lines("photo,T1, wet-dry ,3\nphoto,T2,,-1.25\nchart,T1,high-water,12\n")
      == CommandResult { stdout: "recorded revision 2\n" }
    expect revise_with_lines("photo,T1,vegetation,3\n") == bias_for("vegetation")
    expect output_of("store positions") == """
      {positions_header}
      2,T1,corrected,1978,air-1978,photo,wet-dry,130.000,3.000,133.000
      2,T2,corrected,1978,air-1978,photo,wet-dry,140.500,-1.250,139.250
      2,T3,uncorrected,1978,air-1978,photo,wet-dry,90.000,,

      """
  })
}

test "a list's line column is checked among rows of only commas" with scenarios {
  with_tool(() => {
    _ = output_of(load_photo)
    write_file(
      "biases.csv",
      ",,,\nsource,transect,line,bias_m\nphoto,T1, wet-dry ,3\n,\nphoto,T2,,-1.25\n,,,,,\n",
    )
    expect output_of(revise_biases) == "recorded revision 2\n"
    expect output_of("store biases")
      == "as_of,source,transect,bias_m\n2,photo,T1,3.000\n2,photo,T2,-1.250\n"
    write_file("biases.csv", ",\nsource,transect,line,bias_m\nphoto,T1,vegetation,3\n")
    expect run_command(revise_biases) == bias_for("vegetation")
  })
}

test "every column of a list that's headed line is checked, and no other" with scenarios {
  (headings, cells, refused): (Str, Str, Str?) = each(
    (" line\t,note", "Wet-dry,", "Wet-dry"),
    ("line, line", "wet-dry,dune", "dune"),
    ("line, line", " \t,wet-dry", none),
    ("Line,year", "dune,1934", none),
  )
  with_tool(() => {
    _ = output_of(load_photo)
    write_file("biases.csv", "{headings}, source ,transect,bias_m\n{cells}, photo ,1,3\n")
    expect run_command(revise_biases) == match refused {
      some(line) => bias_for(line)
      none => CommandResult { stdout: "recorded revision 2\n" }
    }
  })
}
