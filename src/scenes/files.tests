// Which rows and cells a file may have, and how a bad one is reported.
import server/scenarios { run_command, write_file }
import ./tool {
  expect_refused, load_chart, load_photo, output_of, positions_header, refusal, revise_biases,
  revise_first, with_tool,
}

test "a vintage with one bad row records nothing" with scenarios {
  (contents, message) = each(
    ("transect,proxy_m\n1,5\n1,6\n", "transect 1 has more than one position"),
    (
      "transect,proxy_m\n1,5\n2,\n",
      "proxy_m: must be a number with at most 3 decimal places, on line 3",
    ),
    ("transect,proxy_m\n1,5\n ,6\n", "transect: can't be blank, on line 3"),
    (
      "transect,proxy_m\n1,5.0001\n",
      "proxy_m: must be a number with at most 3 decimal places, on line 2",
    ),
    (
      "transect,proxy_m\n1,1.00001e1\n",
      "proxy_m: must be a number with at most 3 decimal places, on line 2",
    ),
    ("transect,proxy_m\n1,-1e13\n", "proxy_m: must be -1000000000000 to 1000000000000, on line 2"),
    (
      "transect,proxy_m\n1,1000000000000.001\n",
      "proxy_m: must be -1000000000000 to 1000000000000, on line 2",
    ),
    (
      "transect,proxy_m\n1,5,6\n",
      "a row has a different number of cells than the header, on line 2",
    ),
    (
      "transect,datum_m\n1,5\n",
      "proxy_m: there's no column with this name (no field matches 'datum_m'), on line 1",
    ),
    ("", "transect: there's no column with this name, on line 1"),
    ("\n\ntransect\n", "proxy_m: there's no column with this name, on line 3"),
    ("transect,proxy_m,note\n,,\n,,gap\n", "transect: can't be blank, on line 3"),
    ("transect,proxy_m\n , \n", "transect: can't be blank, on line 2"),
    ("transect,proxy_m, proxy_m\n1,5,6\n", " proxy_m: appears twice, on line 2"),
    ("transect,proxy_m,note,note\n1,5,,\n", "two columns have the same name, on line 1"),

    // Of several bad cells, the leftmost is named.
    ("transect, transect,proxy_m\n,1,x\n", "transect: can't be blank, on line 2"),
    ("transect, transect,proxy_m\n1,,x\n", " transect: appears twice, on line 2"),
    ("proxy_m,transect\n1e13,\n", "proxy_m: must be -1000000000000 to 1000000000000, on line 2"),
  )
  with_tool(() => {
    write_file("chart.csv", contents)
    expect_refused(load_chart, "chart.csv: {message}")
  })
}

test "a list with two biases for one source and transect is refused" with scenarios {
  with_tool(() => {
    write_file("twice.csv", "source,transect,bias_m\nphoto,1,4\nchart,1,4\nphoto, 1 ,5\n")
    expect run_command("store revise-biases twice.csv")
      == refusal("twice.csv: source photo has more than one bias on transect 1")
  })
}

test "a list of biases with one bad row records nothing" with scenarios {
  (bad_row, message) = each(
    ("photo,2,", "bias_m: must be a number with at most 3 decimal places"),
    ("photo,2,0.0005", "bias_m: must be a number with at most 3 decimal places"),
    ("photo,2,-1000000000000.001", "bias_m: must be -1000000000000 to 1000000000000"),
    (" ,2,5", "source: can't be blank"),
    ("photo, ,5", "transect: can't be blank"),
  )
  with_tool(() => {
    write_file("bad.csv", "source,transect,bias_m\nphoto,1,4\n{bad_row}\n")
    expect_refused("store revise-biases bad.csv", "bad.csv: {message}, on line 3")
  })
}

fn command_for(file: Str) -> Str {
  if file == "biases.csv" { revise_biases } else { load_photo }
}

const line_break = "a cell can't hold a line break or a lone quote, such as a ditto mark"

test "a file with a line break in a cell or a heading records nothing" with scenarios {
  (file, contents, line) = each(
    ("photo.csv", "transect,note,proxy_m\nT1,cliff,130\nT2,\",140\nT3,\",150\n", 3),
    ("photo.csv", "transect,proxy_m,note\nT1,130,\"\nT2,140,\"cliff, steep\"\n", 2),
    ("photo.csv", "transect,proxy_m,\"field\nnote\"\nT1,130,cliff\n", 1),
    ("photo.csv", "transect,proxy_m\n\n\"T\r1\",130\n", 3),
    (
      "biases.csv",
      "source,transect,bias_m,note\r\n,,,\r\nphoto,T1,1,lidar\r\nphoto,T2,2,\"\r\nphoto,T3,3,\"\r\n",
      4,
    ),
  )
  with_tool(() => {
    write_file(file, contents)
    expect_refused(command_for(file), "{file}: {line_break}, on line {line}")
  })
}

test "a row of only commas is skipped, wherever it is and however many it has" with scenarios {
  contents = each(
    ",\ntransect,proxy_m\nT1,1\n",
    "transect,proxy_m\nT1,1\n,,,\n",
    "\u{feff},,\r\n\r\ntransect,proxy_m,year\r\n,\r\nT1,1,1978\r\n\"\",\"\"",
  )
  with_tool(() => {
    write_file("photo.csv", contents)
    write_file("first.csv", ",,,\nsource,transect,bias_m\n,\nphoto,T1,2\n,,,,,\n")
    expect output_of(load_photo) == "recorded revision 1\n"
    expect output_of(revise_first) == "recorded revision 2\n"
    expect output_of("store positions")
      == "{positions_header}\n2,T1,corrected,1978,air-1978,photo,wet-dry,1.000,2.000,3.000\n"
  })
}

test "a file that has only skipped rows is refused" with scenarios {
  (file, column) = each(("photo.csv", "transect"), ("biases.csv", "source"))
  with_tool(() => {
    write_file(file, "\n,,\n,\n")
    expect run_command(command_for(file))
      == refusal("{file}: {column}: there's no column with this name, on line 1")
  })
}

test "a name with a no-break space refuses its file" with scenarios {
  (file, contents, column) = each(
    ("biases.csv", "source,transect,bias_m\nphoto,2,4\nphoto,T1\u{a0},5\n", "transect"),
    ("biases.csv", "source,transect,bias_m\nphoto,2,4\n\u{a0}photo,T1,5\n", "source"),
    ("photo.csv", "transect,proxy_m\nT1,90\nT\u{a0}2,70\n", "transect"),
    ("photo.csv", "transect,proxy_m\nT1,90\n \u{a0},70\n", "transect"),
  )
  with_tool(() => {
    _ = output_of(revise_first)
    write_file(file, contents)
    expect_refused(command_for(file), "{file}: {column}: can't hold a no-break space, on line 3")
  })
}

test "a row may be longer than the csv package's usual limit of 1 MiB" with scenarios {
  with_tool(() => {
    write_file("chart.csv", "transect,proxy_m,note\n1,5,{"x".repeat(1 << 20)}\n")
    expect output_of(load_chart) == "recorded revision 1\n"
  })
}

// R writes 100000 the first way, and NumPy writes every number the second way.
test "a distance may have an exponent" with scenarios {
  with_tool(() => {
    write_file("chart.csv", "transect,proxy_m\n1,1e+05\n2,1.305000000000000000e+02\n3,15e-1\n")
    write_file("first.csv", "source,transect,bias_m\nchart,2,-1.25E+01\n")
    _ = output_of(load_chart)
    _ = output_of(revise_first)
    expect output_of("store positions") == """
      {positions_header}
      2,1,uncorrected,1934,t-1934,chart,high-water,100000.000,,
      2,2,corrected,1934,t-1934,chart,high-water,130.500,-12.500,118.000
      2,3,uncorrected,1934,t-1934,chart,high-water,1.500,,

      """
  })
}

test "a name with a comma or a quote is written as it was read" with scenarios {
  with_tool(() => {
    write_file("chart.csv", "\u{feff}transect,proxy_m\r\n\"Ré, \"\"N\"\"\",-3\r\n")
    _ = output_of(load_chart)
    expect output_of("store positions")
      == "{positions_header}\n1,\"Ré, \"\"N\"\"\",uncorrected,1934,t-1934,chart,high-water,-3.000,,\n"
  })
}
