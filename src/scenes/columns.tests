// The columns that a load chooses, and a file's own source, line and year columns.
import server/scenarios { run_command, write_file }
import ./tool {
  expect_refused, load_chart, load_photo, output_of, positions_header, refusal, revise_first,
  with_tool,
}

const gis_columns = "--transect-column TransectID --distance-column Distance"

test "files load under their own headings, which aren't recorded" with scenarios {
  with_tool(() => {
    write_file(
      "chart.csv",
      "OBJECTID, TransectID ,Uncertainty,Distance\n1,T1,4.4,130\n2,T2,4.4,140.5\n",
    )
    expect output_of("{load_chart} {gis_columns}") == "recorded revision 1\n"
    write_file("chart.csv", "transect,proxy_m,ID\nx,140.500,T2\nx,1.3e2,T1\n")
    expect output_of("{load_chart} --transect-column ID") == "unchanged at revision 1\n"
    write_file("photo.csv", "transect,proxy_m,Dist (m)\nT1,999,110\nT2,n/a,120.25\n")
    expect output_of("{load_photo} --distance-column 'Dist (m)'") == "recorded revision 2\n"

    write_file("photo.csv", "transect,proxy_m,Offset_m\nT1,1,2\n")
    expect run_command("{load_photo} --distance-column offset_m") == refusal(
      "photo.csv: offset_m: there's no column with this name (no field matches 'Offset_m'), on line 1"
    )
    write_file("photo.csv", "TransectID,Distance\nT1,110\nT2,120.2501\n")
    expect run_command("{load_photo} {gis_columns}")
      == refusal("photo.csv: Distance: must be a number with at most 3 decimal places, on line 3")

    write_file("first.csv", "source,transect,bias_m\nchart,T1,12\nphoto,T1,3\n")
    expect output_of(revise_first) == "recorded revision 3\n"
    expect output_of("store positions") == """
      {positions_header}
      3,T1,corrected,1934,t-1934,chart,high-water,130.000,12.000,142.000
      3,T1,corrected,1978,air-1978,photo,wet-dry,110.000,3.000,113.000
      3,T2,uncorrected,1934,t-1934,chart,high-water,140.500,,
      3,T2,uncorrected,1978,air-1978,photo,wet-dry,120.250,,

      """
  })
}

test "a chosen column is read among rows of only commas and quoted notes" with scenarios {
  with_tool(() => {
    write_file(
      "photo.csv",
      ",,\n\n,\ntransect,Dist,note\nT1,130,\"cliff, 12\"\" post\"\n,\nT2,140.5,\n,,,,\nT3,90,\n",
    )
    expect output_of("{load_photo} --distance-column Dist") == "recorded revision 1\n"
    expect output_of("store positions") == """
      {positions_header}
      1,T1,uncorrected,1978,air-1978,photo,wet-dry,130.000,,
      1,T2,uncorrected,1978,air-1978,photo,wet-dry,140.500,,
      1,T3,uncorrected,1978,air-1978,photo,wet-dry,90.000,,

      """
  })
}

test "a file under its own headings is refused in its own words" with scenarios {
  (contents, message) = each(
    ("transect,proxy_m\n1,5\n", "TransectID: there's no column with this name, on line 1"),
    ("TransectID,proxy_m\n", "Distance: there's no column with this name, on line 1"),
    ("TransectID,Distance,transect\n ,5,T1\n", "TransectID: can't be blank, on line 2"),
    ("TransectID,Distance,proxy_m\n,,\n,,5\n", "TransectID: can't be blank, on line 3"),
    ("TransectID,Distance\nT\u{a0}1,5\n", "TransectID: can't hold a no-break space, on line 2"),
    (
      "TransectID, Distance\t\n1,1e13\n",
      "Distance: must be -1000000000000 to 1000000000000, on line 2",
    ),
    ("TransectID,Distance,transect\n1,5,a\n1,6,b\n", "transect 1 has more than one position"),
    ("TransectID,Distance, Distance\n1,5,6\n", "two columns have the same name, on line 1"),
    ("TransectID,Distance,year\n1,5,1978\n", "year: doesn't match --year 1934, on line 2"),
  )
  with_tool(() => {
    write_file("chart.csv", contents)
    expect_refused("{load_chart} {gis_columns}", "chart.csv: {message}")
  })
}

test "a missing column's message lists the first three headings that weren't used" with scenarios {
  (headings, listed): (Text, Text) = each(
    ("transect,Distance, a ,proxy_m,", "' a ' or ''"),
    ("a\tb", `'a\u{9}b'`),
    ("a,b,c", "'a' or 'b' or 'c'"),
    ("a,b,c,d", "'a' or 'b' or 'c' or some more"),
    ("é".repeat(41), "'{"é".repeat(40)}'"),
  )
  with_tool(() => {
    write_file("chart.csv", "{headings}\n")
    expect_refused(
      "{load_chart} {gis_columns}",
      "chart.csv: TransectID: there's no column with this name (no field matches {listed}), on line 1",
    )
  })
}

test "a blank or padded heading, or one for both columns, is a wrong command line" with scenarios {
  (options, words) = each(
    ("--transect-column ''", "--transect-column"),
    ("--transect-column ' ID'", "--transect-column"),
    ("--distance-column ' '", "--distance-column"),
    ("--distance-column 'proxy_m '", "--distance-column"),
    ("--transect-column proxy_m", "one column"),
    ("--distance-column transect", "one column"),
    ("--transect-column ID --distance-column ID", "one column"),
  )
  with_tool(() => {
    ran = run_command("{load_chart} {options}")
    expect ran.exit_code == 2 and ran.stdout == "" and ran.stderr.contains(words)
  })
}

test "load's help describes both column options" with scenarios {
  with_tool(() => {
    help = output_of("store load --help")
    expect help.contains("--transect-column HEADING  the column that holds the transects")
    expect help.contains("--distance-column HEADING  the column that holds the distances")
  })
}

test "a file whose own columns contradict the options records nothing" with scenarios {
  (contents, column, option, line) = each(
    ("transect,source,year,proxy_m\nT1,chart,1934,130\n", "source", "photo", 2),
    ("transect,source,proxy_m\nT1,Photo,130\n", "source", "photo", 2),
    ("transect,proxy_m,line\nT1,90,wet-dry\nT2,70,vegetation\n", "line", "wet-dry", 3),
    ("transect,year,proxy_m\nT1,1978,90\nT2,1934,130\n", "year", "1978", 3),
    ("transect,year,proxy_m\nT1,1978,90\nT1,1934,130\n", "year", "1978", 3),
    ("transect,year,proxy_m\nT1,1978.5,90\n", "year", "1978", 2),
    ("transect,year,proxy_m\nT1,1978.0,90\n", "year", "1978", 2),
    ("transect,year,proxy_m\nT1,c. 1978,90\n", "year", "1978", 2),
    ("transect,year,proxy_m\nT1,99999999999999999999,90\n", "year", "1978", 2),
    ("transect,year,proxy_m, year\nT1,1978,90,1934\n", "year", "1978", 2),
    (",,\ntransect,proxy_m,year\nT1,120,1978\n,\nT2,131,1934\n", "year", "1978", 5),
    ("\u{feff}year,transect,proxy_m\r\n\r\n,,\r\n,\"T,1\",9\r\n1934,T2,9", "year", "1978", 5),
  )
  with_tool(() => {
    write_file("photo.csv", contents)
    expect_refused(
      load_photo,
      "photo.csv: {column}: doesn't match --{column} {option}, on line {line}",
    )
  })
}

test "a file's own columns may agree with the options, or be blank" with scenarios {
  with_tool(() => {
    write_file(
      "photo.csv",
      """
        transect,vintage,source,line,year,proxy_m
        T1,draft, photo ,wet-dry,1978,100
        T2,draft,,,,110
        T3,draft, ,\t,+01978,120
        """,
    )
    expect output_of(load_photo) == "recorded revision 1\n"
    expect output_of("store positions") == """
      {positions_header}
      1,T1,uncorrected,1978,air-1978,photo,wet-dry,100.000,,
      1,T2,uncorrected,1978,air-1978,photo,wet-dry,110.000,,
      1,T3,uncorrected,1978,air-1978,photo,wet-dry,120.000,,

      """
  })
}

// Whether each cell may stand under the heading source, line or year, given load_photo's options.
table ExtraCell | cell: Str   | fits: Str {
  empty         | ""          | "source line year"
  blank         | " \t"       | "source line year"
  source        | " photo"    | "source"
  line          | "wet-dry\t" | "line"
  year          | "1978"      | "year"
  padded_year   | " 01978 "   | "year"
  other_year    | "1934"      | ""
  other_name    | "chart"     | ""
}

table ExtraColumn | heading: Str | is_checked: Bool {
  source          | "source"     | true
  line            | "line "      | true
  year            | "year"       | true
  padded_year     | "\tyear"     | true
  vintage         | "vintage"    | false
}

type ExtraRows = List<[ExtraCell; 2]> where it.size <= 3

test "a file is refused just if a row contradicts an option, and the first such cell is named" (
  columns: [ExtraColumn; 2],
  rows: ExtraRows,
) with scenarios {
  if columns[0] == columns[1] { return }  // No file may repeat a heading.
  var contents = "{columns[0].heading},transect,proxy_m,{columns[1].heading}\n"
  var faults = List<(Text, Int)>()
  for index, row in rows {
    contents.add("{row[0].cell},T{index},5,{row[1].cell}\n")
    for at, column in columns {
      name = column.heading.trim()
      if column.is_checked and not row[at].fits.contains(name) { faults.push((name, index + 2)) }
    }
  }

  with_tool(() => {
    write_file("photo.csv", contents)
    ran = run_command(load_photo)
    if faults.first() is some((name, line)) {
      expect ran.exit_code == 1 and ran.stdout == ""
      expect ran.stderr.contains(": {name}: ") and ran.stderr.ends_with("on line {line}\n")
    } else {
      expect ran.exit_code == 0 and ran.stdout == "recorded revision 1\n"
    }
  })
}

test "a source, line or year column is checked even if it's chosen" with scenarios {
  with_tool(() => {
    write_file("chart.csv", "line,proxy_m\nT1,5\n")
    expect run_command("{load_chart} --transect-column line")
      == refusal("chart.csv: line: doesn't match --line high-water, on line 2")
  })
}
