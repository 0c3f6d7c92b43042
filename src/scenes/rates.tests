// What `rates` answers.
import server/scenarios { run_command, write_file }
import ./tool {
  expect_nothing_recorded, load_chart, load_photo, load_rows, output_of, refusal, revise_rows,
  with_tool,
}

const rates_header = "as_of,transect,basis,line,used,left_out,first_year,last_year,"
  + "net_m,end_point_m_yr,regression_m_yr,std_error_m_yr,r2"

fn record_five_revisions() {
  load_rows("t-1930", "chart", "high-water", 1930, "T1,130\nT2,140.5\nT3,88\nT10,50\n")
  load_rows("air-1980", "photo", "high-water", 1980, "T1,110\nT2,120.25\nT3,97\nT4,60\nT10,50.025")
  load_rows("spring-2010", "lidar", "mhw", 2010, "T1,101\nT2,130\nT3,100\nT4,60\nT5,75\n")
  revise_rows(
    "chart,T1,12\nchart,T3,12\nphoto,T1,3\nphoto,T2,4\nphoto,T3,3\nphoto,T4,0\n"
      + "lidar,T1,0\nlidar,T2,0\nlidar,T3,0\nlidar,T4,0\nlidar,T5,0\n"
  )
  load_rows("autumn-2010", "lidar", "mhw", 2010, "T1,95\nT2,127.5\nT4,59.999\nT5,71\n")
}

test "rates use only corrected positions, at their datum distances" with scenarios {
  with_tool(() => {
    record_five_revisions()
    expect output_of("store rates") == """
      {rates_header}
      5,T1,datum,,4,0,1930,2010,-44.000,-0.550,-0.549,0.048,0.985
      5,T2,datum,,3,1,1980,2010,4.500,0.150,0.150,0.072,0.812
      5,T3,datum,,3,0,1930,2010,0.000,0.000,0.000,0.000,
      5,T4,datum,,3,0,1980,2010,-0.001,0.000,0.000,0.000,0.250
      5,T5,datum,,2,0,2010,2010,,,,,
      5,T10,datum,,0,2,,,,,,,

      """
  })
}

test "a span and a revision choose what a rate uses" with scenarios {
  with_tool(() => {
    record_five_revisions()
    expect output_of("store rates --from 1980 --to 2010 --as-of 4") == """
      {rates_header}
      4,T1,datum,,2,0,1980,2010,-12.000,-0.400,-0.400,,
      4,T2,datum,,2,0,1980,2010,5.750,0.192,0.192,,
      4,T3,datum,,2,0,1980,2010,0.000,0.000,0.000,,
      4,T4,datum,,2,0,1980,2010,0.000,0.000,0.000,,
      4,T5,datum,,1,0,2010,2010,,,,,
      4,T10,datum,,0,1,,,,,,,

      """
  })
}

test "rates on a line use its raw positions, from any source" with scenarios {
  with_tool(() => {
    record_five_revisions()
    expect output_of("store rates --line high-water") == """
      {rates_header}
      5,T1,proxy,high-water,2,2,1930,1980,-20.000,-0.400,-0.400,,
      5,T2,proxy,high-water,2,2,1930,1980,-20.250,-0.405,-0.405,,
      5,T3,proxy,high-water,2,1,1930,1980,9.000,0.180,0.180,,
      5,T4,proxy,high-water,1,2,1980,1980,,,,,
      5,T5,proxy,high-water,0,2,,,,,,,
      5,T10,proxy,high-water,2,0,1930,1980,0.025,0.001,0.001,,

      """
  })
}

test "rates take any year, and quote a name with a comma" with scenarios {
  (earliest, latest) = (Int.min_value(), Int.max_value())
  with_tool(() => {
    load_rows("a", "chart", "wet,dry", earliest, "\"N,1\",-1e12\n")
    load_rows("b", "chart", "wet,dry", latest, "\"N,1\",1e12\n")
    expect output_of("store rates --line wet,dry --from {earliest} --to {latest}") == """
      {rates_header}
      2,"N,1",proxy,"wet,dry",2,0,{earliest},{latest},2000000000000.000,0.000,0.000,,

      """
  })
}

test "a span that runs backward is a wrong command line, even with no store" with scenarios {
  with_tool(() => {
    ran = run_command("store rates --from 1981 --to 1980")
    expect ran.exit_code == 2 and ran.stdout == "" and ran.stderr.contains("--from is later than")
  })
}

test "a line is refused unless it has a position at that revision, in any year" with scenarios {
  with_tool(() => {
    _ = output_of(load_chart)
    _ = output_of(load_photo)
    write_file("photo.csv", "transect,proxy_m\n")
    _ = output_of(load_photo)
    (line, revision) = each(("Wet-dry", 2), ("high-water", 0), ("wet-dry", 1), ("wet-dry", 3))
    expect run_command("store rates --line {line} --as-of {revision}")
      == refusal("no position is on the {line} line at revision {revision}")
    expect output_of("store rates --line wet-dry --to 1977 --as-of 2") == """
      {rates_header}
      2,1,proxy,wet-dry,0,1,,,,,,,
      2,2,proxy,wet-dry,0,1,,,,,,,
      2,10,proxy,wet-dry,0,0,,,,,,,

      """
  })
}

test "rates need a revision that exists" with scenarios {
  with_tool(() => {
    expect_nothing_recorded("store rates")
    _ = output_of(load_chart)
    expect output_of("store rates --as-of 0") == "{rates_header}\n"
    expect run_command("store rates --as-of 2") == refusal("there's no revision 2; the latest is 1")
  })
}
