// The tool as a whole. The tests of each subject are in scenes/.
import server/scenarios { CommandResult, run_command, write_file }
import ./scenes/tool {
  expect_nothing_recorded, load_chart, load_photo, output_of, photo_keeps_its_line,
  positions_header, refusal, revise_biases, revise_rows, with_tool,
}

test "each load is a revision, unless it changes nothing" with scenarios {
  with_tool(() => {
    expect_nothing_recorded()
    expect output_of(load_chart) == "recorded revision 1\n"
    expect run_command(load_photo) == CommandResult { stdout: "recorded revision 2\n" }
    expect output_of(load_chart) == "unchanged at revision 2\n"
    expect output_of("store revisions") == """
      revision,kind,vintage,source,line,year,rows
      1,vintage,t-1934,chart,high-water,1934,2
      2,vintage,air-1978,photo,wet-dry,1978,3

      """
  })
}

test "files from several programs make one history" with scenarios {
  with_tool(() => {
    write_file("chart.csv", "\u{feff}transect,proxy_m\r\nT2,140.5\r\n\"N,1\",-3\r\nT1,130\r\n")
    expect output_of(load_chart) == "recorded revision 1\n"
    write_file("photo.csv", "transect,proxy_m,,\nT10,90,,\nT2,120.25,,\nT1,110,,")
    expect output_of(load_photo) == "recorded revision 2\n"
    revise_rows("photo,T10,4\nchart,T1,12\nphoto,T2,5\nchart,\"N,1\",2.999\n")
    write_file("biases.csv", "bias_m,transect,source\n10.5,T1,chart\n-15e-1,T2,photo\n0,T2,chart\n")
    expect output_of(revise_biases) == "recorded revision 4\n"
    write_file("photo.csv", "transect,datum_m\nT2,118.750\nT10,94.000\n")
    expect run_command("{load_photo} --distance-column datum_m")
      == refusal("datum_m holds corrected distances; load the raw ones, as in proxy_m")

    expect output_of("store biases") == """
      as_of,source,transect,bias_m
      4,chart,"N,1",2.999
      4,chart,T1,10.500
      4,chart,T2,0.000
      4,photo,T2,-1.500
      4,photo,T10,4.000

      """
    expect output_of("store positions --year 1977 --as-of 3") == """
      {positions_header}
      3,"N,1",corrected,1934,t-1934,chart,high-water,-3.000,2.999,-0.001
      3,T1,corrected,1934,t-1934,chart,high-water,130.000,12.000,142.000
      3,T2,uncorrected,1934,t-1934,chart,high-water,140.500,,
      3,T10,unmapped,,,,,,,

      """
    expect run_command("store rates --as-of 5") == refusal("there's no revision 5; the latest is 4")
  })
}

test "refusals between good loads leave no trace in the revisions" with scenarios {
  with_tool(() => {
    write_file(
      "photo.csv",
      """
        transect,vintage,source,line,year,proxy_m
        T1,draft, photo ,wet-dry,1978,100
        T2,draft,,,,110

        """,
    )
    expect output_of(load_photo) == "recorded revision 1\n"
    write_file("biases.csv", "source,transect,bias_m\nphoto,T1,12\n")
    expect output_of(revise_biases) == "recorded revision 2\n"

    reload = "store load air-1978 plants.csv --source photo --line vegetation --year 1978"
    write_file("plants.csv", "transect,proxy_m\nT1,70\nT2,82\n")
    expect run_command(reload) == refusal(photo_keeps_its_line)

    mixed = "store load air-2005 mixed.csv --source photo --line wet-dry --year 2005"
    write_file("mixed.csv", "transect,year,proxy_m\nT1,2005,90\nT2,1934,130\n")
    expect run_command(mixed) == refusal("mixed.csv: year: doesn't match --year 2005, on line 3")

    write_file("pasted.csv", "source,transect,bias_m\nphoto,T2,4\nphoto,T1\u{a0},5\n")
    expect run_command("store revise-biases pasted.csv")
      == refusal("pasted.csv: transect: can't hold a no-break space, on line 3")

    write_file("plants.csv", "transect,proxy_m\n")
    expect output_of(reload) == "recorded revision 3\n"
    later = "store load air-1990 later.csv --source photo --line vegetation --year 1990"
    write_file("later.csv", "transect,proxy_m\nT2,75\n")
    expect run_command(later) == refusal(photo_keeps_its_line)

    expect output_of("store revisions") == """
      revision,kind,vintage,source,line,year,rows
      1,vintage,air-1978,photo,wet-dry,1978,2
      2,biases,,,,,1
      3,vintage,air-1978,photo,vegetation,1978,0

      """
  })
}

test "a wrong command line exits with 2" with scenarios {
  with_tool(() => {
    expect run_command("store load a chart.csv --source chart --year 1934").exit_code == 2
    expect run_command("store load a chart.csv --source 'x ' --line wet --year 1934").exit_code == 2
    expect run_command("store rates --line 'wet '").exit_code == 2
  })
}
