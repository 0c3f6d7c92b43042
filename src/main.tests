// The tool as a whole. The tests of each subject are in scenes/.
import server/scenarios { CommandResult, run_command, write_file }
import ./scenes/tool {
  expect_nothing_recorded, load_chart, load_photo, output_of, photo_keeps_its_line, refusal,
  revise_biases, with_tool,
}

test "each load is a revision, unless it changes nothing" with scenarios {
  with_tool(() => {
    expect_nothing_recorded()
    expect output_of(load_chart) == "recorded revision 1\n"
    expect run_command(load_photo) == CommandResult { stdout: "recorded revision 2\n" }
    expect output_of(load_chart) == "unchanged at revision 2\n"
    expect output_of("store revisions") == """
      revision,kind,vintage,source,line,year,rows
      1,vintage,t-1934,chart,high-water,1934,2
      2,vintage,air-1978,photo,wet-dry,1978,3

      """
  })
}

test "refusals between good loads leave no trace in the revisions" with scenarios {
  with_tool(() => {
    write_file(
      "photo.csv",
      """
        transect,vintage,source,line,year,proxy_m
        T1,draft, photo ,wet-dry,1978,100
        T2,draft,,,,110

        """,
    )
    expect output_of(load_photo) == "recorded revision 1\n"
    write_file("biases.csv", "source,transect,bias_m\nphoto,T1,12\n")
    expect output_of(revise_biases) == "recorded revision 2\n"

    reload = "store load air-1978 plants.csv --source photo --line vegetation --year 1978"
    write_file("plants.csv", "transect,proxy_m\nT1,70\nT2,82\n")
    expect run_command(reload) == refusal(photo_keeps_its_line)

    mixed = "store load air-2005 mixed.csv --source photo --line wet-dry --year 2005"
    write_file("mixed.csv", "transect,year,proxy_m\nT1,2005,90\nT2,1934,130\n")
    expect run_command(mixed) == refusal("mixed.csv: year: doesn't match --year 2005, on line 3")

    write_file("pasted.csv", "source,transect,bias_m\nphoto,T2,4\nphoto,T1\u{a0},5\n")
    expect run_command("store revise-biases pasted.csv")
      == refusal("pasted.csv: transect: can't hold a no-break space, on line 3")

    write_file("plants.csv", "transect,proxy_m\n")
    expect output_of(reload) == "recorded revision 3\n"
    later = "store load air-1990 later.csv --source photo --line vegetation --year 1990"
    write_file("later.csv", "transect,proxy_m\nT2,75\n")
    expect run_command(later) == refusal(photo_keeps_its_line)

    expect output_of("store revisions") == """
      revision,kind,vintage,source,line,year,rows
      1,vintage,air-1978,photo,wet-dry,1978,2
      2,biases,,,,,1
      3,vintage,air-1978,photo,vegetation,1978,0

      """
  })
}

test "a wrong command line exits with 2" with scenarios {
  with_tool(() => {
    expect run_command("store load a chart.csv --source chart --year 1934").exit_code == 2
    expect run_command("store load a chart.csv --source 'x ' --line wet --year 1934").exit_code == 2
    expect run_command("store rates --line 'wet '").exit_code == 2
  })
}
