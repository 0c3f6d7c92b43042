// What `biases` and `positions` answer.
import server/scenarios { run_command, write_file }
import ./tool {
  load_chart, load_photo, output_of, positions_header, refusal, revise_first, revise_second,
  with_tool,
}

test "biases are merged, and can be listed as of any revision" with scenarios {
  with_tool(() => {
    expect output_of(revise_first) == "recorded revision 1\n"
    expect output_of(revise_second) == "recorded revision 2\n"
    expect output_of(revise_second) == "unchanged at revision 2\n"
    expect output_of("store biases") == """
      as_of,source,transect,bias_m
      2,chart,1,12.000
      2,photo,1,3.000
      2,photo,2,-1.500
      2,photo,10,4.000

      """
    expect output_of("store biases --as-of 1") == """
      as_of,source,transect,bias_m
      1,chart,1,12.000
      1,photo,2,5.000
      1,photo,10,4.000

      """
    expect output_of("store biases --as-of 0") == "as_of,source,transect,bias_m\n"
    expect run_command("store biases --as-of 3")
      == refusal("there's no revision 3; the latest is 2")
  })
}

fn record_four_revisions() {
  _ = output_of(load_chart)
  _ = output_of(load_photo)
  _ = output_of(revise_first)
  _ = output_of(revise_second)
}

test "positions are corrected by the newest bias alone" with scenarios {
  with_tool(() => {
    record_four_revisions()
    expect output_of("store positions") == """
      {positions_header}
      4,1,corrected,1934,t-1934,chart,high-water,130.000,12.000,142.000
      4,1,corrected,1978,air-1978,photo,wet-dry,110.000,3.000,113.000
      4,2,uncorrected,1934,t-1934,chart,high-water,140.500,,
      4,2,corrected,1978,air-1978,photo,wet-dry,120.250,-1.500,118.750
      4,10,corrected,1978,air-1978,photo,wet-dry,90.000,4.000,94.000

      """
  })
}

test "a year and a revision choose what's seen" with scenarios {
  with_tool(() => {
    record_four_revisions()
    expect output_of("store positions --year 1980 --as-of 3") == """
      {positions_header}
      3,1,uncorrected,1978,air-1978,photo,wet-dry,110.000,,
      3,2,corrected,1978,air-1978,photo,wet-dry,120.250,5.000,125.250
      3,10,corrected,1978,air-1978,photo,wet-dry,90.000,4.000,94.000

      """
    expect output_of("store positions --year 1977 --as-of 2") == """
      {positions_header}
      2,1,uncorrected,1934,t-1934,chart,high-water,130.000,,
      2,2,uncorrected,1934,t-1934,chart,high-water,140.500,,
      2,10,unmapped,,,,,,,

      """
  })
}

test "loading the corrected output again doesn't apply a bias twice" with scenarios {
  with_tool(() => {
    record_four_revisions()
    write_file("photo.csv", output_of("store positions --year 1978"))
    expect output_of(load_photo) == "unchanged at revision 4\n"
  })
}

test "corrected distances can't be loaded as raw ones, even with nothing beside them"
    with scenarios {
  is_cut_down = each(false, true)
  with_tool(() => {
    record_four_revisions()
    whole = output_of("store positions --year 1978")
    write_file("photo.csv", if is_cut_down { "transect,datum_m\n1,113.000\n" } else { whole })
    expect run_command("{load_photo} --distance-column datum_m")
      == refusal("datum_m holds corrected distances; load the raw ones, as in proxy_m")
    expect output_of("store positions --year 1978") == whole
  })
}

test "names that differ only in case or leading zeros don't share a bias" with scenarios {
  with_tool(() => {
    write_file("chart.csv", "transect,proxy_m\nT1,1\nt1,2\nT01,3\n")
    write_file("first.csv", "source,transect,bias_m\nchart,T1,10\nChart,t1,20\n")
    _ = output_of(load_chart)
    _ = output_of(revise_first)
    expect output_of("store positions") == """
      {positions_header}
      2,T1,corrected,1934,t-1934,chart,high-water,1.000,10.000,11.000
      2,T01,uncorrected,1934,t-1934,chart,high-water,3.000,,
      2,t1,uncorrected,1934,t-1934,chart,high-water,2.000,,

      """
  })
}
