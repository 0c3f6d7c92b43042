import ./samples { snapshot_after, vintage }

// The vintages are out of order, and two share a year.
fn mapped() -> Snapshot {
  snapshot_after([
    vintage("spring", "photo", 1978, [("1", 10)]),
    vintage("recent", "survey", 2010, [("1", 4)]),
    vintage("old", "chart", 1934, [("1", 30)]),
    vintage("fall", "photo", 1978, [("1", 9)]),
  ])
}

fn vintages_in(year: Year) -> Text {
  snapshot = mapped()
  observations = all_in(snapshot)
  standing_in(observations, year).map(seen => seen.vintage).join(" ")
}

test "a transect stands where it was last mapped" {
  expect vintages_in(1933) == ""
  expect vintages_in(1934) == "old"
  expect vintages_in(1977) == "old"
  expect vintages_in(1978) == "spring fall"
  expect vintages_in(Int.max_value()) == "recent"
}
