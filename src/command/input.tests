type Millimeters = Int where -1_000_000_000_000_000 <= it <= 1_000_000_000_000_000
type Places = Int where 0 <= it <= 20

test "a distance has the same value wherever its exponent puts the point" (
  millimeters: Millimeters,
  places: Places,
) {
  digits = millimeters.abs().zero_pad(places + 1)
  point = digits.size - places
  sign = if millimeters < 0 { "-" } else { "" }
  cell = "{sign}{digits.first_bytes(point)}.{digits.last_bytes(places)}e{places - 3}"
  expect positions("transect,proxy_m\n1,{cell}\n", "chart", "wet-dry", 1934)["1"].units
    == millimeters
  expect biases("source,transect,bias_m\nchart,1,{cell}\n").values()[0].units == millimeters
}
