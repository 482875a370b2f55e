test "weights are read in kilograms or tonnes" {
  expect parse_weight(each("9500 kg", "9500kg", "9.5 t", "9.500t", "9500.0 kg")) == 9500
  expect parse_weight("0 kg") == 0
  expect parse_weight("1000000 t") == 1_000_000_000
}

test "a weight that's unclear, fractional or out of range is refused" {
  expect parse_weight(each("", "kg", "9500", "9,500 kg", "9 500 kg", "-5 kg", "+5 kg")) is none
}

test "a weight is never rounded or cut to fit" {
  expect parse_weight(each("0.5 kg", "1.0005 t", "1000000001 kg", "99999999999999999999 t")) is none
}

test "lengths are read in meters, centimeters or millimeters" {
  expect parse_length(each("3.8 m", "3.8m", "380 cm", "3800mm")) == 3800
}

test "a length that's unclear, fractional or out of range is refused" {
  expect parse_length(each("3.8", "3,8 m", "1.2.3 m", "0.5 mm", "10000.001 m", "3 km")) is none
}

test "a printed length reads back the same" (length: Length) {
  expect parse_length(meters(length)) == length
}

expect meters(12_050) == "12.050 m"
