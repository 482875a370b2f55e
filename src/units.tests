test "weights are read in kilograms or tonnes" {
  expect parse_weight(each("9500 kg", "9500kg", "9.5 t", "9.500t", "9500.0 kg")) == 9500
  expect parse_weight("0 kg") == 0
  expect parse_weight("1000000 t") == 1_000_000_000
}

test "a weight that's unclear, fractional or out of range is refused" {
  expect parse_weight(each("", "kg", "9500", "9,500 kg", "9 500 kg", "-5 kg", "+5 kg")) is none
}

test "a weight is never rounded or cut to fit" {
  expect parse_weight(each("0.5 kg", "1.0005 t", "1000000001 kg", "99999999999999999999 t")) is none
}

test "lengths are read in meters, centimeters or millimeters" {
  expect parse_length(each("3.8 m", "3.8m", "380 cm", "3800mm")) == 3800
}

test "a length that's unclear, fractional or out of range is refused" {
  expect parse_length(each("3.8", "3,8 m", "1.2.3 m", "0.5 mm", "10000.001 m", "3 km")) is none
}

test "three digits after a point are unclear in kg, cm and mm, whatever they are" {
  number = each("18.000", "16.500", "0.000", "1200.000", "007.123", ".500", "99999999999999.999")
  expect parse_weight("{number} kg") fails UnclearPoint {}
  expect parse_length("{number} {each("cm", "mm")}") fails UnclearPoint {}
}

test "a point isn't blamed for a number that has another fault" {
  expect parse_weight(each("1.000.000 kg", "1.0.0 kg", "1.00x kg", "-1.000 kg", "1.000")) is none
}

test "a printed length reads back the same" (length: Length) {
  expect parse_length(meters(length)) == length
}

expect meters(12_050) == "12.050 m"
