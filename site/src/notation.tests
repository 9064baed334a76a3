test "a chainage reads back as it's written" (position: Chainage) {
  expect read_chainage(chainage(position)) == position
}

test "a chainage can be written in several ways" {
  expect chainage(128_005_040) == "DK128+005.040"
  expect read_chainage(each("DK128+005.040", "k128+5.04", "128+005.040", "128005.04"))
    == 128_005_040
  expect read_chainage(
    each("", "DK+5", "DK128+1000", "DK128+5.0001", "-4", "DK-1+5", "1e3", "DK1+-5")
  ) is none
}

test "a length is in millimetres, or in metres if it has a point" {
  expect read_length(each("32610", "32,610", "32.61", "32.610")) == 32_610
  expect read_length(each("", "32", "32,61", "32610.5", "32.6105", "-32610", "32 m")) is none
}

test "a shift is read as it's typed, with either minus sign" {
  for shift in -500..=500 {
    for typed in ["{shift}", signed(shift)] { expect read_shift(typed) == Shift(shift) }
  }

  expect read_shift(each("", "501", "-501", "2.5", "3 mm", "--3")) is none
}

test "a date starts with its year" {
  expect read_date(each("2027-03-09", "2027/3/9", "2027.3.9")) == Date.of(2027, 3, 9)
  expect read_date(each("9/3/2027", "27-03-09", "2027-02-30", "2027-03", "")) is none
}

expect [signed(4), signed(0), signed(-1200)] == ["+4", "0", "−1,200"]
expect [shift(4), shift(0), shift(-3)] == ["4 mm ahead", "centred", "3 mm back"]
