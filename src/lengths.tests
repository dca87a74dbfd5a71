test "numbers are read as atlases print them" {
  expect read_tenths("7") == 70
  expect read_tenths("12.5") == 125
  expect read_tenths("1,204") == 12_040
  expect read_tenths("99,999.9") == 999_999
}

test "a number that could be misread is refused" {
  expect read_tenths(each("12,5", "1.204", "0,125", "1,2,3", "1,20,", "12.", ".5", ",123")) is none
  expect read_tenths(each("", "1O5", "-4", "+4", "1e3", "100000", "99999999999999999999")) is none
}

test "a printed number reads back" (tenths: Tenths) {
  expect read_tenths(tenths_text(tenths)) == tenths
}

test "miles and kilometers convert both ways" {
  expect Unit.km.show(Figure { tenths: 1000, unit: :miles }.length()) == "160.9 km"
  expect Unit.miles.show(Figure { tenths: 1000, unit: :km }.length()) == "62.1 mi"
  expect Unit.miles.show(Figure { tenths: 1, unit: :km }.length()) == "0.1 mi"
}

test "a unit has several spellings" {
  expect Unit.read(each("mi", "mile", "Miles")) == :miles
  expect Unit.read(each("KM", "kilometre", "kilometres", "kilometer", "kilometers")) == :km
  expect Unit.read("m") is none
}
