test "an allowance is a percentage or a distance" {
  expect Allowance.read("2.5%") == :thousandths(25)
  expect Allowance.read(each("3mi", "3 miles")) == :fixed(Figure { tenths: 30, unit: :miles })
  expect Allowance.read(each("5", "%", "-5%", "5m", "é", "")) is none
}

test "an allowance reads back" (allowance: Allowance) {
  expect Allowance.read("{allowance}") == allowance
}

test "a difference of exactly the allowance is allowed" {
  expect not Allowance.thousandths(50).is_exceeded(1050, 1000)
  expect Allowance.thousandths(50).is_exceeded(1051, 1000)
  one_km = Allowance.fixed(Figure { tenths: 10, unit: :km })
  expect not one_km.is_exceeded(10_000_007, 7) and one_km.is_exceeded(10_000_008, 7)
}

test "a leg's limit is a distance above 0" {
  expect LegLimit.read(each("0.1km", "0.1 kilometers"))?.figure == Figure { tenths: 1, unit: :km }
  expect LegLimit.read(each("5%", "0%", "0", "0mi", "0.0km", "150", "-5mi", "")) is none
}

test "a leg's limit reads back" (limit: LegLimit) { expect LegLimit.read("{limit}") == limit }
