test "a taxable value can be typed with or without its dollar sign and commas" {
  expect read_value(each("2600000", "2,600,000", "$2600000", " $ 2,600,000 ")) == 2_600_000
  expect read_value("1") == 1 and read_value("$999,999,999,999") == 999_999_999_999
}

test "a taxable value is refused unless it's whole dollars, and in range" {
  expect read_value(each("0", "-5", "1,000,000,000,000", "99999999999999999999999")) is none
  expect read_value(each("2,600,000.50", "2.60", "2.600.000", "26,00,000", "lots", "$")) is none
}

test "a taxable value reads back as it's shown" (value: TaxableValue) {
  expect read_value(value_text(value)) == value
}

test "a rate is rounded up, unless it comes to an exact cent" {
  expect Rate(10_749.50, 2_600_000).per_thousand == 4.14
  expect Rate(10_749.50, 1_074_950).per_thousand == 10
  expect Rate(10_749.51, 1_074_950).per_thousand == 10.01
  expect Rate(0.01, 999_999_999_999).per_thousand == 0.01
}

test "with nothing to raise, or money left over, the rate is $0.00" {
  expect Rate(each(0, -0.01, -25_250.50), each(1, 2_600_000)).per_thousand == 0
}
