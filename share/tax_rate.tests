test "a taxable value can be typed with or without its dollar sign and commas" {
  expect read_value(each("2600000", "2,600,000", "$2600000", " $ 2,600,000 ")) == 2_600_000
  expect read_value("1") == 1 and read_value("$999,999,999,999") == 999_999_999_999
}

test "a taxable value is refused unless it's whole dollars, and in range" {
  expect read_value(each("0", "-5", "1,000,000,000,000", "99999999999999999999999")) is none
  expect read_value(each("2,600,000.50", "2.60", "2.600.000", "26,00,000", "lots", "$")) is none
}

test "a taxable value reads back as it's shown" (value: TaxableValue) {
  expect read_value(value_text(value)) == value
}
