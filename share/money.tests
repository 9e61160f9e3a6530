test "an amount can be typed with or without its dollar sign, commas and cents" {
  expect read(each("12500", "12,500", "$12,500", " $ 12,500.00 ", "12500.0")) == Amount.of(12_500)
  expect read("1,234,567.8") == Amount.of(1_234_567.80)
  expect read("0") == Amount.of(0)
}

test "an amount that could mean something else is refused" {
  expect read(each("", "$", "12,50", "1,2345", ",500", "1.005", "1.2.3", "5.", "1e3", "12k"))
    is none
}

test "an amount that's out of range is refused" {
  expect read(each("-5", "+5", "(5)", "1,000,000,000", "99999999999999999999999")) is none
}

test "an amount reads back as it's shown" (amount: Amount) {
  expect read(exact(amount)) == amount and read(short(amount)) == amount
}

test "amounts are shown to the cent" {
  expect exact(1_234_567.05) == "$1,234,567.05" and exact(-0.5) == "−$0.50"
  expect short(1_200) == "$1,200" and short(1_200.10) == "$1,200.10"
  expect signed(75) == "+$75" and signed(-75.5) == "−$75.50" and signed(0) == "$0"
}

test "a headline is rounded to three figures" {
  expect in_words(0.4) == ("$0.40", "") and in_words(123.5) == ("$124", "")
  expect in_words(-42_349.99) == ("$42,300", "") and in_words(42_350) == ("$42,400", "")
  expect in_words(999_499) == ("$999,000", "") and in_words(999_500) == ("$1", "million")
  expect in_words(4_205_000) == ("$4.21", "million") and in_words(4_200_000) == ("$4.2", "million")
  expect in_words(10_000_000) == ("$10", "million") and in_words(120_400_000) == ("$120", "million")
}

test "a rounded figure is within half a percent of the real one" (amount: Amount) {
  expect (rounded(amount) - amount).abs() * 200 <= amount
}
