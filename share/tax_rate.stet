// The town's taxable value, and the rate at which it raises the taxes.
import ./money { Usd }

// In whole dollars.
pub type TaxableValue = Int where 1 <= it <= 999_999_999_999

// Reads a value as people write it, such as "2600000" or "$2,600,000".
pub fn read_value(typed: Str) -> TaxableValue? {
  if typed.has('.') { return none }
  TaxableValue.of((try money.read_any_size(typed)).units / 100)
}

pub fn value_text(value: TaxableValue) -> Text { "${value.with_commas()}" }

// It keeps the value that it's charged on, so the same figure on another value is another rate.
pub data Rate { per_thousand: Usd, taxable_value: TaxableValue }

// It's rounded up to the cent, since the town can't raise too little.
pub fn Rate.new(taxes: Usd, taxable_value: TaxableValue) -> Rate {
  claim result.taxable_value == taxable_value and result.just_raises(taxes.units)

  if taxes <= 0 { return Rate { per_thousand: 0, taxable_value } }
  cents = (i128(taxes.units) * 1_000 + taxable_value - 1) / taxable_value
  Rate { per_thousand: Usd.units(Int(cents)), taxable_value }
}

// Charged on its value, it raises at least these taxes. Unless it's $0.00, a cent less wouldn't.
pub spec fn Rate.just_raises(self, cents_of_taxes: Int) -> Bool {
  cents = @per_thousand.units
  cents >= 0
    and cents * @taxable_value >= cents_of_taxes * 1_000
    and (cents == 0 or (cents - 1) * @taxable_value < cents_of_taxes * 1_000)
}
