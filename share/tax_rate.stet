// The town's taxable value, and the rate at which it raises the taxes.
import ./money { Usd }

// In whole dollars.
pub type TaxableValue = Int where 1 <= it <= 999_999_999_999

// Reads a value as people write it, such as "2600000" or "$2,600,000".
pub fn read_value(typed: Str) -> TaxableValue? {
  if typed.has('.') { return none }
  TaxableValue.of((try money.read_any_size(typed)).units / 100)
}

pub fn value_text(value: TaxableValue) -> Text { "${value.with_commas()}" }
