// Amounts of money, as they're saved, typed and shown.

pub type Usd = Decimal(2)

// What one line of the budget may hold. The upper limit catches a slip of the keys.
pub type Amount = Usd where 0 <= it <= 999_999_999.99, "Enter an amount from $0 to $999,999,999.99."

// Reads an amount as people write it, such as "12500", "$12,500" or "12,500.50". A comma that's out
// of place is refused, since "12,50" may have been meant as $12.50.
pub fn read(typed: Str) -> Amount? { Amount.of(try read_any_size(typed)) }

pub fn read_any_size(typed: Str) -> Usd? {
  text = typed.trim()
  (dollars, after_point) = (text.strip_prefix("$") else text).trim().cut('.')
  (groups, cents) = (dollars.split(',').list(), after_point else "0")
  if groups.size > 1 and not (groups[0].size <= 3 and groups[1..].all(it => it.size == 3)) {
    return none
  }

  if not groups.all(it => is_digits(it)) or not is_digits(cents) or cents.size > 2 { return none }
  Usd.read("{dollars.replace(",", "")}.{cents}")
}

fn is_digits(text: Str) -> Bool { not text.is_empty() and text.bytes.all(it => it.is_digit()) }

// Always has the cents, so that it lines up in a column, as in "$12,500.00".
pub fn exact(amount: Usd) -> Text {
  (sign, cents) = (if amount < 0 { "−" } else { "" }, amount.units.abs())
  "{sign}${(cents / 100).with_commas()}.{(cents % 100).zero_pad(2)}"
}

// The same without ".00", for a sentence.
pub fn short(amount: Usd) -> Text {
  text = exact(amount)
  Text(text.strip_suffix(".00") else text)
}

// A rise or a fall, as in "+$1,200" or "−$75.50".
pub fn signed(change: Usd) -> Text {
  if change > 0 { "+{short(change)}" } else { short(change) }
}

// Rounds the size of an amount to three figures. Under $100, it's left as it is.
pub fn rounded(amount: Usd) -> Usd {
  cents = amount.units.abs()
  if cents < 10_000 { return amount.abs() }
  var unit = 100
  while cents / unit >= 1_000 { unit *= 10 }
  Usd.units((cents + unit / 2) / unit * unit)
}

// The rounded size of an amount, as a figure and the word after it, as in ("$4.21", "million").
pub fn in_words(amount: Usd) -> (Text, Text) {
  size = rounded(amount)
  if size < 1_000_000 { return (short(size), "") }
  millions = exact(Usd.units(size.units / 1_000_000))
  (Text(millions.strip_suffix(".00") else (millions.strip_suffix("0") else millions)), "million")
}
