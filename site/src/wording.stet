// Phrases that several screens use.
import locale
import time
import ../../share/bidi { isolated }
import ../../share/money { Usd }
import ../../share/totals { Side }
import ../../src/packets { Cover }

pub fn meeting(date: time.Date) -> Text { "{locale.date(date, :month_and_day)} meeting" }

pub fn changes_since(cover: Cover) -> Text {
  if cover.is_up_to_date { return "Up to date" }
  if cover.changes_since == 0 {
    return if cover.is_revalued { "Taxable value changed since" } else { "New headings since" }
  }

  "{cover.changes_since.with_noun("change", "changes")} since"
}

// A total, to the cent. Only taxes can be below $0, and they're never shown that way.
pub fn total(amount: Usd) -> Text {
  if amount < 0 { "{money.exact(-amount)} left over" } else { money.exact(amount) }
}

// The same, for where nothing else says that it's taxes.
pub fn taxes(amount: Usd) -> Text {
  if amount < 0 { total(amount) } else { "{total(amount)} to be raised by taxes" }
}

// A line's name, for where nothing else says which side it's on.
pub fn line_name(name: Str, side: Side) -> Text {
  if side is :revenue { "{isolated(name)} (revenue)" } else { isolated(name) }
}

// The class that colors a rise or a fall.
pub fn direction(difference: Usd) -> Literal {
  if difference > 0 { "up" } else if difference < 0 { "down" } else { "level" }
}
