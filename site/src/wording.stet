// Phrases that several screens use.
import locale
import time
import ../../share/money { Usd }

pub fn meeting(date: time.Date) -> Text { "{locale.date(date, :month_and_day)} meeting" }

pub fn changes_since(count: Int) -> Text {
  if count == 0 { "Up to date" } else { "{count.with_noun("change", "changes")} since" }
}

// The class that colors a rise or a fall.
pub fn direction(difference: Usd) -> Literal {
  if difference > 0 { "up" } else if difference < 0 { "down" } else { "level" }
}
