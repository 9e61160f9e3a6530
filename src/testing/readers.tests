// What a screen shows, read back as text for a test to compare.
import test_tabs { BrowserTab, css }

// All that the page says of a save.
pub fn messages(tab: BrowserTab) -> Text {
  tab.texts(css(".form-error, .field-error, #notices, [data-kind=warning]")).join(" ")
}

// ## Totals and packets

// The big figure with its lead, and then the three totals.
pub fn totals_shown(tab: BrowserTab, within: Str = "main") -> List<Text> {
  [tab.texts(css("{within} .big-taxes > *")).join(" ")]
    + tab.texts(css("{within} .three-totals div > *")).chunks(2).map(cells => cells.join(" "))
}

pub fn rate_lines(tab: BrowserTab) -> List<Text> { tab.texts(css(".three-totals + .tax-rate")) }

pub fn printed_rows(tab: BrowserTab) -> List<Text> {
  tab.texts(css(".line > span")).chunks(2).map(cells => cells.join(" "))
}

// ## A staircase

pub fn chosen_view(tab: BrowserTab) -> List<Text> {
  tab.texts(css(".measures [aria-pressed='true']"))
}

pub fn headline(tab: BrowserTab) -> Text { tab.texts(css(".verdict > *, .asides")).join(" | ") }

// The list, from the packet's figure down.
pub fn stairs_shown(tab: BrowserTab) -> Text {
  tab.texts(css(".landing strong, .marker, .step .difference, .running")).join(" | ")
}

pub fn sum_shown(tab: BrowserTab) -> List<Text> {
  tab.texts(css(".sum dl div > *")).chunks(2).map(cells => cells.join(" "))
}

// ## Its markups

pub fn markup_rows(tab: BrowserTab) -> List<Text> {
  tab.texts(css("tbody td")).chunks(5).map(cells => cells.join(" | "))
}

// Each heading, and the first cell of the row under it.
pub fn groups_shown(tab: BrowserTab) -> List<Text> {
  tab.texts(css(".group th, .group + tr td:first-child")).chunks(2).map(it => it.join(": "))
}
