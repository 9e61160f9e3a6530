// The forms that save something and then go away, and how to fill each one in, in Larkspur.
import test_tabs { BrowserTab, css, in_row }
import server/scenarios { wait }

// `field` has what the form sets. Only a line's forms have a `reason_field`.
pub table Form | screen: Str | opener: Str            | button: Str           | field: Str                          | reason_field: Str {
  revision     | "/lines/1"  | "Revise"               | "Save"                | "New figure, in dollars"            | "Why?"
  correction   | "/lines/1"  | "Correct entry 1"      | "Save"                | "New figure, in dollars"            | "What was wrong?"
  line_name    | "/lines/1"  | "Rename"               | "Save"                | "New name"                          | "Why?"
  new_line     | "/budget"   | "Add a line to Roads"  | "Add the line"        | "What's it for?"                    | "Why?"
  packet       | "/packets"  | ""                     | "Issue the packet"    | "A note for the cover, if you like" | ""
  town_name    | "/town"     | "Change name or year"  | "Save"                | "Town's name"                       | ""
  valuation    | "/town"     | "Change taxable value" | "Save"                | "Taxable value, in whole dollars"   | ""
  department   | "/town"     | ""                     | "Save"                | "Department's name"                 | ""
  profile      | "/town"     | ""                     | "Save"                | "Name"                              | ""
  invitation   | "/town"     | "Invite someone"       | "Send the invitation" | "Name"                              | ""
}

// A revision's or a correction's own field takes only an amount, so any text goes in its reason.
pub fn Form.text_field(self) -> Str {
  if self is :revision | :correction { @reason_field } else { @field }
}

// Opens the form and fills it in, with `text` in its `text_field`.
pub fn Form.fill_in(self, tab: BrowserTab, text: Str) {
  match self {
    :packet => {}
    :department => tab.click(css(".departments li:first-child button"))
    :profile => tab.click(in_row("ida@example.com", css("button", text: "Edit")))
    else => tab.click(@opener)
  }

  match self {
    :revision | :correction => tab.type(@field, "9000")
    :new_line => tab.type("Amount, in dollars", "9000")
    :packet => tab.type("Date of the meeting", "2027-03-09")
    :invitation => tab.type("Email", "ann@example.com")
    else => {}
  }

  if self is :line_name | :new_line { tab.type(@reason_field, "It's needed") }
  tab.type(@text_field(), @wording_of(text))
}

// A taxable value has to be a number, so each text stands for one.
pub fn Form.wording_of(self, text: Str) -> Text {
  if self is :valuation { "${text.bytes.sum(it => Int(it)).with_commas()}" } else { Text(text) }
}

pub fn Form.send(self, tab: BrowserTab) {
  tab.click(@button)
  if tab.is_visible("Issue it") { tab.click("Issue it") }
}

// It waits until the page has had an answer, or has given up on one.
pub fn Form.press(self, tab: BrowserTab) {
  @send(tab)
  wait(1m)
}
