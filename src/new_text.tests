// A new reason or name has something in it to read, and a new name has no direction controls.
import calls { CallError, Edit, Seen }
import test_tabs { BrowserTab, css }
import server/scenarios
import ./account { signed_in }
import ./lines
import ./main { play }
import ./people { Profile }
import ./register
import ./testing/acts { figure_of, rename, rename_department, revise, set_name }
import ./testing/larkspur { play_in_larkspur, roads, salt }
import ./town { Details }

with scenarios

const reason_advice = "Give a reason with at least one letter or digit."
const name_advice = "Enter a name with at least one letter or digit."

fn needs_reason(error: CallError) -> Bool {
  error.message == reason_advice and error.field == "reason"
}

fn needs_name(error: CallError) -> Bool { error.message == name_advice and error.field == "name" }

test "a reason or a line's name needs a letter or a digit that shows, in any script" {
  play_in_larkspur(:spending_only, cast => {
    for reason in ["\u{200e}", "\u{3164}", "\u{2800}", "..."] {
      expect revise(cast.hal, salt, 9_000, reason) fails e and needs_reason(e)
    }

    revise(cast.hal, salt, 9_000, "除雪")
    expect cast.hal.send(Server.lines.add(roads, "\u{200e}", 1, "New")) fails e and needs_name(e)
    _ = cast.hal.send(Server.lines.add(roads, "911", 1, "New"))
  })
}

test "Hal is told beside the field what his reason needs" with test_tabs {
  play_in_larkspur(:spending_only, cast => {
    tab = cast.hal.open_tab("/lines/{salt}")
    tab.click("Revise")
    tab.type("New figure, in dollars", "9000")
    tab.type("Why?", "\u{200e}")
    tab.click("Save")
    expect tab.texts(css(".field-error")) == [reason_advice]
    expect tab.attribute("Why?", "aria-invalid") == "true"
    expect figure_of(cast.cora, salt).amount == 10_000
  })
}

test "every other place that takes a name or a reason asks the same" {
  unseen = each("\u{200e}", "\u{a0}\u{3164}", "?!")
  play_in_larkspur(:spending_only, cast => {
    (clerk, seen) = (copy cast.clerk, Seen.of(figure_of(cast.clerk, salt)))
    expect clerk.send(Server.lines.add(roads, "Sand", 1, unseen)) fails e and needs_reason(e)
    expect clerk.send(Server.lines.revise(seen, 1, unseen, some(1))) fails e and needs_reason(e)
    expect clerk.send(Server.lines.rename(seen, "Sand", unseen)) fails e and needs_reason(e)

    expect rename(clerk, salt, unseen) fails e and needs_name(e)
    expect clerk.send(Server.town.add_department(unseen)) fails e and needs_name(e)
    expect rename_department(clerk, roads, "Roads", unseen) fails e and needs_name(e)
    expect set_name(clerk, "hal", unseen) fails e and needs_name(e)
    ann = Profile { name: unseen, role: :council }
    expect clerk.send(Server.people.invite("ann@example.com", ann)) fails e and needs_name(e)
    was = Details { name: "Larkspur", budget_year: 2028 }
    expect clerk.send(Server.town.change(Edit.of(was, Details { ..was, name: unseen }))) fails e
      and needs_name(e)
  })
}

// ## Characters that set the direction of text

const afresh_advice =
  "That name has a hidden character that turns text around. Please type the name afresh."

fn needs_typing_afresh(error: CallError) -> Bool {
  error.message == afresh_advice and error.field == "name"
}

test "a blank Braille cell, or a name that's typed backwards, can't pass for another name" {
  play_in_larkspur(:both_sides, cast => {
    (hal, clerk) = (copy cast.hal, copy cast.clerk)
    expect hal.send(Server.lines.add(roads, "Salt\u{2800}", 1, "Again")) fails e
      and e.message == "This department already has a line with that name."
    expect hal.send(Server.lines.add(roads, "\u{202e}tlaS\u{202c}", 1, "Again")) fails e
      and needs_typing_afresh(e)
    expect rename(hal, salt, "Grit\u{202e}") fails e and needs_typing_afresh(e)
    expect set_name(clerk, "clerk", "Hal\u{2800}") fails e and e.message.contains("is taken")
    expect set_name(clerk, "clerk", "\u{202e}laH\u{202c}") fails e and needs_typing_afresh(e)
    expect clerk.send(Server.town.add_department("Parks\u{2067}")) fails e
      and needs_typing_afresh(e)
    was = Details { name: "Larkspur", budget_year: 2028 }
    expect clerk.send(Server.town.change(Edit.of(was, Details {
      ..was,
      name: "Lark\u{2067}",
    }))) fails e and needs_typing_afresh(e)

    expect clerk.send(Server.register.newest_first()).size == 4
    expect hal.send(Server.lines.add(roads, "מלח", 1, "In Hebrew")) succeeds
  })
}

const controls = [
  "\u{202a}",
  "\u{202b}",
  "\u{202c}",
  "\u{202d}",
  "\u{202e}",
  "\u{2066}",
  "\u{2067}",
  "\u{2068}",
  "\u{2069}",
]

test "each of those characters is refused wherever a name is given, and its neighbors aren't" {
  play_in_larkspur(:both_sides, cast => {
    (clerk, was) = (copy cast.clerk, Details { name: "Larkspur", budget_year: 2028 })
    for name in controls.flat_map(it => ["{it}Ann", "A{it}nn", "Salt{it}"].list()) {
      expect clerk.send(Server.lines.add(roads, name, 1, "New")) fails e and needs_typing_afresh(e)
      expect rename(clerk, salt, name) fails e and needs_typing_afresh(e)
      expect clerk.send(Server.town.add_department(name)) fails e and needs_typing_afresh(e)
      expect rename_department(clerk, roads, "Roads", name) fails e and needs_typing_afresh(e)
      expect set_name(clerk, "hal", name) fails e and needs_typing_afresh(e)
      ann = Profile { name, role: :council }
      expect clerk.send(Server.people.invite("ann@example.com", ann)) fails e
        and needs_typing_afresh(e)
      expect clerk.send(Server.town.change(Edit.of(was, Details { ..was, name }))) fails e
        and needs_typing_afresh(e)
    }

    for i, neighbor in ["\u{2029}", "\u{202f}", "\u{2065}", "\u{206a}", "\u{200f}"] {
      expect rename(clerk, salt, "Salt{neighbor}{i}") succeeds
    }

    // Only names are held to this.
    expect revise(clerk, salt, 9_000, "A new quote{controls.join("")}") succeeds
  })
}

// ## In each form that takes a name

type Fault = nothing_to_read | direction_control

test "each form says beside its field what's wrong with a name, and takes the next" with test_tabs {
  fault = each(Fault.all)
  play(() => {
    office = signed_in("clerk").open_tab("/")
    office.type("Budget year", "2028")
    mend_name(office, fault, "Town's name", "Larkspur")
    office.click("Town")
    mend_name(office, fault, "New department", "Roads")
    office.click("Rename Roads")

    // It's the only field.
    mend_name(office, fault, "Department's name", "Streets", shown_as: ".form-error")
    office.click("Change name or year")
    mend_name(office, fault, "Town's name", "Larkspur Falls")
    office.click("Edit Finance clerk")
    mend_name(office, fault, "Name", "Grace")
    office.click("Invite someone")
    office.type("Email", "ann@example.com")
    mend_name(office, fault, "Name", "Ann")
    office.click("Budget")
    office.click("Add a line to Streets")
    office.type("Amount, in dollars", "1")
    office.type("Why?", "It's needed")
    mend_name(office, fault, "What's it for?", "Salt")
    office.visit("/lines/1")
    office.click("Rename")
    office.type("Why?", "It's clearer")
    mend_name(office, fault, "New name", "Grit")
  })
}

// Sends a name that has the fault, reads the advice, and then sends `name`.
fn mend_name(tab: BrowserTab, fault: Fault, field: Str, name: Str, shown_as: Str = ".field-error") {
  (faulty, advice) = match fault {
    :nothing_to_read => (Text("\u{200e}"), name_advice)
    :direction_control => ("{name}\u{202e}", afresh_advice)
  }

  tab.type(field, faulty)
  tab.press_in(field, "enter")
  expect tab.texts(css(shown_as)) == [advice]
  tab.type(field, name)
  tab.press_in(field, "enter")
  expect tab.count(css(shown_as)) == 0 and tab.has_text(css("body"), name)
}
