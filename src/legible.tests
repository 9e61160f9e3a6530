// A new reason or name has something in it to read.
import calls { CallError }
import test_tabs { css }
import server/scenarios
import ./larkspur { figure_of, play_in_larkspur, revise, roads, salt }
import ./lines

with scenarios

const reason_advice = "Give a reason with at least one letter or digit."
const name_advice = "Enter a name with at least one letter or digit."

fn needs_reason(error: CallError) -> Bool {
  error.message == reason_advice and error.field == "reason"
}

fn needs_name(error: CallError) -> Bool { error.message == name_advice and error.field == "name" }

test "a reason or a line's name needs a letter or a digit that shows, in any script" {
  play_in_larkspur(cast => {
    for reason in ["\u{200e}", "\u{3164}", "\u{2800}", "..."] {
      expect revise(cast.hal, salt, 9_000, reason) fails e and needs_reason(e)
    }

    revise(cast.hal, salt, 9_000, "除雪")
    expect cast.hal.send(Server.lines.add(roads, "\u{200e}", 1, "New")) fails e and needs_name(e)
    _ = cast.hal.send(Server.lines.add(roads, "911", 1, "New"))
  })
}

test "Hal is told beside the field what his reason needs" with test_tabs {
  play_in_larkspur(cast => {
    tab = cast.hal.open_tab("/lines/{salt}")
    tab.click("Revise")
    tab.type("New figure, in dollars", "9000")
    tab.type("Why?", "\u{200e}")
    tab.click("Save")
    expect tab.texts(css(".field-error")) == [reason_advice]
    expect tab.attribute("Why?", "aria-invalid") == "true"
    expect figure_of(cast.cora, salt).amount == 10_000
  })
}
