// Nobody is asked to replace a figure that isn't in sight.
import test_server
import test_tabs { BrowserTab, css }
import server/scenarios { wait }
import ./testing/acts { figure_of, give_value, rename, revise, set_name }
import ./testing/forms { Form }
import ./testing/larkspur { play_in_larkspur, salt }

with scenarios, test_tabs

const question = "Do you still want it?"

// Some element that has this text is wholly within the part of the dialog that shows.
fn is_in_sight(tab: BrowserTab, text: Str) -> Bool {
  frame = tab.bounding_box(css("dialog"))
  tab.bounding_boxes(css("dialog *", showing: text)).any(
    box => frame.y <= box.y
      and box.y + box.height <= frame.y + frame.height
      and box.x + box.width <= frame.x + frame.width
  )
}

test "on a small phone, Hal sees the clerk's figure as he's asked again" {
  set_time_limit(2m)
  play_in_larkspur(:both_sides, cast => {
    tab = cast.hal.open_tab("/lines/{salt}")
    tab.resize(360, 640)
    tab.click("Revise")
    tab.type("New figure, in dollars", "9000")
    tab.type("Why?", "A mild winter")
    tab.set_network(:late_request(1s))
    tab.click("Save")
    revise(cast.clerk, salt, 12_000, "The new contract was signed last night.")
    wait(5s)

    expect is_in_sight(tab, question)
    expect is_in_sight(tab, "$12,000")
    expect is_in_sight(tab, "Finance clerk changed this line")
    expect tab.value("New figure, in dollars") == "9000" and tab.value("Why?") == "A mild winter"

    tab.click("Save")
    expect tab.texts(css(".history .difference")) == ["−$3,000", "+$2,000", "+$10,000"]
  })
}

// ## Every form that replaces a line's figure or name, however he comes to be asked

const replacing_forms = [Form.revision, :correction, :line_name]

// When her change is made, beside his press.
type Timing = on_its_way | before_it | before_and_after_it | after_an_unanswered_try

const windows = [(360, 640), (320, 568), (844, 340)]

test "the question, the new figure and who made it are in sight together" {
  set_time_limit(5m)
  ask_again(each(replacing_forms), each(Timing.all), each(windows), "Finance clerk", "Salt")
}

test "so they are with the longest names" {
  set_time_limit(5m)
  ask_again(each(replacing_forms), :on_its_way, each(windows), "W".repeat(80), "M".repeat(80))
}

fn ask_again(form: Form, timing: Timing, window: (Int, Int), author: Str, line_name: Str) {
  play_in_larkspur(:both_sides, cast => {
    set_name(cast.clerk, "clerk", author)
    if line_name != "Salt" { rename(cast.hal, salt, line_name) }
    longest_reason = "The new contract was signed last night.\n".repeat(10)
    tab = cast.hal.open_tab("/lines/{salt}")
    tab.resize(window.0, window.1)
    tab.click(form.opener)
    tab.type(form.field, "9000")
    tab.type(form.reason_field, "A mild winter")
    match timing {
      :on_its_way => tab.set_network(:late_request(1s))
      :before_it => revise(cast.clerk, salt, 12_000, longest_reason)
      :before_and_after_it => revise(cast.clerk, salt, 11_000, "Ice")
      :after_an_unanswered_try => {
        tab.set_network(:lost_reply(test_server.every_time))
        tab.click("Save")
        wait(1m)
        revise(cast.clerk, salt, 12_000, longest_reason)
        tab.set_network(:ok)
      }
    }

    // Enter sends the form from its top, and the button from its end.
    wait(5s)
    if form is :revision { tab.click("Save") } else { tab.press_in(form.field, "enter") }
    if timing is :on_its_way | :before_and_after_it {
      revise(cast.clerk, salt, 12_000, longest_reason)
    }

    wait(5s)
    expect is_in_sight(tab, if timing is :after_an_unanswered_try { "try again" } else { question })
    expect is_in_sight(tab, "$12,000") and is_in_sight(tab, "{author} changed this line")
    expect not tab.overflows_horizontally(css("dialog"))
    expect figure_of(cast.cora, salt).amount == 12_000 and tab.value(form.field) == "9000"
  })
}

test "a clerk sees the other taxable value as she's asked which to keep" {
  set_time_limit(2m)
  (width, height) = each(windows)
  play_in_larkspur(:both_sides, cast => {
    tab = cast.clerk.open_tab("/town")
    tab.resize(width, height)
    tab.click("Change taxable value")
    tab.type("Taxable value, in whole dollars", "2600000")
    give_value(cast.clerk, "$3,080,000")
    wait(5s)
    tab.click("Save")
    expect is_in_sight(tab, "$3,080,000") and is_in_sight(tab, "Keep mine")
  })
}
