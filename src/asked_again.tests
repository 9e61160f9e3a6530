// Nobody is asked to replace a figure that isn't in sight.
import test_tabs { BrowserTab, css }
import server/scenarios { wait }
import ./larkspur { revise }
import ./revenue { play_before_packets, salt }

with scenarios, test_tabs

const question = "Do you still want it?"

// Some element that has this text is wholly within the part of the dialog that shows.
fn is_in_sight(tab: BrowserTab, text: Str) -> Bool {
  frame = tab.bounding_box(css("dialog"))
  tab.bounding_boxes(css("dialog *", showing: text)).any(
    box => frame.y <= box.y
      and box.y + box.height <= frame.y + frame.height
      and box.x + box.width <= frame.x + frame.width
  )
}

test "on a small phone, Hal sees the clerk's figure as he's asked again" {
  set_time_limit(2m)
  play_before_packets(cast => {
    tab = cast.hal.open_tab("/lines/{salt}")
    tab.resize(360, 640)
    tab.click("Revise")
    tab.type("New figure, in dollars", "9000")
    tab.type("Why?", "A mild winter")
    tab.set_network(:late_request(1s))
    tab.click("Save")
    revise(cast.clerk, salt, 12_000, "The new contract was signed last night.")
    wait(5s)

    expect is_in_sight(tab, question)
    expect is_in_sight(tab, "$12,000")
    expect is_in_sight(tab, "Finance clerk changed this line")
    expect tab.value("New figure, in dollars") == "9000" and tab.value("Why?") == "A mild winter"

    tab.click("Save")
    expect tab.texts(css(".history .difference")) == ["−$3,000", "+$2,000", "+$10,000"]
  })
}
