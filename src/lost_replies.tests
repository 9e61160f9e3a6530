// The page never says that a change wasn't saved when it was.
import test_server
import test_tabs { BrowserTab, css }
import server/scenarios { wait }
import ./larkspur { figure_of, play_in_larkspur, revise, salt }

with scenarios, test_tabs

// All that the page says of a save.
fn messages(tab: BrowserTab) -> Text {
  tab.texts(css(".form-error, .field-error, #notices")).join(" ")
}

fn says_not_saved(tab: BrowserTab) -> Bool {
  said = messages(tab).lower_ascii()
  ["n't been saved", "n't saved", "not saved", "nothing", "no packet"].any(it => said.contains(it))
}

test "Hal isn't told that his revision wasn't saved, when only its replies were lost" {
  play_in_larkspur(cast => {
    tab = cast.hal.open_tab("/lines/{salt}")
    tab.click("Revise")
    tab.type("New figure, in dollars", "9000")
    tab.type("Why?", "A mild winter")
    tab.set_network(:lost_reply(test_server.every_time))
    tab.click("Save")
    for _ in 0..60 {
      wait(1s)
      expect not says_not_saved(tab)
    }

    revise(cast.clerk, salt, 11_000)
    tab.set_network(:ok)
    wait(5s)
    tab.click("Save")

    expect not says_not_saved(tab) and messages(tab).contains("may have been saved")
    expect tab.texts(css(".newer strong")) == ["$11,000"]
    expect figure_of(cast.cora, salt).amount == 11_000
    expect tab.texts(css(".history .difference")) == ["+$2,000", "−$1,000", "+$10,000"]
  })
}
