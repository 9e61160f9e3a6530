// The page never says that a change wasn't saved when it was.
import calls { Edit }
import test_server
import test_tabs { BrowserTab, css }
import server/scenarios { wait }
import ../share/money { Amount, Usd }
import ./testing/acts { figure_of, give_value, rename_department, revise, set_name }
import ./testing/forms { Form }
import ./testing/larkspur { Cast, play_in_larkspur, roads, salt }
import ./testing/readers { messages }
import ./town { Details }

with scenarios, test_tabs

fn says_not_saved(tab: BrowserTab) -> Bool {
  said = messages(tab).lower_ascii()
  ["n't been saved", "n't saved", "not saved", "nothing", "no packet", "didn't go"].any(
    it => said.contains(it)
  )
}

test "Hal isn't told that his revision wasn't saved, when only its replies were lost" {
  play_in_larkspur(:spending_only, cast => {
    tab = cast.hal.open_tab("/lines/{salt}")
    tab.click("Revise")
    tab.type("New figure, in dollars", "9000")
    tab.type("Why?", "A mild winter")
    tab.set_network(:lost_reply(test_server.every_time))
    tab.click("Save")
    for _ in 0..60 {
      wait(1s)
      expect not says_not_saved(tab)
    }

    revise(cast.clerk, salt, 11_000)
    tab.set_network(:ok)
    wait(5s)
    tab.click("Save")

    expect not says_not_saved(tab) and messages(tab).contains("may have been saved")
    expect tab.texts(css(".newer strong")) == ["$11,000"]
    expect figure_of(cast.cora, salt).amount == 11_000
    expect tab.texts(css(".history .difference")) == ["+$2,000", "−$1,000", "+$10,000"]
  })
}

// Lets this long pass, a second at a time.
fn never_says_not_saved(tab: BrowserTab, seconds: Int) {
  for _ in 0..seconds {
    expect not says_not_saved(tab)
    wait(1s)
  }
}

test "nor when he tries it again during an outage" {
  set_time_limit(2m)
  play_in_larkspur(:both_sides, cast => {
    tab = cast.hal.open_tab("/lines/{salt}")
    Form.revision.fill_in(tab, "A mild winter")
    tab.set_network(:lost_reply(1))
    tab.click("Save")
    tab.set_network(:offline)
    never_says_not_saved(tab, 60)
    tab.click("Cancel")
    Form.revision.fill_in(tab, "A mild winter")
    tab.click("Save")
    never_says_not_saved(tab, 60)
    tab.set_network(:ok)
    never_says_not_saved(tab, 600)

    expect messages(tab).contains("was saved after all") and not messages(tab).contains("not")
    expect figure_of(cast.cora, salt).amount == 9_000
    expect tab.texts(css(".history .difference")) == ["−$1,000", "+$10,000"]
  })
}

test "a department whose replies are lost is added once, though the clerk presses again" {
  play_in_larkspur(:both_sides, cast => {
    tab = cast.clerk.open_tab("/town")
    tab.type("New department", "Parks")
    tab.set_network(:lost_reply(test_server.every_time))
    tab.click("Add")
    wait(1m)
    expect messages(tab) == "This may or may not have been saved. Please check."

    tab.set_network(:ok)
    tab.click("Add")
    expect messages(tab)
      .starts_with("That was the same as your earlier try, so it's been saved only once.")
    expect cast.cora.send(Server.town.departments()).map(it => it.name)
      == ["Roads", "Library", "Parks"]
  })
}

// ## Every form in the table, whatever happens after its replies are lost

// Someone else's change gets to the server while this press is on its way.
fn Form.press_and_be_overtaken(self, tab: BrowserTab, cast: Cast, turn: Int) {
  tab.set_network(:late_request(1s))
  @send(tab)
  @meddle(cast, turn)
}

// Changes what the form is about, from another device. The second turn puts a name or a value
// back as it began.
fn Form.meddle(self, cast: Cast, turn: Int) {
  first_name = match self {
    :town_name => "Larkspur"
    :department => "Roads"
    else => "Ida"
  }

  name = if turn == 1 { Text(first_name) } else { "Theirs {turn}" }
  match self {
    :town_name => {
      was = copy (cast.clerk.send(Server.town.about()) else never).details
      _ = cast.clerk.send(Server.town.change(Edit.of(was, Details { ..was, name })))
    }
    :valuation => give_value(cast.clerk, if turn == 1 { "" } else { @wording_of(name) })
    :department => rename_department(cast.clerk, roads, roads_name(cast), name)
    :profile => set_name(cast.clerk, "ida", name)
    else => revise(cast.hal, salt, Amount.of(Usd.units(turn + 1)) else never)
  }

  wait(5s)
}

fn roads_name(cast: Cast) -> Text { copy cast.cora.send(Server.town.departments())[0].name }

type Happening = nothing | retyped | reopened | reloaded
data Round { first: Happening, is_meddled_with: Bool, is_connected: Bool }

test "once a press has been saved unheard, no later one says that it wasn't" (
  form: Form,
  rounds: [Round; 3],
) {
  set_time_limit(5m)
  play_rounds(form, rounds)
}

test "that holds for each form, through a clash and through reloads" {
  set_time_limit(2m)
  clash = Round { first: :nothing, is_meddled_with: true, is_connected: true }
  reload = Round { first: :reloaded, is_meddled_with: false, is_connected: false }
  reloads = [reload, Round { ..reload, first: :reopened }, Round { ..reload, is_connected: true }]
  play_rounds(each(Form.all), each([clash, clash, clash], reloads))
}

fn play_rounds(form: Form, rounds: [Round]) {
  play_in_larkspur(:spending_only, cast => {
    tab = cast.clerk.open_tab(form.screen)
    form.fill_in(tab, "Mine")
    tab.set_network(:lost_reply(test_server.every_time))
    form.press(tab)
    expect messages(tab).contains("may or may not have been saved")

    for turn, round in rounds {
      match round.first {
        :nothing => {}
        :retyped => tab.type(form.text_field(), form.wording_of("Mine {turn}"))
        :reopened | :reloaded => {
          if round.first is :reloaded { tab.reload() }
          if tab.is_visible("Cancel") { tab.click("Cancel") }
          form.fill_in(tab, "Mine")
        }
      }

      if round.is_meddled_with { form.meddle(cast, turn) }
      tab.set_network(
        if round.is_connected { :ok } else { :lost_reply(test_server.every_time) },
        optional: true,
      )
      form.press(tab)
      expect not says_not_saved(tab)
      if not tab.is_visible(form.button) { return }  // They've seen a save go through.
    }
  })
}

// The first press is saved, and the connection goes at once, or once the page has given up on it.
// In the outage the form is filled in again, and may then be sent, and may be left.
data Outage {
  begins_at_once: Bool,
  is_retyped_alike: Bool,
  is_sent: Bool,
  is_left: Bool,
  is_long: Bool,
}

test "nor does a press that's made during an outage" (form: Form, outage: Outage) {
  set_time_limit(5m)
  play_outage(form, outage)
}

test "that holds for each form, through a long outage" {
  set_time_limit(2m)
  play_outage(each(Form.all), Outage {
    begins_at_once: each(true, false),
    is_retyped_alike: true,
    is_sent: each(true, false),
    is_left: false,
    is_long: true,
  })
}

fn play_outage(form: Form, outage: Outage) {
  play_in_larkspur(:spending_only, cast => {
    tab = cast.clerk.open_tab(form.screen)
    form.fill_in(tab, "Mine")
    tab.set_network(:lost_reply(test_server.every_time))
    form.send(tab)
    if not outage.begins_at_once { wait(1m) }
    tab.set_network(:offline)
    wait(1m)

    // The packet's form has no Cancel, and takes no typing while it's waiting.
    if tab.is_visible("Cancel") { tab.click("Cancel") }
    if tab.count(css("form[aria-busy]")) == 0 {
      form.fill_in(tab, if outage.is_retyped_alike { "Mine" } else { "Mine again" })
    }

    if outage.is_sent { form.send(tab) }
    never_says_not_saved(tab, if outage.is_long { 45 } else { 5 })
    if outage.is_left and tab.is_visible("Cancel") { tab.click("Cancel") }
    tab.set_network(:ok)
    never_says_not_saved(tab, 15)

    // Whoever was asked to check may still press once more.
    if tab.is_visible(form.button) and form is not :packet {
      form.press(tab)
      expect not says_not_saved(tab)
    }
  })
}

test "nor does a press that's overtaken, once the earlier try has been pointed out" {
  form = each(Form.revision, :packet, :town_name, :valuation, :department, :profile)
  play_in_larkspur(:spending_only, cast => {
    tab = cast.clerk.open_tab(form.screen)
    form.fill_in(tab, "Mine")
    tab.set_network(:lost_reply(test_server.every_time))
    form.press(tab)
    tab.set_network(:ok)
    form.press(tab)
    if form is not :revision | :packet { form.press(tab) }  // The first starts afresh.
    expect messages(tab).contains("Your earlier try was saved")

    tab.type(form.text_field(), form.wording_of("Mine again"))
    form.press_and_be_overtaken(tab, cast, 0)
    expect not says_not_saved(tab) and messages(tab).contains("earlier try may have been saved")
  })
}

test "nor does a new tab, after the last was closed on a second try" {
  form = each(Form.revision, :line_name)
  play_in_larkspur(:spending_only, cast => {
    closed = cast.hal.open_tab(form.screen)
    closed.set_network(:lost_reply(test_server.every_time))
    form.fill_in(closed, "Mine")
    form.press(closed)
    closed.click("Cancel")
    form.fill_in(closed, "Mine")
    form.send(closed)
    closed.close()

    tab = cast.hal.open_tab(form.screen)
    tab.set_network(:ok)
    never_says_not_saved(tab, 60)
    expect messages(tab).contains("earlier try may have been saved")
  })
}

test "nor does a press that never arrived, once the one behind it is saved" {
  play_in_larkspur(:spending_only, cast => {
    (form, tab) = (Form.revision, cast.hal.open_tab("/lines/{salt}"))
    form.fill_in(tab, "Mine")
    tab.set_network(:lost_request(test_server.every_time))
    form.send(tab)
    tab.set_network(:offline)
    wait(1m)
    tab.click("Cancel")
    form.fill_in(tab, "Mine")
    form.send(tab)
    tab.set_network(:ok)
    never_says_not_saved(tab, 60)
    expect figure_of(cast.cora, salt).amount == 9_000
  })
}

test "nor does a reload, after the same change was tried again in vain" {
  play_in_larkspur(:spending_only, cast => {
    (form, tab) = (Form.revision, cast.hal.open_tab("/lines/{salt}"))
    tab.set_network(:lost_reply(test_server.every_time))
    for _ in 0..2 {
      form.fill_in(tab, "Mine")
      form.press(tab)
      tab.click("Cancel")
    }

    if each(true, false) { tab.click("What changed") }
    tab.reload()
    tab.set_network(:ok)
    wait(1m)
    expect not says_not_saved(tab) and messages(tab).contains("earlier try may have been saved")
  })
}

test "if it's the press itself that was lost, what was typed is saved by the next" {
  form = each(Form.all)
  play_in_larkspur(:spending_only, cast => {
    tab = cast.clerk.open_tab(form.screen)
    form.fill_in(tab, "Mine")
    tab.set_network(:lost_request(test_server.every_time))
    form.press(tab)
    tab.set_network(:ok)
    form.press(tab)
    expect not tab.is_visible(form.button) and tab.has_text(css("body"), form.wording_of("Mine"))
  })
}

test "a clash on a good connection is still said not to be saved, even after a save or a refusal" {
  form = each(
    Form.revision, :correction, :line_name, :packet, :town_name, :valuation, :department, :profile,
  )
  play_in_larkspur(:spending_only, cast => {
    tab = cast.clerk.open_tab(form.screen)
    form.fill_in(tab, "Earlier")
    form.press(tab)
    tab.visit(form.screen)
    form.fill_in(tab, "Mine")

    // The first press is overtaken on its way. Before each other, the page hears of a change.
    form.press_and_be_overtaken(tab, cast, 0)
    expect says_not_saved(tab)
    for turn in 2..4 {
      form.meddle(cast, turn)
      form.press(tab)
      expect says_not_saved(tab) and tab.value(form.text_field()) == form.wording_of("Mine")
    }
  })
}
