import test_tabs { css }
import server/scenarios { wait }
import ./account { signed_in }
import ./main { play }
import ./packets
import ./people { invited }
import ./register
import ./staircase
import ./testing/readers { headline, rate_lines, sum_shown, totals_shown }

with scenarios

// Wrenfield's lines, entries and packets, with no people and no taxable value. It's for
// testing/old/before_rate.tests, and is here because `write_history` is private.
pub fn unvalued_history(user_id: Str, start: Moment) -> State {
  var db = state.state_with(Town { name: "Wrenfield", budget_year: 2028, is_sample: true })
  for office in Office.all {
    db.departments.put(department_of(office), Department { name: office.title })
  }

  write_history(edit db, user_id, start)
  db
}

test "the sample town has four packets, and a history that's in order and in the past" {
  play(() => {
    wait(each(0h, 150h))  // on a Monday, and on a Sunday
    clerk = signed_in("clerk")
    clerk.send(Server.sample.load())
    shelf = clerk.send(Server.packets.shelf())
    expect shelf.newest_first.map(it => (it.name, it.changes_since))
      == [("Bubblegum", 8), ("Lemonade", 13), ("Bluebird", 19), ("Tangerine", 24)]

    times = clerk.send(Server.register.newest_first()).map(it => it.at)
    expect times.reversed() == times.sorted() and times[0] < Clock.now()
    expect clerk.send(Server.town.about())?.is_sample == true
  })
}

test "the sample's revenue goes up and down, and its spending is as it always was" {
  play(() => {
    clerk = signed_in("clerk")
    clerk.send(Server.sample.load())
    spending = clerk.send(Server.staircase.since(2, :spending))
    expect (spending.printed, spending.steps.size, spending.today)
      == (3_056_457.48, 15, 3_063_873.33)

    expect clerk.send(Server.packets.printout(1)).revenue.sum(it => it.lines.size) == 6
    revenue = clerk.send(Server.staircase.since(1, :revenue))
    expect revenue.printed == 595_650.50
    expect revenue.steps.map(it => it.difference) == [8_350, -1_950.50, 2_600, 14_800, -11_250]
    expect clerk.send(Server.staircase.since(4, :revenue)).steps.map(it => it.change.kind)
      == [:added, :revised]
  })
}

test "the sample has a taxable value, and so do its packets" with test_tabs {
  play(() => {
    clerk = signed_in("clerk")
    clerk.send(Server.sample.load())
    tab = clerk.open_tab("/")
    expect totals_shown(tab)[3] == "To be raised by taxes $2,455,673.33"
    expect rate_lines(tab) == ["Tax rate: $13.18 per $1,000, on a taxable value of $186,400,000."]

    // Bubblegum had $2,442,290.68 to raise.
    tab.visit("/packets/4")
    expect tab.texts(css(".tax-rate strong")) == ["$13.11", "$13.11"]
  })
}

test "README.md's example leads from Bluebird's taxes to today's" with test_tabs {
  play(() => {
    tab = signed_in("clerk").open_tab("/")
    tab.click("Load the sample town")
    tab.click("Load it")
    tab.click(css(".packet", showing: "Bluebird"))
    expect headline(tab) == "After 19 changes, what's to be raised by taxes is up by about | $3,220"
    expect tab.count(css(".step")) == 19
    expect tab.texts(css("#step-1 :is(h3, .difference)")) == ["Paving", "−$33,000"]
    expect tab.has_text(css("#step-1"), "Walt Brandvold")
    expect sum_shown(tab) == [
      "Bluebird taxes $2,452,456.98",
      "Plus 10 steps up $111,488.50",
      "Less 9 steps down $108,272.15",
      "Today's taxes $2,455,673.33",
    ]
    expect tab.is_visible("Mark up your copy")
  })
}

test "only the clerk loads the sample, and never over a real town" {
  play(() => {
    expect invited("hal", :head).0.send(Server.sample.load()) fails e and e.kind is :forbidden
    clerk = signed_in("clerk")
    clerk.send(Server.town.set_up("Larkspur", 2028))
    expect clerk.send(Server.sample.load()) fails e and e.message.contains("hasn't been set up")
  })
}
