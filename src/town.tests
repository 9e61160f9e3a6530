import tasks
import test_tabs { css }
import server/scenarios { anonymous }
import ./account { signed_in }
import ./main { play }
import ./people { invited }
import ./testing/acts { give_value, taxable_value }
import ./testing/larkspur { play_in_larkspur, play_in_new_town }
import ./testing/readers { messages }

with scenarios

test "the register is set up once, and before it has departments" {
  play(() => {
    clerk = signed_in("clerk")
    expect clerk.send(Server.town.add_department("Roads")) fails e
      and e.message == "The register hasn't been set up yet."
    clerk.send(Server.town.set_up("Larkspur", 2028))
    expect clerk.send(Server.town.set_up("Elsewhere", 2029)) fails e
      and e.message == "The register has already been set up."
    expect clerk.send(Server.town.about())?.details
      == Details { name: "Larkspur", budget_year: 2028 }
  })
}

test "two departments can't have the same name, however it's capitalized" {
  play_in_new_town(() => {
    clerk = signed_in("clerk")
    _ = clerk.send(Server.town.add_department("Roads"))
    parks = clerk.send(Server.town.add_department("parks"))
    expect clerk.send(Server.town.add_department(" ROADS")) fails e and e.field == "name"
    expect clerk.send(Server.town.rename_department(parks, Edit.of("parks", "roads"))) fails _
    _ = clerk.send(Server.town.rename_department(parks, Edit.of("parks", "Parks")))
    expect clerk.send(Server.town.departments()).map(it => it.name) == ["Roads", "Parks"]
  })
}

test "only the clerk sets the taxable value" {
  play_in_larkspur(:spending_only, cast => {
    give_value(cast.clerk, "2600000")
    setting = Server.town.set_taxable_value(Edit.of("$2,600,000", each("$3,000,000", "")))
    expect cast.hal.send(setting) fails e and e.kind is :forbidden
    expect cast.cora.send(setting) fails e and e.kind is :forbidden
    expect anonymous().send(setting) fails e and e.kind is :signed_out
    expect taxable_value(cast.cora) == "$2,600,000"
  })
}

test "of two taxable values that are given at once, the later is refused" {
  play_in_larkspur(:spending_only, cast => {
    values: List<Text> = ["$2,600,000", "$3,000,000"]
    replies = tasks.map(
      values,
      value => cast.clerk.post_call(Server.town.set_taxable_value(Edit.of("", value))),
    )

    first = replies.find_where(reply => reply.status() == 200) else panic("neither was saved")
    expect replies[1 - first].text_at("code") == "changed_elsewhere"
    expect taxable_value(cast.cora) == values[first]
  })
}

// ## Through the page

test "the clerk opens the register, and someone who was waiting sees it" with test_tabs {
  play(() => {
    (office, waiting) = (signed_in("clerk").open_tab("/"), invited("Cora").0.open_tab("/"))
    expect waiting.has_text(css("main"), "The clerk hasn't opened the register yet.")
    office.type("Town's name", "Larkspur")
    office.type("Budget year", "28")
    office.click("Open the register")
    expect office.is_visible("Enter a year, such as 2028.")
    office.type("Budget year", "2028")
    office.click("Open the register")
    expect scenarios.becomes_true(15s, () => waiting.is_visible("2028 draft budget"))
  })
}

test "the sample town says that it's a sample" with test_tabs {
  play(() => {
    office = signed_in("clerk").open_tab("/")
    office.click("Load the sample town")
    office.click("Load it")
    expect office.is_visible("2028 draft budget (sample)")

    // A printed packet has no header, so its cover has to say so too.
    office.visit("/packets/1")
    expect office.is_visible("Wrenfield's draft budget for 2028 (sample)")
  })
}

test "the clerk mends the town's name and a department's" with test_tabs {
  play_in_new_town(() => {
    clerk = signed_in("clerk")
    _ = clerk.send(Server.town.add_department("Raods"))
    office = clerk.open_tab("/town")
    office.click("Rename Raods")
    office.type("Department's name", "Roads")
    office.click("Save")
    expect office.texts(css(".departments span")) == ["Roads"]

    office.click("Change name or year")
    office.type("Town's name", "Larkspur Falls")
    office.click("Save")
    expect office.has_text(css(".brand"), "Larkspur Falls")
  })
}

test "the clerk gives a taxable value, which stays through a refusal, and clears it"
    with test_tabs {
  play_in_new_town(() => {
    (clerk, field) = (signed_in("clerk"), "Taxable value, in whole dollars")
    office = clerk.open_tab("/town")
    expect office.texts(css(".taxable-value p")) == ["There's none, so no tax rate is shown."]
    office.click("Change taxable value")
    office.type(field, "2600000")
    office.click("Save")
    expect office.texts(css(".taxable-value p")) == ["$2,600,000"]

    office.click("Change taxable value")
    expect office.value(field) == "$2,600,000"
    for typed in ["0", "-5", "2,600,000.50", "26,00,000", "1,000,000,000,000", "lots"] {
      office.type(field, typed)
      office.click("Save")
      expect office.texts(css(".form-error"))
        == ["Enter whole dollars, from $1 to $999,999,999,999."]
      expect taxable_value(clerk) == "$2,600,000"
    }

    office.type(field, "")
    office.click("Save")
    expect office.texts(css(".taxable-value p")) == ["There's none, so no tax rate is shown."]
  })
}

test "the year and the taxable value don't clash, when they're changed in two tabs" with test_tabs {
  play_in_larkspur(:both_sides, cast => {
    (year_tab, value_tab) = (cast.clerk.open_tab("/town"), cast.clerk.open_tab("/town"))
    year_tab.click("Change name or year")
    year_tab.type("Budget year", "2029")
    value_tab.click("Change taxable value")
    value_tab.type("Taxable value, in whole dollars", "2600000")

    for tab in each([year_tab, value_tab], [value_tab, year_tab]) {
      tab.click("Save")
      scenarios.wait(10s)
      expect tab.count(css("dialog")) == 0 and messages(tab) == ""
    }

    expect cast.cora.send(Server.town.about())?.details.budget_year == 2029
    expect taxable_value(cast.cora) == "$2,600,000"
  })
}
