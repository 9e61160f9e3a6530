import test_tabs { css }
import server/scenarios
import ./testing/acts { issue_for, revise }
import ./testing/larkspur { books, play_in_larkspur, salt }

with scenarios, test_tabs

test "a council member reads today's draft, with what has changed since the newest packet" {
  play_in_larkspur(:spending_only, cast => {
    revise(cast.ida, books, 4_100.50)
    _ = issue_for(cast.clerk, 2)
    revise(cast.hal, salt, 12_000.25)
    tab = cast.cora.open_tab("/")
    tab.click("Budget")

    expect tab.texts(css(".department h2")) == ["Roads", "Library"]
    expect tab.texts(css(".heading p")) == ["Headed by Hal", "Headed by Ida"]
    expect tab.texts(css(".subtotal")) == ["$62,000.25", "$4,100.50"]
    expect tab.texts(css("li .amount")) == ["$12,000.25", "$50,000.00", "$4,100.50"]
    expect tab.texts(css(".name:has(.fresh) a")) == ["Salt"]
    expect tab.is_visible("To the cent, that's $66,100.75.")
    expect tab.count(css("main button")) == 0
  })
}

test "a head finds their own department first, and adds and revises its lines" {
  play_in_larkspur(:spending_only, cast => {
    tab = cast.ida.open_tab("/")
    tab.click("Revise your lines")
    expect tab.texts(css(".department h2")) == ["Library", "Roads"]
    expect tab.count(css(".department:not(.yours) button")) == 0

    tab.click("Add a line to Library")
    tab.type("What's it for?", "books")
    tab.type("Amount, in dollars", "750")
    tab.type("Why?", "By request")
    tab.click("Add the line")
    expect tab.is_visible("This department already has a line with that name.")
    tab.type("What's it for?", "Films")
    tab.click("Add the line")

    tab.click("Revise Books")
    tab.type("New figure, in dollars", "0")
    tab.type("Why?", "A bequest covers them")
    tab.click("Save")
    expect tab.texts(css(".yours .amount")) == ["$0.00", "$750.00"]
    expect tab.texts(css(".subtotal")) == ["$750.00", "$60,000.00"]
  })
}
