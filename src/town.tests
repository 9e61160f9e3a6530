import server/scenarios
import ./account { signed_in }
import ./main { play, play_in_town }

with scenarios

test "the register is set up once, and before it has departments" {
  play(() => {
    clerk = signed_in("clerk")
    expect clerk.send(Server.town.add_department("Roads")) fails e
      and e.message == "The register hasn't been set up yet."
    clerk.send(Server.town.set_up("Larkspur", 2028))
    expect clerk.send(Server.town.set_up("Elsewhere", 2029)) fails e
      and e.message == "The register has already been set up."
    expect clerk.send(Server.town.about())?.details
      == Details { name: "Larkspur", budget_year: 2028 }
  })
}

test "two departments can't have the same name, however it's capitalized" {
  play_in_town(() => {
    clerk = signed_in("clerk")
    _ = clerk.send(Server.town.add_department("Roads"))
    parks = clerk.send(Server.town.add_department("parks"))
    expect clerk.send(Server.town.add_department(" ROADS")) fails e and e.field == "name"
    expect clerk.send(Server.town.rename_department(parks, Edit.of("parks", "roads"))) fails _
    _ = clerk.send(Server.town.rename_department(parks, Edit.of("parks", "Parks")))
    expect clerk.send(Server.town.departments()).map(it => it.name) == ["Roads", "Parks"]
  })
}
