import test_tabs { open_tab }
import server/scenarios { TestClient, anonymous, checkpoint }
import ./account { mailed_code, signed_in }
import ./main { play, play_in_town }
import ./people
import ./reset
import ./roles { Role }

// Returns someone whom the clerk has invited, and their account's id.
pub fn invited(
  name: Str,
  role: Role = :council,
  departments: List<DepartmentId> = [],
) -> (TestClient, Text) {
  (clerk, since) = (signed_in("clerk"), checkpoint())
  clerk.send(Server.people.invite(email_of(name), Profile { name, role, departments }))
  anonymous().send(Server.reset.set_password(mailed_code(name, since), "a-password"))
  (signed_in(name), id_of(clerk, name))
}

fn email_of(name: Str) -> Text { "{name.lower_ascii()}@example.com" }

pub fn id_of(clerk: TestClient, name: Str) -> Text {
  everyone = clerk.send(Server.people.list())
  copy (everyone.first_where(it => it.email == email_of(name)) else panic("not listed")).id
}

test "the clerk invites a second clerk, demotes them, and disables them" with scenarios, test_tabs {
  play(() => {
    (office, since) = (signed_in("clerk").open_tab("/people"), checkpoint())
    office.type("Their name", "ann")
    office.type("Their email", "ann@example.com")
    office.type("Their role", "clerk")
    office.click("Invite")
    anonymous().send(Server.reset.set_password(mailed_code("ann", since), "a-password"))

    ann = signed_in("ann")
    expect ann.send(Server.people.list()).size == 2
    change = Edit.of(Profile { name: "ann", role: :clerk }, Profile { name: "ann", role: :council })
    _ = signed_in("clerk").send(Server.people.change(id_of(ann, "ann"), change))
    expect ann.send(Server.people.list()) fails e and e.kind is :forbidden
    office.click("Disable ann@example.com")
    expect ann.send(Server.people.list()) fails e and e.kind is :signed_out
  })
}

test "a clerk can disable another, even the first, but not themselves" with scenarios {
  play(() => {
    ((ann, ann_id), first) = (invited("ann", :clerk), signed_in("clerk"))
    ann.send(Server.people.set_disabled(id_of(ann, "clerk"), true))
    expect first.send(Server.people.list()) fails e and e.kind is :signed_out
    expect ann.send(Server.people.set_disabled(ann_id, true)) fails e and e.kind is :forbidden
  })
}

test "the clerk can change her name, but not her own role" with scenarios {
  play(() => {
    clerk = signed_in("clerk")
    (id, was) = (id_of(clerk, "clerk"), Profile { name: "Finance clerk", role: :clerk })
    demotion = Edit.of(was, Profile { ..was, role: :head })
    expect clerk.send(Server.people.change(id, demotion)) fails e
      and e.message == "Only another clerk can change your role."
    _ = clerk.send(Server.people.change(id, Edit.of(was, Profile { ..was, name: "Marge" })))
    expect clerk.send(Server.account.me()).name == "Marge"
  })
}

test "a head who joins the council or leaves no longer heads a department" with scenarios {
  play_in_town(() => {
    clerk = signed_in("clerk")
    roads = clerk.send(Server.town.add_department("Roads"))
    ((_, hal), (_, ida)) = (invited("hal", :head, [roads]), invited("ida", :head, [roads]))
    expect clerk.send(Server.town.departments())[0].heads.sorted() == ["hal", "ida"]

    was = Profile { name: "hal", role: :head, departments: [roads] }
    _ = clerk.send(Server.people.change(hal, Edit.of(was, Profile { ..was, role: :council })))
    expect clerk.send(Server.town.departments())[0].heads == ["ida"]
    clerk.send(Server.people.set_disabled(ida, true))
    expect clerk.send(Server.town.departments())[0].heads.is_empty()
  })
}
