import test_tabs { css }
import server/scenarios { TestClient, anonymous, checkpoint }
import ./account { mailed_code, signed_in }
import ./budget
import ./lines
import ./main { play }
import ./people
import ./reset
import ./roles { Role }
import ./testing/larkspur { play_in_new_town }

// Returns someone whom the clerk has invited, and their account's id.
pub fn invited(
  name: Str,
  role: Role = :council,
  departments: List<DepartmentId> = [],
) -> (TestClient, Text) {
  (clerk, since) = (signed_in("clerk"), checkpoint())
  clerk.send(Server.people.invite(email_of(name), Profile { name, role, departments }))
  anonymous().send(Server.reset.set_password(mailed_code(name, since), "a-password"))
  (signed_in(name), id_of(clerk, name))
}

fn email_of(name: Str) -> Text { "{name.lower_ascii()}@example.com" }

pub fn id_of(clerk: TestClient, name: Str) -> Text {
  everyone = clerk.send(Server.people.list())
  copy (everyone.first_where(it => it.email == email_of(name)) else panic("not listed")).id
}

test "the clerk invites a head, moves them to the council, and disables them"
    with scenarios, test_tabs {
  play_in_new_town(() => {
    office = signed_in("clerk").open_tab("/")
    office.click("Town")
    for name in ["Roads", "Parks", "Library"] {
      office.type("New department", name)
      office.click("Add")
    }

    since = checkpoint()
    office.click("Invite someone")
    office.type("Email", "ann@example.com")
    office.type("Name", "Ann")
    office.type("Role", "head")
    office.click("Roads")
    office.click("Library")
    office.click("Send the invitation")
    expect office.texts(css(".job")) == ["Finance clerk", "Head of Roads and Library"]
    anonymous().send(Server.reset.set_password(mailed_code("ann", since), "a-password"))
    ann = signed_in("ann")
    expect ann.send(Server.budget.today()).departments.map(it => it.may_revise)
      == [true, false, true]

    office.reload()
    office.click("Edit Ann")
    office.type("Role", "council")
    office.click("Save")
    expect office.texts(css(".job")) == ["Finance clerk", "Council member"]
    expect not ann.send(Server.budget.today()).departments.any(it => it.may_revise)

    office.click("Disable Ann")
    office.click("Disable")
    expect ann.send(Server.budget.today()) fails e and e.kind is :signed_out
  })
}

test "a second clerk who is demoted can no longer see who has an account"
    with scenarios, test_tabs {
  play_in_new_town(() => {
    (ann, id) = invited("ann", :clerk)
    expect ann.send(Server.people.list()).size == 2
    change = Edit.of(Profile { name: "ann", role: :clerk }, Profile { name: "ann", role: :council })
    _ = signed_in("clerk").send(Server.people.change(id, change))
    expect ann.send(Server.people.list()) fails e and e.kind is :forbidden
    expect not ann.open_tab("/town").has_text(css("body"), "@example.com")
  })
}

test "a resent link replaces the first, and only until it's used" with scenarios {
  play(() => {
    (clerk, at_first) = (signed_in("clerk"), checkpoint())
    clerk.send(Server.people.invite("ann@example.com", Profile { name: "Ann", role: :head }))
    (lost_code, later) = (mailed_code("ann", at_first), checkpoint())
    resending = Server.people.invite_again(id_of(clerk, "ann"))
    clerk.send(resending)

    expect anonymous().send(Server.reset.set_password(lost_code, "a-password")) fails _
    anonymous().send(Server.reset.set_password(mailed_code("ann", later), "a-password"))
    expect signed_in("ann").send(Server.account.me()).role is :head
    expect clerk.send(resending) fails e and e.message == "They've already chosen a password."
  })
}

test "a second invitation to one address is refused, and the first still stands"
    with scenarios, test_tabs {
  play_in_new_town(() => {
    (clerk, since) = (signed_in("clerk"), checkpoint())
    for name in ["Roads", "Library"] { _ = clerk.send(Server.town.add_department(name)) }
    ann = Profile { name: "Ann", role: :head, departments: [1] }
    clerk.send(Server.people.invite("ann@example.com", ann))
    (code, office) = (mailed_code("ann", since), clerk.open_tab("/town"))

    office.click("Invite someone")
    office.type("Email", "Ann@example.com")
    office.type("Name", "Ann")
    office.type("Role", "head")
    office.click("Library")
    office.click("Send the invitation")
    expect office.texts(css(".job")) == ["Finance clerk", "Head of Roads"]
    expect office.has_text(css("dialog"), "They've already been invited.")
    anonymous().send(Server.reset.set_password(code, "a-password"))
  })
}

test "an invitation whose reply is lost isn't taken for a second one" with scenarios, test_tabs {
  play_in_new_town(() => {
    office = signed_in("clerk").open_tab("/town")
    office.click("Invite someone")
    office.type("Email", "ann@example.com")
    office.type("Name", "Ann")
    office.set_network(:lost_reply(1))
    office.click("Send the invitation")
    scenarios.wait(45s)
    expect office.count(css("dialog")) == 0
    expect office.texts(css(".job")) == ["Finance clerk", "Council member"]
  })
}

test "a clerk can disable another, even the first, but not themselves" with scenarios {
  play(() => {
    ((ann, ann_id), first) = (invited("ann", :clerk), signed_in("clerk"))
    ann.send(Server.people.set_disabled(id_of(ann, "clerk"), true))
    expect first.send(Server.people.list()) fails e and e.kind is :signed_out
    expect ann.send(Server.people.set_disabled(ann_id, true)) fails e and e.kind is :forbidden
  })
}

test "the clerk can change her name, but not her own role" with scenarios {
  play(() => {
    clerk = signed_in("clerk")
    (id, was) = (id_of(clerk, "clerk"), Profile { name: "Finance clerk", role: :clerk })
    demotion = Edit.of(was, Profile { ..was, role: :head })
    expect clerk.send(Server.people.change(id, demotion)) fails e
      and e.message == "Only another clerk can change your role."
    _ = clerk.send(Server.people.change(id, Edit.of(was, Profile { ..was, name: "Marge" })))
    expect clerk.send(Server.account.me()).name == "Marge"
  })
}

test "a head who joins the council or leaves no longer heads a department" with scenarios {
  play_in_new_town(() => {
    clerk = signed_in("clerk")
    roads = clerk.send(Server.town.add_department("Roads"))
    ((_, hal), (_, ida)) = (invited("hal", :head, [roads]), invited("ida", :head, [roads]))
    expect clerk.send(Server.town.departments())[0].heads.sorted() == ["hal", "ida"]

    was = Profile { name: "hal", role: :head, departments: [roads] }
    _ = clerk.send(Server.people.change(hal, Edit.of(was, Profile { ..was, role: :council })))
    expect clerk.send(Server.town.departments())[0].heads == ["ida"]
    clerk.send(Server.people.set_disabled(ida, true))
    expect clerk.send(Server.town.departments())[0].heads.is_empty()
  })
}

test "a withdrawn invitation's link opens no account, and its departments are freed"
    with scenarios, test_tabs {
  play_in_new_town(() => {
    (clerk, since) = (signed_in("clerk"), checkpoint())
    roads = clerk.send(Server.town.add_department("Roads"))
    ann = Profile { name: "Ann", role: :head, departments: [roads] }
    clerk.send(Server.people.invite("ann@example.com", ann))
    (code, office) = (mailed_code("ann", since), clerk.open_tab("/town"))
    office.click("Withdraw Ann's invitation")

    expect office.texts(css(".job")) == ["Finance clerk"]
    expect anonymous().send(Server.reset.set_password(code, "a-password")) fails _
    expect clerk.send(Server.town.departments())[0].heads.is_empty()
  })
}

test "someone who has accepted can't be withdrawn, and comes back with no departments"
    with scenarios {
  play_in_new_town(() => {
    clerk = signed_in("clerk")
    roads = clerk.send(Server.town.add_department("Roads"))
    (hal, id) = invited("hal", :head, [roads])
    expect clerk.send(Server.people.withdraw(id)) fails _
    _ = hal.send(Server.lines.add(roads, "Salt", 10, "As last year"))

    clerk.send(Server.people.set_disabled(id, true))
    clerk.send(Server.people.set_disabled(id, false))
    expect signed_in("hal").send(Server.lines.add(roads, "Sand", 10, "Mine")) fails e
      and e.kind is :forbidden
  })
}

test "someone who is disabled while their profile is open isn't given a department"
    with scenarios, test_tabs {
  play_in_new_town(() => {
    clerk = signed_in("clerk")
    roads = clerk.send(Server.town.add_department("Roads"))
    ((_, joe), (other_clerk, _)) = (invited("Joe", :head), invited("Ann", :clerk))
    office = clerk.open_tab("/town")
    office.click("Edit Joe")
    office.click("Roads")
    other_clerk.send(Server.people.set_disabled(joe, true))
    office.click("Save")

    expect clerk.send(Server.town.departments())[0].heads.is_empty()
    expect office.has_text(css("dialog"), "Their account has been disabled")
    clerk.send(Server.people.set_disabled(joe, false))
    expect signed_in("Joe").send(Server.lines.add(roads, "Sand", 10, "Mine")) fails e
      and e.kind is :forbidden
  })
}

// ## Any presses, in any order, as from screens that are out of date

type Who = ann | hal
type Press = invite(Job) | resend | withdraw | change(Job) | disable | enable
type Job = councillor | roads_head | library_head | second_clerk

fn profile_for(person: Person, job: Job) -> Profile {
  name = "{job.name} at {person.email}"  // so that it isn't refused as the other person's
  match job {
    :councillor => Profile { name, role: :council }
    :roads_head => Profile { name, role: :head, departments: [1] }
    :library_head => Profile { name, role: :head, departments: [2] }
    :second_clerk => Profile { name, role: :clerk }
  }
}

// Returns false if it's refused.
fn try_press(clerk: TestClient, person: Person, press: Press) -> Bool {
  reply = match press {
    :invite(job) => clerk.post_call(Server.people.invite(person.email, profile_for(person, job)))
    :resend => clerk.post_call(Server.people.invite_again(person.id))
    :withdraw => clerk.post_call(Server.people.withdraw(person.id))
    :change(job) => clerk.post_call(
      Server.people.change(person.id, Edit.of(person.profile, profile_for(person, job)))
    )
    :disable => clerk.post_call(Server.people.set_disabled(person.id, true))
    :enable => clerk.post_call(Server.people.set_disabled(person.id, false))
  }

  expect reply.status() < 500
  reply.status() == 200
}

test "a profile changes only by an edit or a disabling, and only working heads have departments" (
  presses: [(Who, Press); 12],
) with scenarios {
  set_time_limit(2m)
  play_in_new_town(() => {
    clerk = signed_in("clerk")
    for name in ["Roads", "Library"] { _ = clerk.send(Server.town.add_department(name)) }
    _ = invited("hal", :head, [1])

    for (who, press) in presses {
      // Ann never accepts, and is invited afresh if she has been withdrawn.
      if not clerk.send(Server.people.list()).any(it => it.email == email_of("ann")) {
        clerk.send(Server.people.invite(email_of("ann"), Profile {
          name: "ann",
          role: :head,
          departments: [2],
        }))
      }

      var expected = clerk.send(Server.people.list())
      at = expected.find_where(it => it.email == email_of(who.name)) else never
      if try_press(clerk, expected[at], press) {
        match press {
          :change(job) => expected[at].profile = profile_for(expected[at], job)
          :disable => expected[at].profile.departments = []
          :withdraw => _ = expected.remove(at)
          :invite(_) | :resend | :enable => {}
        }
      }

      everyone = clerk.send(Server.people.list())
      expect everyone.map(it => (it.id, it.profile)) == expected.map(it => (it.id, it.profile))
      for person in everyone {
        expect person.profile.departments.is_empty()
          or (person.profile.role is :head and not person.is_disabled)
      }
    }
  })
}
