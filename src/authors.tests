// The name on an entry or a packet means one person.
import calls { CallError, Edit }
import tasks
import test_tabs { css }
import server/scenarios { TestClient, checkpoint, start, wait }
import ./account { signed_in }
import ./main { play }
import ./people { id_of, Person, Profile }
import ./register
import ./sample
import ./testing/acts { issue_for, profile_of, revise, set_name }
import ./testing/larkspur { play_in_larkspur, salt }

with scenarios

fn invite(clerk: TestClient, who: Str, name: Str) {
  clerk.send(Server.people.invite("{who}@example.com", Profile { name, role: :clerk }))
}

const advice = "That name is taken. Add an initial to tell the two people apart."

fn is_taken(error: CallError) -> Bool { error.message == advice and error.field == "name" }

fn authors(reader: TestClient) -> List<Text> {
  reader.send(Server.register.newest_first()).map(it => copy it.author)
}

test "the clerk can't take Hal's name, so the council reads that her revision is hers" {
  play_in_larkspur(:salt_only, cast => {
    for name in ["Hal", " hal "] {
      expect set_name(cast.clerk, "clerk", name) fails e and is_taken(e)
    }

    revise(cast.clerk, salt, 11_000)
    expect authors(cast.cora) == ["Finance clerk", "Hal"]
  })
}

test "a name that Hal has signed with stays his, and he can go back to it" {
  play_in_larkspur(:salt_only, cast => {
    set_name(cast.clerk, "hal", "Harold")
    for name in ["Hal", "Harold"] {
      expect set_name(cast.clerk, "clerk", name) fails e and is_taken(e)
    }

    (everyone, since) = (cast.clerk.send(Server.people.list()), checkpoint())
    expect invite(cast.clerk, "other", "Hal") fails e and is_taken(e)
    wait(1m)
    expect since.outgoing_calls("MAIL").is_empty()
    expect cast.clerk.send(Server.people.list()) == everyone
    expect authors(cast.cora) == ["Hal"]

    set_name(cast.clerk, "hal", "Hal")
    expect cast.hal.send(Server.account.me()).name == "Hal" and authors(cast.cora) == ["Hal"]
  })
}

test "a name that was never signed with is free once nobody has it, even as an invitation" {
  play_in_larkspur(:salt_only, cast => {
    set_name(cast.clerk, "ida", "Ida B.")
    invite(cast.clerk, "second", "Ida")
    expect invite(cast.clerk, "third", "IDA") fails e and is_taken(e)
    expect set_name(cast.clerk, "ida", "Ida") fails e and is_taken(e)
    cast.clerk.send(Server.people.withdraw(id_of(cast.clerk, "second")))
    invite(cast.clerk, "third", "IDA")
  })
}

test "a disabled account keeps its name" {
  play_in_larkspur(:salt_only, cast => {
    cast.clerk.send(Server.people.set_disabled(id_of(cast.clerk, "ida"), true))
    expect invite(cast.clerk, "second", "Ida") fails e and is_taken(e)
    invite(cast.clerk, "second", "Ida M.")
  })
}

// Restarts the server with another ADMIN_EMAIL, and returns the name that their account is given.
fn add_clerk_at_startup(who: Str) -> Text {
  start(["ADMIN_EMAIL={who}@example.com"])
  copy signed_in(who).send(Server.account.me()).name
}

test "a packet holds its issuer's name, and a clerk who's added at startup gets a free one" {
  play_in_larkspur(:salt_only, cast => {
    _ = issue_for(cast.clerk, 2)
    set_name(cast.clerk, "clerk", "Grace")
    expect invite(cast.clerk, "second", "Finance clerk") fails e and is_taken(e)
    expect add_clerk_at_startup("second") == "Finance clerk 2"

    set_name(cast.clerk, "ida", "finance  clerk 3")
    expect add_clerk_at_startup("third") == "Finance clerk 4"
  })
}

test "the clerk is advised beside the name field, and what she typed stays" with test_tabs {
  play_in_larkspur(:salt_only, cast => {
    office = cast.clerk.open_tab("/town")
    is_inviting = each(true, false)
    office.click(if is_inviting { "Invite someone" } else { "Edit Ida" })
    if is_inviting { office.type("Email", "other@example.com") }
    office.type("Name", "hal")
    office.press_in("Name", "enter")
    expect office.texts(css(".field-error")) == [advice]
    expect office.attribute("Name", "aria-invalid") == "true" and office.value("Name") == "hal"

    office.type("Name", "Hal B.")
    office.press_in("Name", "enter")
    expect office.count(css("dialog")) == 0 and office.is_visible("Edit Hal B.")
  })
}

test "of three presses at once that ask for one name, exactly one gets it" {
  play_in_larkspur(:salt_only, cast => {
    (clerk, ida) = (copy cast.clerk, id_of(cast.clerk, "ida"))
    was = profile_of(clerk, "ida")
    simulate(only: [], () => {
      replies = tasks.map_index(3, i => if i == 0 {
        clerk.post_call(Server.people.change(ida, Edit.of(was, Profile { ..was, name: "Pat" })))
      } else {
        clerk.post_call(Server.people.invite("pat{i}@example.com", Profile {
          name: "PAT",
          role: :head,
        }))
      })

      expect replies.count(reply => reply.status() == 200) == 1
      expect replies.count(reply => reply.contains(advice)) == 2
    })
  })
}

// ## The sample town

const walt = "Walt Brandvold"

fn person_called(clerk: TestClient, name: Str) -> Person {
  copy (clerk.send(Server.people.list()).first_where(it => it.profile.name == name) else never)
}

fn edit_person(clerk: TestClient, name: Str, profile: Profile) {
  person = person_called(clerk, name)
  _ = clerk.send(Server.people.change(person.id, Edit.of(person.profile, profile)))
}

test "the sample's history holds no name, but the first real entry or packet after it does" {
  play(() => {
    clerk = signed_in("clerk")
    clerk.send(Server.sample.load())
    edit_person(clerk, walt, Profile { name: walt, role: :head, departments: [1, 2] })
    edit_person(clerk, walt, Profile { name: "Walter", role: :head })
    edit_person(clerk, "Walter", Profile { name: walt, role: :head })

    // The last entry is Sam's, and the packets are Marge's.
    clerk.send(Server.people.withdraw(person_called(clerk, "Sam Whitefeather").id))
    invite(clerk, "sam", "Sam Whitefeather")
    invite(clerk, "marge", "Marge Tuttle")

    if each(true, false) { revise(clerk, 1, 5) } else { _ = issue_for(clerk, 2) }
    set_name(clerk, "clerk", "Grace")
    expect invite(clerk, "second", "Finance clerk") fails e and is_taken(e)
  })
}

test "the sample loads even if someone has one of its names, and they aren't given a namesake" {
  play(() => {
    clerk = signed_in("clerk")
    set_name(clerk, "clerk", walt)
    clerk.send(Server.sample.load())
    expect person_called(clerk, "Walt Brandvold 2").email == "walt@wrenfield.example"
    names = clerk.send(Server.people.list()).map(it => copy it.profile.name)
    expect names.size == 10 and Set.of(names).size == 10
  })
}
