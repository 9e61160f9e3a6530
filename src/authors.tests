// The name on an entry or a packet means one person.
import calls { CallError, Edit }
import server/scenarios { TestClient, checkpoint, start, wait }
import ./account { signed_in }
import ./larkspur { Cast, library, revise, roads, salt }
import ./lines
import ./main { play_in_town }
import ./packets { issue_for }
import ./people { id_of, invited, Profile }
import ./register
import ./town

with scenarios

// As in Larkspur, but Hal's Salt is the only entry.
fn play_with_salt(scene: fn(Cast)) {
  play_in_town(() => {
    clerk = signed_in("clerk")
    for name in ["Roads", "Library"] { _ = clerk.send(Server.town.add_department(name)) }
    (hal, ida) = (invited("Hal", :head, [roads]).0, invited("Ida", :head, [library]).0)
    _ = hal.send(Server.lines.add(roads, "Salt", 10_000, "As last year"))
    scene(Cast { clerk, hal, ida, cora: invited("Cora").0 })
  })
}

// `who` is the first part of their address, which stays the same.
pub fn profile_of(clerk: TestClient, who: Str) -> Profile {
  id = id_of(clerk, who)
  copy (clerk.send(Server.people.list()).first_where(it => it.id == id) else never).profile
}

pub fn set_name(clerk: TestClient, who: Str, name: Str) {
  was = profile_of(clerk, who)
  _ = clerk.send(Server.people.change(id_of(clerk, who), Edit.of(was, Profile { ..was, name })))
}

pub fn invite(clerk: TestClient, who: Str, name: Str) {
  clerk.send(Server.people.invite("{who}@example.com", Profile { name, role: :clerk }))
}

const advice = "That name is taken. Add an initial to tell the two people apart."

fn is_taken(error: CallError) -> Bool { error.message == advice and error.field == "name" }

fn authors(reader: TestClient) -> List<Text> {
  reader.send(Server.register.newest_first()).map(it => copy it.author)
}

test "the clerk can't take Hal's name, so the council reads that her revision is hers" {
  play_with_salt(cast => {
    for name in ["Hal", " hal "] {
      expect set_name(cast.clerk, "clerk", name) fails e and is_taken(e)
    }

    revise(cast.clerk, salt, 11_000)
    expect authors(cast.cora) == ["Finance clerk", "Hal"]
  })
}

test "a name that Hal has signed with stays his, and he can go back to it" {
  play_with_salt(cast => {
    set_name(cast.clerk, "hal", "Harold")
    for name in ["Hal", "Harold"] {
      expect set_name(cast.clerk, "clerk", name) fails e and is_taken(e)
    }

    (everyone, since) = (cast.clerk.send(Server.people.list()), checkpoint())
    expect invite(cast.clerk, "other", "Hal") fails e and is_taken(e)
    wait(1m)
    expect since.outgoing_calls("MAIL").is_empty()
    expect cast.clerk.send(Server.people.list()) == everyone
    expect authors(cast.cora) == ["Hal"]

    set_name(cast.clerk, "hal", "Hal")
    expect cast.hal.send(Server.account.me()).name == "Hal" and authors(cast.cora) == ["Hal"]
  })
}

test "a name that was never signed with is free once nobody has it, even as an invitation" {
  play_with_salt(cast => {
    set_name(cast.clerk, "ida", "Ida B.")
    invite(cast.clerk, "second", "Ida")
    expect invite(cast.clerk, "third", "IDA") fails e and is_taken(e)
    expect set_name(cast.clerk, "ida", "Ida") fails e and is_taken(e)
    cast.clerk.send(Server.people.withdraw(id_of(cast.clerk, "second")))
    invite(cast.clerk, "third", "IDA")
  })
}

test "a disabled account keeps its name" {
  play_with_salt(cast => {
    cast.clerk.send(Server.people.set_disabled(id_of(cast.clerk, "ida"), true))
    expect invite(cast.clerk, "second", "Ida") fails e and is_taken(e)
    invite(cast.clerk, "second", "Ida M.")
  })
}

// Restarts the server with another ADMIN_EMAIL, and returns the name that their account is given.
fn add_clerk_at_startup(who: Str) -> Text {
  start(["ADMIN_EMAIL={who}@example.com"])
  copy signed_in(who).send(Server.account.me()).name
}

test "a packet holds its issuer's name, and a clerk who's added at startup gets a free one" {
  play_with_salt(cast => {
    _ = issue_for(cast.clerk, 2)
    set_name(cast.clerk, "clerk", "Grace")
    expect invite(cast.clerk, "second", "Finance clerk") fails e and is_taken(e)
    expect add_clerk_at_startup("second") == "Finance clerk 2"

    set_name(cast.clerk, "ida", "finance  clerk 3")
    expect add_clerk_at_startup("third") == "Finance clerk 4"
  })
}
