import calls { Edit, Seen }
import server/access_test { Customer }
import server/scenarios { anonymous }
import server/two_worlds
import ./account { signed_in }
import ./main { play }
import ./packets
import ./people { invited, Profile }
import ./testing/acts { figure_of, issue_for, march, revise }
import ./testing/larkspur { play_in_new_town }
import ./town { Details }

// This finds each export by itself, and fails if someone can use one that isn't for their role.
// Everyone in the town works on the same budget, so all that they may read is shared.
test "each role is refused by every route that isn't meant for it" with scenarios {
  set_time_limit(5m)
  access_test.run(play_in_new_town, set_up_users, [:shared("/*")])
}

// This plays a scene twice, changing only a secret, and fails if any route then sends an outsider
// something different.
test "only the clerk can tell what someone's email address is" with scenarios {
  set_time_limit(5m)
  two_worlds.run(play, worlds => {
    (clerk, (bo, _)) = (signed_in("clerk"), invited("bo"))
    ann = Profile { name: "Ann", role: :council }
    _ = worlds.secretly_either(
      owner: clerk,
      outsiders: [bo, anonymous()],
      () => clerk.post_call(Server.people.invite("ann@example.com", ann)),
      () => clerk.post_call(Server.people.invite("amy@example.com", ann)),
    )

    // The test can't make up arguments for these by itself.
    (details, standing) =
      (Details { name: "Larkspur", budget_year: 2028 }, clerk.send(Server.packets.shelf()).standing)
    for outsider in [copy bo, anonymous()] {
      _ = outsider.post_call(Server.town.set_up("Larkspur", 2028))
      _ = outsider.post_call(Server.town.change(Edit.of(details, details)))
      _ = outsider.post_call(Server.town.set_taxable_value(Edit.of("", "3000000")))
      _ = outsider.post_call(Server.town.add_department("Roads"))
      _ = outsider.post_call(Server.packets.issue(Seen.of(standing), march(2)))
    }
  })
}

// What a role may use is listed after `except`, so that a route that's added later is refused too.
const open_to_all = "/_calls/account/sign_in /_calls/reset/* /_calls/session /_calls/sign_out"

const for_readers = "{open_to_all} /_calls/account/* /_calls/town/about /_calls/town/departments /_calls/budget/* /_calls/staircase/* /_calls/register/* /_calls/packets/shelf /_calls/packets/printout"

// This is called for each of two names, on one server.
fn set_up_users(name: Str) -> Customer {
  clerk = signed_in("clerk")
  office = clerk.send(Server.town.add_department("Office of {name}"))
  ((member, _), (head, _)) = (invited(name), invited("head-{name}", :head, [office]))
  (leaver, leaver_id) = invited("left-{name}", :head, [office])
  stamps = head.send(Server.lines.add(office, "Stamps for {name}", 10, "As last year"))
  revise(head, stamps, 12)
  head.send(Server.lines.rename(Seen.of(figure_of(head, stamps)), "Postage for {name}", "Clearer"))
  _ = issue_for(clerk, 2)
  clerk.send(Server.people.set_disabled(leaver_id, true))
  Customer {
    people: [copy head, copy member],
    staff: [clerk],
    staff_only: ["/_calls/people/*"],
    refused: [
      (leaver, "/_calls/* except {open_to_all}"),
      (member, "/_calls/* except {for_readers}"),
      (head, "/_calls/* except {for_readers} /_calls/lines/*"),
    ],
  }
}
