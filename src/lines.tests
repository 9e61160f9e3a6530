import tasks
import server/scenarios { anonymous, kill, start }
import ./larkspur { books, figure_of, library, play_in_larkspur, revise, roads, salt }
import ./budget

with scenarios

test "a head revises their own line, and the clerk any line" {
  play_in_larkspur(cast => {
    revise(cast.hal, salt, 12_500.25)
    revise(cast.clerk, books, 3_000)
    today = cast.cora.send(Server.budget.today())
    expect today.departments.map(it => it.total) == [62_500.25, 3_000]
    expect today.total == 65_500.25
  })
}

test "the server refuses just those whom the page offers no button" {
  play_in_larkspur(cast => {
    for (person, may) in [
      (cast.clerk, true),
      (cast.hal, true),
      (cast.ida, false),
      (cast.cora, false),
    ] {
      expect person.send(Server.budget.today()).departments[0].may_revise == may
      if may { continue }
      seen = Seen.of(figure_of(person, salt))
      expect person.send(Server.lines.revise(seen, 1, "Mine")) fails e and e.kind is :forbidden
      expect person.send(Server.lines.rename(seen, "Sand", "Mine")) fails e and e.kind is :forbidden
      expect person.send(Server.lines.add(roads, "Sand", 1, "Mine")) fails e
        and e.kind is :forbidden
    }

    expect anonymous().send(Server.budget.today()) fails e and e.kind is :signed_out
  })
}

test "a revision from an old screen is refused with the new figure" {
  play_in_larkspur(cast => {
    seen = Seen.of(figure_of(cast.hal, salt))
    revise(cast.clerk, salt, 11_000)
    expect cast.hal.send(Server.lines.revise(seen, 9_000, "Mild winter")) fails e
      and e.message.contains("it's now $11,000")

    // Putting the amount back doesn't make that screen current.
    revise(cast.clerk, salt, 10_000)
    expect cast.hal.send(Server.lines.revise(seen, 9_000, "Mild winter")) fails e
      and e.code == "changed_elsewhere"
  })
}

test "of four revisions of one figure at once, exactly one is saved" {
  play_in_larkspur(cast => {
    simulate(only: [], () => {
      seen = Seen.of(figure_of(cast.hal, salt))
      authors = [copy cast.hal, copy cast.clerk, copy cast.hal, copy cast.clerk]
      amounts: List<Amount> = [100, 200, 300, 400]
      replies =
        tasks.map_index(4, i => authors[i].post_call(Server.lines.revise(seen, amounts[i], "Ice")))
      expect replies.count(reply => reply.status() == 200) == 1
      winner = replies.find_where(reply => reply.status() == 200) else never
      expect figure_of(cast.cora, salt)
        == Figure { line: salt, amount: amounts[winner], last_entry: 4 }
    })
  })
}

test "a revision is saved once, even if the server crashes or its disk fails" {
  play_in_larkspur(cast => {
    hal = cast.hal.with_header("idempotency-key", "one-press")
    revision = Server.lines.revise(Seen.of(figure_of(cast.hal, salt)), 12_000, "Ice")
    _ = simulate(() => hal.post_call(revision))
    hal.send(revision)
    kill()
    start([])
    expect figure_of(cast.cora, salt) == Figure { line: salt, amount: 12_000, last_entry: 4 }
  })
}

test "an entry that makes no sense is refused in plain words" {
  play_in_larkspur(cast => {
    (hal, seen) = (copy cast.hal, Seen.of(figure_of(cast.hal, salt)))
    expect hal.send(Server.lines.revise(seen, 10_000, "Ice")) fails e
      and e.message == "The line is already $10,000."
    expect hal.send(Server.lines.revise(seen, 9_000, "Oops", some(each(0, 2, 99)))) fails e
      and e.message == "That entry isn't for this line."
    expect hal.send(Server.lines.rename(seen, "paving", "Oops")) fails e and e.field == "name"
    expect hal.send(Server.lines.add(roads, "SALT", 1, "Oops")) fails e and e.field == "name"
    expect cast.clerk.send(Server.lines.add(9, "Sand", 1, "Oops")) fails e and e.kind is :not_found
    _ = cast.ida.send(Server.lines.add(library, "Salt", 1, "For the steps"))
  })
}
