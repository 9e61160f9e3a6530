// The proofs in races.stet take the store's word that changes come one at a time. This tries that
// on the whole server, with its tasks in another order for each input.
import tasks
import server/scenarios { wait }
import ../share/money { Usd }
import ./packets
import ./register
import ./testing/acts { figure_of, march }
import ./testing/larkspur { books, play_in_larkspur, salt }

type Button = issue | revise_salt | rename_salt | revise_books

// A call takes a few milliseconds, so these presses overlap.
type Delay = Int where 0 <= it <= 8
data Press { button: Button, after_ms: Delay }

test "five presses at once save one entry for each line, and at most one packet" (
  presses: [Press; 5],
) with scenarios {
  set_time_limit(2m)
  play_in_larkspur(:spending_only, cast => {
    standing = Seen.of(cast.clerk.send(Server.packets.shelf()).standing)
    (salt_seen, books_seen) =
      (Seen.of(figure_of(cast.hal, salt)), Seen.of(figure_of(cast.ida, books)))
    replies = tasks.map(presses, press => {
      wait(1ms * press.after_ms)
      match press.button {
        :issue => cast.clerk.post_call(Server.packets.issue(standing, march(2)))
        :revise_salt => cast.hal.post_call(Server.lines.revise(salt_seen, 11_000, "Ice"))
        :rename_salt => cast.clerk.post_call(Server.lines.rename(salt_seen, "Sand", "Clearer"))
        :revise_books => cast.ida.post_call(Server.lines.revise(books_seen, 4_000, "Even"))
      }
    })

    var saved = List<Button>()
    for i, reply in replies {
      if reply.status() == 200 {
        saved.push(presses[i].button)
      } else {
        expect reply.text_at("code") == "changed_elsewhere"
      }
    }

    pressed = presses.map(it => it.button)
    expect saved.count(is_for_salt) == min(pressed.count(is_for_salt), 1)
    expect saved.count(it => it is :revise_books)
      == min(pressed.count(it => it is :revise_books), 1)

    // An entry that gets in first stops the packet, and nothing else does.
    issued = saved.count(it => it is :issue)
    expect issued <= 1 and not saved.is_empty()
    shelf = cast.cora.send(Server.packets.shelf())
    expect shelf.newest_first.map(it => (it.totals.spending, it.changes_since))
      == List.filled(issued, (64_000.50, saved.size - issued))

    rise: Usd = if saved.has(:revise_salt) { 1_000 } else { 0 }
    cut: Usd = if saved.has(:revise_books) { 0.50 } else { 0 }
    expect shelf.standing.totals.spending == 64_000.50 + rise - cut
    expect cast.cora.send(Server.register.newest_first()).size == 3 + saved.size - issued
  })
}

fn is_for_salt(button: Button) -> Bool { button is :revise_salt | :rename_salt }
