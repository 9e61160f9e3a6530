import server/scenarios { wait }
import ./account { signed_in }
import ./main { play }
import ./people { invited }
import ./packets
import ./register

with scenarios

test "the sample town has four packets, and a history that's in order and in the past" {
  play(() => {
    wait(each(0h, 150h))  // on a Monday, and on a Sunday
    clerk = signed_in("clerk")
    clerk.send(Server.sample.load())
    shelf = clerk.send(Server.packets.shelf())
    expect shelf.newest_first.map(it => (it.name, it.changes_since))
      == [("Bubblegum", 6), ("Lemonade", 10), ("Bluebird", 15), ("Tangerine", 19)]

    times = clerk.send(Server.register.newest_first()).map(it => it.at)
    expect times.reversed() == times.sorted() and times[0] < Clock.now()
    expect clerk.send(Server.town.about())?.is_sample == true
  })
}

test "only the clerk loads the sample, and never over a real town" {
  play(() => {
    expect invited("hal", :head).0.send(Server.sample.load()) fails e and e.kind is :forbidden
    clerk = signed_in("clerk")
    clerk.send(Server.town.set_up("Larkspur", 2028))
    expect clerk.send(Server.sample.load()) fails e and e.message.contains("hasn't been set up")
  })
}
