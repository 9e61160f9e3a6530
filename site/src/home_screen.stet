// The first screen, where a council member taps the color that they're holding.
import ../../src/account
import ../../src/packets { Cover, Shelf }
import ../../src/roles { Role }
import ../../src/town
import ./layout { Shell }
import ./set_up { SetUp }
import ./three_totals { TodaysTotals }
import ./wording

view Home() at "/" in Shell {
  live me = await Server.account.me()
  live about = await Server.town.about()
  live shelf = await Server.packets.shelf()

  if @about is not none {
    <PacketPicker shelf={@shelf} role={@me.role}/>
  } else if @me.role is :clerk {
    <SetUp/>
  } else {
    <p class="empty">"The clerk hasn't opened the register yet. Please come back later."</p>
  }
}

view PacketPicker(shelf: Shelf, role: Role) {
  <header>
    <hgroup>
      <h1>"Which packet are you holding?"</h1>
      <p>"Tap its color to see what has changed since it was printed."</p>
    </hgroup>
    <NextJob role={role} has_lines={shelf.standing.last_entry > 0}/>
  </header>
  if shelf.newest_first.is_empty() {
    <p class="empty">
      "No packet has been issued yet. Each one will appear here, in its own color."
    </p>
  }
  <ul class="packets">
    for i, cover in shelf.newest_first { <PacketTile cover={cover} is_newest={i == 0}/> }
  </ul>
  <TodaysTotals label="Today's draft comes to" totals={shelf.standing.totals}/>
}

// A way to what a head or the clerk has most likely come to do.
view NextJob(role: Role, has_lines: Bool) {
  match role {
    :council => {}
    :head => <a class="button primary" href="/budget">"Revise your lines"</a>
    :clerk if has_lines => <a class="button primary" href="/packets">"Issue a packet"</a>
    :clerk => <a class="button primary" href="/town">"Add departments"</a>
  }
}

view PacketTile(cover: Cover, is_newest: Bool) {
  <li>
    <a class="packet paper-{cover.color.name}" href="/since/{cover.number}">
      if is_newest { <span class="newest">"Newest"</span> }
      <strong>{cover.name}</strong>
      <span>{wording.meeting(cover.meeting)}</span>
      <span class="count">{wording.changes_since(cover)}</span>
    </a>
  </li>
}
