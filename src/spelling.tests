import calls { Edit, Seen }
import server/scenarios
import ./lines
import ./testing/acts { figure_of }
import ./testing/larkspur { library, play_in_larkspur, roads, salt }
import ./town

// Each of these is shown as one space, and each of the next as nothing.
table Gap    | text: Str {
  space      | " "
  two_spaces | "  "
  tab        | "\t"
  new_line   | "\n"
  no_break   | "\u{a0}"
  braille    | "\u{2800}"
  mixed      | " \u{200b} "
}

table Unseen     | text: Str {
  nothing        | ""
  soft_hyphen    | "\u{ad}"
  zero_width     | "\u{200b}"
  direction_mark | "\u{200e}"
}

data Typing { before: Gap?, between: Gap, within: Unseen, after: Gap? }

fn Typing.of(self, first: Str, second: Str) -> Text {
  "{@before?.text else ""}{first}{@between.text}{second}{@within.text}s{@after?.text else ""}"
}

test "names that look alike are the same name, wherever one is given" (saved: Typing, again: Typing)
    with scenarios {
  set_time_limit(2m)
  play_in_larkspur(:spending_only, cast => {
    clerk = copy cast.clerk
    plows = clerk.send(Server.lines.add(roads, saved.of("Snow", "plow"), 1, "New"))
    _ = clerk.send(Server.town.add_department(saved.of("Snow", "plow")))

    (alike, shouted) = (again.of("Snow", "plow"), again.of("SNOW", "PLOW"))
    for name in [copy alike, copy shouted] {
      expect clerk.send(Server.lines.add(roads, name, 1, "Again")) fails e and e.field == "name"
      expect clerk.send(Server.lines.rename(Seen.of(figure_of(clerk, salt)), name, "Again")) fails e
        and e.field == "name"
      expect clerk.send(Server.town.add_department(name)) fails e and e.field == "name"
      expect clerk.send(Server.town.rename_department(library, Edit.of("Library", name))) fails e
        and e.field == "name"
    }

    // A rename has to make a difference that a member can see, and capitals do.
    seen = Seen.of(figure_of(clerk, plows))
    expect clerk.send(Server.lines.rename(seen, alike, "Again")) fails e
      and e.message == "That's already its name."
    clerk.send(Server.lines.rename(seen, shouted, "Louder"))

    for other in ["Snowplows", "Snow plow", "Snow-plows"] {
      _ = clerk.send(Server.lines.add(roads, other, 1, "Another"))
      _ = clerk.send(Server.town.add_department(other))
    }
  })
}
