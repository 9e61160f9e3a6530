// No name, reason or note turns around what's beside it. These scenes begin with old data, since a
// new name can't have the controls that would.
import calls { Edit }
import test_tabs { BrowserTab, css }
import server/scenarios { wait }
import ./testing/acts { rename_department, revise }
import ./testing/larkspur { roads, salt }
import ./testing/old/before_direction_check { unruly_ending }
import ./testing/old/scenes { let_in, play_on_old_data }
import ./town { Details }

with scenarios, test_tabs

// What a name or a reason could turn around: each direction control that isn't one of a pair of
// isolates, each Hebrew letter outside such a pair, and each amount inside one.
fn unisolated(text: Str) -> List<Char> {
  var found = List<Char>(), is_isolated = false
  for character in text.chars {
    match character {
      '\u{2068}' if not is_isolated => is_isolated = true
      '\u{2069}' if is_isolated => is_isolated = false
      '\u{202a}'..='\u{202e}' | '\u{2066}'..='\u{2069}' => found.push(character)
      'א'..='ת' if not is_isolated => found.push(character)
      '$' if is_isolated => found.push(character)
      else => {}
    }
  }

  found
}

test "an old name or reason doesn't turn the figures beside it around" {
  (address, story) = each(("/lines/{salt}", ".story"), ("/register", "tbody tr"))
  play_on_old_data(:turned_names, clerk => {
    tab = clerk.open_tab(address)
    for sentence in ["It's still $91,000.", "Went up from $10,000 to $91,000."] {
      expect tab.texts(css(story, showing: sentence)).map(it => unisolated(it).size) == [0]
    }
  })
}

fn expect_all_isolated(tab: BrowserTab) {
  expect unisolated(tab.title()) == [] and unisolated(tab.texts(css("body")).join("")) == []
}

test "no name, reason or note can turn anything around, on any screen" {
  set_time_limit(2m)
  play_on_old_data(:all_turned, clerk => {
    rename_department(clerk, roads, "Roads{unruly_ending}", "Roads כביש")
    was = Details { name: "Larkspur{unruly_ending}", budget_year: 2028 }
    tab = let_in(clerk, "hal").open_tab("/account")
    expect_all_isolated(tab)
    tab.visit("/packets/1")
    expect_all_isolated(tab)
    _ = clerk.send(Server.town.change(Edit.of(was, Details { ..was, name: "Lark עיר" })))
    for address in [
      "/",
      "/budget",
      "/lines/{salt}",
      "/since/1",
      "/since/1?reading=markups",
      "/register",
    ] {
      tab.visit(address)
      expect_all_isolated(tab)
    }

    for button in ["Filter by Department", "Filter by Who"] {
      tab.click(button)
      expect_all_isolated(tab)
      tab.press("escape")
    }
  })
}

test "nor in any form, or in what's said of a save" {
  set_time_limit(2m)
  play_on_old_data(:all_turned, clerk => {
    hal = let_in(clerk, "hal")
    tab = clerk.open_tab("/town")
    for opener in ["Edit Hal", "Disable Hal", "Invite someone"] {
      tab.click(
        css("button[aria-label^='{opener}'], button:not([aria-label])", showing: opener.cut(' ').0)
      )
      expect_all_isolated(tab)
      tab.click("Cancel")
    }

    tab.visit("/budget")
    tab.click(css(".department:has([href='/lines/{salt}']) .add"))
    tab.type("What's it for?", "חול")
    tab.type("Amount, in dollars", "100")
    tab.type("Why?", "It's needed")
    expect_all_isolated(tab)
    tab.click("Add the line")
    expect tab.has_text(css("[data-kind]"), "Added")
    expect_all_isolated(tab)

    tab.visit("/lines/{salt}")
    tab.click("Rename")
    expect_all_isolated(tab)
    tab.click("Cancel")
    tab.click("Correct entry 1")
    tab.type("New figure, in dollars", "9000")
    tab.type("What was wrong?", "It was too high")
    revise(hal, salt, 12_000, "Ice{unruly_ending}")
    wait(5s)
    tab.click("Save")
    expect tab.has_text(css("dialog"), "Do you still want it?")
    expect_all_isolated(tab)
    tab.click("Save")
    expect tab.has_text(css("[data-kind]"), "is now $9,000.")
    expect_all_isolated(tab)
  })
}
