// At any width from 320 pixels up, every digit of every amount shows, with no sideways scrolling.
import test_tabs { BrowserTab, css, role }
import server/scenarios { wait }
import ./account { signed_in }
import ./lines
import ./main { play }
import ./sample
import ./testing/acts {
  give_value, issue_for, rename, rename_department, revise, set_name, taxable_value,
}
import ./testing/larkspur { aid, Cast, play_after_tangerine, revise_both_sides, roads, salt }

with scenarios, test_tabs

const widths = [320, 768, 770, 810, 834, 874, 900, 1_024]
const markups = "/since/1?reading=markups"

// Nothing spills out of its box, is cut off by it, or has to be scrolled to. A data table is meant
// to reach past its layout, into the card's padding.
fn fits(tab: BrowserTab) -> Bool {
  boxes = "div, p, li, td, dd, h1, h2, h3, hgroup, figure, form, dialog, input.amount, .packet"
  not tab.overflows_horizontally(
    css("html, main :is({boxes}):not(.sr-only, .table-layout, .table-toolbar *), [data-kind]")
  )
}

// It's in a cell of the table, on one line and inside the window.
fn shows_whole(tab: BrowserTab, amount: Str, width: Int) -> Bool {
  tab.bounding_boxes(css("td *", text: amount))
    .all(box => box.height < 30.0 and box.x >= 0.0 and box.x + box.width <= F64(width))
}

test "no amount is cut off in the sample's markups or its register" {
  set_time_limit(2m)
  play(() => {
    clerk = signed_in("clerk")
    clerk.send(Server.sample.load())
    (address, amounts) =
      each((markups, ["−$33,000", "+$12,450"]), ("/register", ["+$14,800", "−$2,600"]))
    tab = clerk.open_tab(address)
    for width in widths {
      tab.resize(width, 1_000)
      expect fits(tab) and amounts.all(it => shows_whole(tab, it, width))
    }
  })
}

test "nor is the largest, beside the longest name" {
  set_time_limit(2m)
  play_after_tangerine(:both_sides, cast => {
    rename(cast.hal, salt, "W".repeat(80))
    revise(cast.hal, salt, 999_999_999.99)
    (copy_tab, register) = (cast.cora.open_tab(markups), cast.cora.open_tab("/register"))
    for width in widths {
      for tab in [copy_tab, register] {
        tab.resize(width, 1_000)
        expect fits(tab) and shows_whole(tab, "+$999,989,999.99", width)
      }

      expect shows_whole(copy_tab, "$1,000,000,749.49", width)
    }
  })
}

// ## Every screen

// The amounts that stand alone and are broken over two lines, where each half reads as an amount.
fn broken_amounts(tab: BrowserTab) -> List<Text> {
  alone = css("main :is(span, strong, del, dd):not(:has(*), .sr-only)", showing: "$")
  if tab.count(alone) == 0 { return [] }
  boxes = tab.bounding_boxes(alone)
  var found = List<Text>()
  for i, text in tab.texts(alone) {
    character_width = boxes[i].width / F64(text.char_count())
    if not text.has(' ') and boxes[i].height > 3.5 * character_width { found.push(copy text) }
  }

  found
}

// A label that's wider than its stair goes behind the next one.
fn are_labels_clear(tab: BrowserTab) -> Bool {
  if tab.texts(css(".stair .amount")).is_empty() { return true }
  stair = tab.bounding_boxes(css(".stair .riser"))[0]
  tab.bounding_boxes(css(".stair .amount")).all(label => label.width <= stair.width + 1.0)
}

// Tangerine is small, Bluebird has a great deal to raise, and today a great deal is left over.
fn grow(cast: Cast, more_lines: Int, taxable_value: Str) {
  set_name(cast.clerk, "hal", "H".repeat(80))
  rename_department(cast.clerk, roads, "Roads", "R".repeat(80))
  rename(cast.hal, salt, "W".repeat(80))
  revise(cast.hal, salt, 999_999_999.99, "M".repeat(400))
  for n in 0..more_lines {
    _ = cast.hal.send(Server.lines.add(roads, "Bridge {n}", 999_999_999.99, "The largest"))
  }

  give_value(cast.clerk, taxable_value)
  _ = issue_for(cast.clerk, 9)
  revise(cast.hal, salt, 888.88)
  revise(cast.hal, aid, 999_999_999.99)
  _ = issue_for(cast.clerk, 9)
}

const screens = [
  "/", "/budget", "/lines/1", "/register", "/town",
  "/packets", "/packets/1", "/packets/2", "/packets/3",
  "/since/1", "/since/1?showing=spending", "/since/1?showing=revenue", "/since/2",
  "/since/1?reading=markups", "/since/2?reading=markups",
]

// Some are either side of where the layout changes.
const more_widths = [320, 360, 480, 641, 721, 769, 834, 900, 904, 960, 1_024, 1_100, 1_280]

test "every screen has each amount whole and on one line, with the longest names and largest lines" {
  set_time_limit(5m)
  play_after_tangerine(:both_sides, cast => {
    grow(cast, 0, "$999,999,999,999")
    tab = cast.clerk.open_tab(each(screens))
    for width in more_widths {
      tab.resize(width, 800)
      expect fits(tab) and are_labels_clear(tab) and broken_amounts(tab) == []
    }
  })
}

test "every digit still shows of a total or a rate that's too long for one line" {
  set_time_limit(5m)
  play_after_tangerine(:both_sides, cast => {
    grow(cast, 101, "$1")
    tab = cast.clerk.open_tab("/")
    for address in screens {
      tab.visit(address)
      for width in [320, 834, 1_024] {
        tab.resize(width, 800)
        expect fits(tab)
      }
    }
  })
}

test "so does the register with its Department column too" {
  set_time_limit(2m)
  play_after_tangerine(:both_sides, cast => {
    grow(cast, 0, "")
    tab = cast.cora.open_tab("/register")
    tab.click("Columns")
    tab.click(role(:checkbox, "Department"))
    expect tab.count(css("th")) == 6
    for width in more_widths {
      tab.resize(width, 800)
      expect fits(tab) and broken_amounts(tab) == []
    }
  })
}

test "a phone fits everyday names too, with no rate, money left over, or the least or greatest rate" {
  set_time_limit(5m)
  (printed_value, value, has_money_left) = each(
    ("", "", false),
    ("", "", true),
    ("", "1074950", false),
    ("1074950", "$1", false),
    ("$1", "$999,999,999,999", false),
  )
  play_after_tangerine(:both_sides, cast => {
    revise_both_sides(cast)
    give_value(cast.clerk, printed_value)
    _ = issue_for(cast.clerk, 9)
    if has_money_left { revise(cast.hal, aid, 999_999_999.99) }
    give_value(cast.clerk, value)
    _ = issue_for(cast.clerk, 9)

    tab = cast.clerk.open_tab("/")
    tab.resize(390, 800)
    for address in screens {
      tab.visit(address)
      expect fits(tab)
    }
  })
}

test "the markups and the register fit on paper" {
  set_time_limit(2m)
  play_after_tangerine(:both_sides, cast => {
    grow(cast, 0, "$1")
    tab = cast.cora.open_tab(each("/since/2?reading=markups", "/register"))
    tab.set_printing(true)
    tab.resize(720, 1_000)
    expect fits(tab) and broken_amounts(tab) == []
  })
}

test "the sample's stairs hide no part of their labels" {
  set_time_limit(2m)
  play(() => {
    clerk = signed_in("clerk")
    clerk.send(Server.sample.load())
    tab = clerk.open_tab(each("/since/1?showing=revenue", "/since/3?showing=spending", "/since/4"))
    for width in more_widths {
      tab.resize(width, 800)
      expect fits(tab) and are_labels_clear(tab)
    }
  })
}

test "the largest amount is whole on a phone as it's typed, asked about and saved" {
  set_time_limit(2m)
  play_after_tangerine(:both_sides, cast => {
    grow(cast, 0, "")
    tab = cast.hal.open_tab("/lines/{salt}")
    tab.resize(320, 568)
    tab.click("Correct entry 6")
    revise(cast.clerk, salt, 999_999_999.98)
    tab.type("New figure, in dollars", "$999,999,999.99")
    tab.type("What was wrong?", "It was too low")
    wait(5s)
    tab.click("Save")
    expect tab.has_text(css("dialog"), "it's now $999,999,999.98.")
    expect fits(tab) and broken_amounts(tab) == []
    tab.click("Save")
    expect tab.has_text(css("[data-kind]"), "is now $999,999,999.99.") and fits(tab)
  })
}
