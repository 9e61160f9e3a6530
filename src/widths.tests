// At any width from 320 pixels up, every digit of every amount shows, with no sideways scrolling.
import test_tabs { BrowserTab, css }
import server/scenarios
import ./account { signed_in }
import ./larkspur { rename, revise }
import ./main { play }
import ./revenue { play_with_revenue, salt }
import ./sample

with scenarios, test_tabs

const widths = [320, 768, 770, 810, 834, 874, 900, 1_024]
const markups = "/since/1?reading=markups"

// Nothing spills out of its box, is cut off by it, or has to be scrolled to.
fn fits(tab: BrowserTab) -> Bool {
  not tab.overflows_horizontally(css("html, .card, div:has(> table), td"))
}

// It's in a cell of the table, on one line and inside the window.
fn shows_whole(tab: BrowserTab, amount: Str, width: Int) -> Bool {
  tab.bounding_boxes(css("td *", text: amount))
    .all(box => box.height < 30.0 and box.x >= 0.0 and box.x + box.width <= F64(width))
}

test "no amount is cut off in the sample's markups or its register" {
  set_time_limit(2m)
  play(() => {
    clerk = signed_in("clerk")
    clerk.send(Server.sample.load())
    (address, amounts) =
      each((markups, ["−$33,000", "+$12,450"]), ("/register", ["+$14,800", "−$2,600"]))
    tab = clerk.open_tab(address)
    for width in widths {
      tab.resize(width, 1_000)
      expect fits(tab) and amounts.all(it => shows_whole(tab, it, width))
    }
  })
}

test "nor is the largest, beside the longest name" {
  set_time_limit(2m)
  play_with_revenue(cast => {
    rename(cast.hal, salt, "W".repeat(80))
    revise(cast.hal, salt, 999_999_999.99)
    (copy_tab, register) = (cast.cora.open_tab(markups), cast.cora.open_tab("/register"))
    for width in widths {
      for tab in [copy_tab, register] {
        tab.resize(width, 1_000)
        expect fits(tab) and shows_whole(tab, "+$999,989,999.99", width)
      }

      expect shows_whole(copy_tab, "$1,000,000,749.49", width)
    }
  })
}
