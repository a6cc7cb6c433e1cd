// Page tests that every window says when a move has cut a plan short.
import test_tabs { BrowserTab, css, open_tab, wait }

import ./page { advice, label, long_game, open_record, plan_route, record_of }

with test_tabs

const cut_by_steel = "Steel's move has cut your plan short."

// Before Brass's turn 7. If it goes to E4, Steel takes D5.
fn open_two_windows() -> List<BrowserTab> {
  [open_record(record_of(1, :forager, long_game[..3 * 12])), open_tab("/")]
}

// Waits for Steel's reply, and has this window make it, by starting the other's pause again.
fn reply_in(tabs: [BrowserTab], replying: Int) {
  wait(400ms)
  tabs[1 - replying].reload()
  wait(1s)
}

test "both windows say that Steel has cut the plan, whichever made the reply" {
  tabs = open_two_windows()
  plan_route(tabs[0], ["E4", "D5"])
  tabs[0].click("Go to E4")
  reply_in(tabs, each(0, 1))
  for tab in tabs {
    expect label(tab, ".snail.steel") == "Steel, at D5" and tab.count(css(".leg")) == 0
    expect advice(tab) == cut_by_steel
  }
}

test "neither says so if nothing was cut" {
  tabs = open_two_windows()
  plan_route(tabs[0], ["E4"])
  tabs[0].click("Go to E4")
  reply_in(tabs, each(0, 1))
  for tab in tabs { expect advice(tab) == "Brass, pick a glowing tile." }
}
