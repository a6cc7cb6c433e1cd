// Page tests of a move that cuts a plan short, and that every window then says so.
import random
import test_tabs { BrowserTab, css, open_tab, wait }

import ./games { cornering_opening, first_moves, long_game, record_of }
import ./page { advice, glowing, label, open_record, pick_skill, plan_route, saved_game, take_step }
import ./rules/opponent { Skill }

with test_tabs

const cut_by_steel = "Steel's move has cut your plan short."

// Before Brass's turn 7. If it goes to E4, Steel takes D5.
fn open_two_windows() -> List<BrowserTab> {
  [open_record(record_of(1, :forager, first_moves(long_game, 12))), open_tab("/")]
}

// Waits for Steel's reply, and has this window make it, by starting the other's pause again.
fn reply_in(tabs: [BrowserTab], replying: Int) {
  wait(400ms)
  tabs[1 - replying].reload()
  wait(1s)
}

test "a plan is cut short when the rival takes its next tile" {
  tab = open_record(record_of(1, none, "D2 D6 D3 D5 C2 D6 B2 E5 C3 D5"))
  plan_route(tab, ["B3", "C4"])
  take_step(tab)
  plan_route(tab, ["C4", "C4"])
  expect advice(tab) == cut_by_steel
  expect tab.count(css(".leg")) == 0 and not glowing(tab).has("C4")
}

test "a step that was planned while Steel thought is dropped if it lands there" {
  tab = open_record(record_of(1, :forager, first_moves(long_game, 13)))
  plan_route(tab, ["D5"])
  expect tab.count(css(".leg")) == 1
  wait(1s)
  expect label(tab, ".snail.steel") == "Steel, at D5"
  expect advice(tab) == cut_by_steel
  expect tab.count(css(".leg")) == 0 and glowing(tab) == ["E5"]
}

test "a plan loses just the step that needed what Steel has grazed, and a reload still says so" {
  tab = open_record(record_of(1, :forager, first_moves(long_game, 8)))
  tab.click("Suggest")
  expect tab.texts(css(".result b")).join(" ") == "D3 E3 E4 D5 B3 C4 D5 D3"
  take_step(tab)
  for _ in 0..2 {
    expect label(tab, ".snail.steel") == "Steel, at E4" and advice(tab) == cut_by_steel
    expect tab.texts(css(".result b")).join(" ") == "E3 E4 D5 B3 C4 D5"
    tab.reload()
  }
}

test "both windows say that Steel has cut the plan, whichever made the reply" {
  tabs = open_two_windows()
  plan_route(tabs[0], ["E4", "D5"])
  tabs[0].click("Go to E4")
  reply_in(tabs, each(0, 1))
  for tab in tabs {
    expect label(tab, ".snail.steel") == "Steel, at D5" and tab.count(css(".leg")) == 0
    expect advice(tab) == cut_by_steel
  }
}

test "neither window reports a cut if Steel's reply cut nothing" {
  tabs = open_two_windows()
  plan_route(tabs[0], ["E4"])
  tabs[0].click("Go to E4")
  reply_in(tabs, each(0, 1))
  for tab in tabs { expect advice(tab) == "Brass, pick a glowing tile." }
}

test "the report of a cut leaves both windows once the player plans, or picks a skill, in either" {
  tabs = open_two_windows()
  plan_route(tabs[0], ["E4", "D5"])
  tabs[0].click("Go to E4")
  wait(1s)
  for tab in tabs { expect tab.texts(css(".prompt .warning")) == [cut_by_steel] }
  acting = tabs[each(0, 1)]
  if each(false, true) { pick_skill(acting, "Ancient") } else { acting.press("escape") }

  for tab in tabs { expect advice(tab) == "Brass, pick a glowing tile." }
}

test "a plan that leads to where Steel must rest is reported once it has rested" {
  tabs = [open_record(record_of(25, :forager, cornering_opening)), open_tab("/")]
  plan_route(tabs[0], ["B4", "B5"])
  tabs[0].click("Go to B4")
  for tab in tabs {
    expect advice(tab) == "Steel is thinking…" and tab.count(css(".leg")) == 0
  }

  reply_in(tabs, each(0, 1))
  for tab in tabs { expect advice(tab) == cut_by_steel }
}

test "no cut is reported if the player has planned anew before Steel rests" {
  tab = open_record(record_of(25, :forager, cornering_opening))
  plan_route(tab, ["B4", "B5"])
  tab.click("Go to B4")
  plan_route(tab, ["B3"])
  wait(1s)
  expect saved_game(tab) == record_of(25, :forager, "{cornering_opening} B4 B5")
  expect tab.texts(css(".result b")) == ["B3"] and tab.count(css(".prompt .warning")) == 0
}

test "a step that's saved just as another window takes its tile is reported as cut" {
  tab = open_record(record_of(1, :forager, first_moves(long_game, 14)))
  tab.store(:local, "routes", `{"brass":[{"q":1,"r":0}]}`)
  expect advice(tab) == cut_by_steel
}

test "a saved route that never could be followed isn't blamed on a move" {
  tab = open_record(record_of(1, :forager, first_moves(long_game, each(0, 14))))
  tab.store(:local, "routes", `{"brass":[{"q":3,"r":-3}]}`)
  expect advice(tab) == "Brass, pick a glowing tile."
}

test "whoever moves, and in whichever window, every window reports just the plans that lose a step" {
  set_time_limit(240s)
  (seed, skill) = each((1, some(Skill.forager)), (4, some(Skill.hatchling)), (1, none))
  var rng = random.new(seed), cuts = 0, whole_plans = 0
  tabs = [open_record(record_of(seed, skill, "")), open_tab("/")]

  // The steps that each side has planned and not yet taken.
  var left = [0, 0], side = 0
  for _ in 0..18 {
    tab = tabs[rng.below(2)]
    for key in ["escape", "s"] { tab.press(key) }
    left[side] = tab.count(css(".leg")) - 1
    tab.press("g")
    if skill is none {
      side = 1 - side
      wait(1s)
    } else {
      reply_in(tabs, rng.below(2))
    }

    is_cut = tab.count(css(".leg")) < left[side]
    report = "{["Steel", "Brass"][side]}'s move has cut your plan short."
    for shown in tabs { expect (advice(shown) == report) == is_cut }
    if is_cut { cuts += 1 } else { whole_plans += 1 }
  }

  expect cuts > 0 and whole_plans > 0
}
