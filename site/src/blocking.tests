// Page tests of what happens when a snail's way is barred.
import test_tabs { css, wait }

import ./games { blocked_position, cornering_opening, first_moves, long_game, record_of }
import ./page { advice, glowing, ground, label, open_record, plan_route, saved_game, scores }
import ./rules/opponent { Skill }

with test_tabs

test "a snail that's blocked by the vent and its rival can rest, and scores for it" {
  tab = open_record(blocked_position())
  expect tab.texts(css(".brass .choice")) == ["hits the vent", "hits Steel", "hits the vent"]
  expect advice(tab) == "Brass, you're blocked, so rest where you are."
  expect glowing(tab) == ["E4"] and scores(tab) == ["3", "1"]

  tab.click(each("Blocked: rest here", ground("E4")))
  tab.click("Rest at E4")
  expect scores(tab) == ["4", "1"]
  expect tab.count(css(".panel.brass .segment")) == 13
}

test "a snail that can move isn't offered a rest" {
  tab = open_record(record_of(4, :forager, "D2 D6"))
  expect not tab.is_visible("Blocked: rest here")
  tab.click(ground("D2"))
  expect tab.count(css(".leg")) == 0
}

test "Steel's tile can be planned while it thinks, and the plan stands if it leaves" {
  tab = open_record(record_of(1, :forager, first_moves(long_game, 11)))
  expect advice(tab) == "Steel is thinking…" and label(tab, ".snail.steel") == "Steel, at E4"
  expect glowing(tab) == ["E4", "F3"]
  plan_route(tab, ["E4"])
  wait(1s)
  expect label(tab, ".snail.steel") == "Steel, at E5"
  tab.click("Go to E4")
  expect label(tab, ".snail.brass") == "Brass, at E4"
}

test "the waiting snail's segments aren't shown as blocked by a mover that can leave" {
  tab = open_record(record_of(1, each(none, some(Skill.forager)), first_moves(long_game, 11)))
  expect tab.texts(css(".brass .choice")) == ["to F3", "hits the vent", "to E4"]
}

test "a mover that must rest blocks either waiting snail's segments, in play and in the look back" {
  (record, panel, moves) = each(
    (blocked_position(), "steel", "to E5, hits Brass, to B3"),
    (
      record_of(19, none, "E1 D6 E2 D5 E3 C5 E4 D6 E5 E6 F5"),
      "brass",
      "hits Steel, off the edge, off the edge",
    ),
  )
  expect open_record(record).texts(css(".{panel} .choice")).join(", ") == moves

  var whole = copy record
  while whole.last_position().moves().first() is some(tile) { whole.moves.push(tile) }
  tab = open_record(whole)
  tab.type("Drag to look back", "{record.moves.size}")
  expect tab.texts(css(".{panel} .choice")).join(", ") == moves
}

test "Steel's tile can't be planned while it thinks, if it must rest there" {
  tab = open_record(record_of(25, :forager, cornering_opening))
  plan_route(tab, ["B4", "B4"])
  expect advice(tab) == "Steel is thinking…" and glowing(tab) == ["B3"]
  expect tab.texts(css(".brass .choice")) == ["to B3", "hits Steel", "off the edge"]
  expect tab.is_disabled(css("[data-turn='6'] .offer:nth-child(2)"))
  tab.press("2")
  tab.click(ground("B5"))
  expect tab.count(css(".leg")) == 0
  wait(1s)
  expect saved_game(tab) == record_of(25, :forager, "{cornering_opening} B4 B5")
}
