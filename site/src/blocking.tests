// Page tests of what happens when a snail's way is barred.
import random
import test_tabs { css, open_tab, wait }

import ./games {
  blocked_opening, blocked_position, cornering_opening, first_moves, friends_before_turn, long_game,
  record_of,
}
import ./page {
  advice, glowing, ground, label, open_record, plan_route, saved_game, scores, take_step,
}
import ./rules/helpers { finished_record }
import ./rules/opponent { Skill }
import ./rules/plan { Plan }
import ./rules/record { Record }

with test_tabs

test "a snail that's blocked by the vent and its rival can rest, and scores for it" {
  tab = open_record(blocked_position())
  expect tab.texts(css(".brass .choice")) == ["hits the vent", "hits Steel", "hits the vent"]
  expect advice(tab) == "Brass, you're blocked, so rest where you are."
  expect glowing(tab) == ["E4"] and scores(tab) == ["3", "1"]

  tab.click(each("Blocked: rest here", ground("E4")))
  tab.click("Rest at E4")
  expect scores(tab) == ["4", "1"]
  expect tab.count(css(".panel.brass .segment")) == 13
}

test "a snail that can move isn't offered a rest" {
  tab = open_record(record_of(4, :forager, "D2 D6"))
  expect not tab.is_visible("Blocked: rest here")
  tab.click(ground("D2"))
  expect tab.count(css(".leg")) == 0
}

test "if a plan's only step ends blocked, the advice tells taking it from planning a rest" {
  tab = open_record(friends_before_turn(11))
  tab.click(ground("A1"))
  expect advice(tab) == `Pick A1 again to go there. "Blocked: rest here" plans a rest.`
  if each(false, true) { tab.click("Blocked: rest here") } else { tab.press("r") }
  expect tab.texts(css(".result b")) == ["A1", "rest"]
    and saved_game(tab) == friends_before_turn(11)

  tab.click("Back")
  tab.click(ground("A1"))
  expect label(tab, ".snail.brass") == "Brass, at A1" and saved_game(tab)?.moves.size == 21
}

test "if that step is itself a rest, the advice says that a second pick takes the rest" {
  tab = open_record(friends_before_turn(12))
  tab.click(ground("A1"))
  expect advice(tab) == `Pick A1 again to take the rest. "Blocked: rest here" plans another.`
  tab.click(ground("A1"))
  expect saved_game(tab)?.moves.size == 23
}

test "at the end of a longer plan, picking the tile only plans the rest" {
  tab = open_record(friends_before_turn(10))
  plan_route(tab, ["A2", "A1"])
  expect advice(tab) == "You'd be blocked there. Plan a rest, or take the first step."
  tab.click(ground("A1"))
  expect tab.texts(css(".result b")) == ["A2", "A1", "rest"]
    and saved_game(tab) == friends_before_turn(10)
}

test "that advice doesn't move the seafloor between the two picks" {
  set_time_limit(120s)
  tab = open_record(friends_before_turn(each(11, 12)))
  for (width, height) in [(360, 740), (820, 1180), (1280, 620)] {
    tab.resize(width, height)
    before = tab.bounding_box(ground("A1"))
    tab.click(ground("A1"))
    expect advice(tab).starts_with("Pick A1 again") and tab.bounding_box(ground("A1")) == before
    tab.press("escape")
  }
}

test "whatever is planned, picking its last tile makes a move just when the advice says so" {
  set_time_limit(120s)

  // The plans lead up to a rest in some game, or through it.
  seed = each(1..=10)
  var rng = random.new(seed)
  whole = finished_record(seed, List.filled_by(seed - 1, _ => u8(rng.below(6))))
  rest = List.filled_by(32, i => i + 4).first_where(at => whole.moves[at] == whole.moves[at - 2])
  for (turns_before, steps) in [(2, 1), (2, 2), (1, 1), (1, 2), (0, 1)] {
    count = (rest else 4) - 2 * turns_before
    record = Record { ..whole, moves: whole.moves[..count] }
    route = List.filled_by(steps, i => whole.moves[count + 2 * i])
    position = record.game_after(count)
    planned = Plan.along(position, position.mover(), route).route().map(tile => tile.name())
    tab = open_record(record)
    tab.press("escape")
    tab.click(ground(planned[0]))
    if planned.size == 2 and planned[1] == planned[0] {
      tab.press("r")
    } else {
      plan_route(tab, planned[1..])
    }

    (words, last) = (advice(tab), planned[planned.size - 1])
    expect tab.count(css(".leg")) == planned.size
    tab.click(ground(last))
    expect (saved_game(tab) != record) == words.contains("Pick {last} again")
    tab.close()
  }
}

test "a plan is cut short when the rival takes its next tile" {
  tab = open_record(record_of(1, none, "D2 D6 D3 D5 C2 D6 B2 E5 C3 D5"))
  plan_route(tab, ["B3", "C4"])
  take_step(tab)
  plan_route(tab, ["C4", "C4"])
  expect advice(tab) == "Steel's move has cut your plan short."
  expect tab.count(css(".leg")) == 0 and not glowing(tab).has("C4")
}

test "Steel's tile can be planned while it thinks, and the plan stands if it leaves" {
  tab = open_record(record_of(1, :forager, first_moves(long_game, 11)))
  expect advice(tab) == "Steel is thinking…" and label(tab, ".snail.steel") == "Steel, at E4"
  expect glowing(tab) == ["E4", "F3"]
  plan_route(tab, ["E4"])
  wait(1s)
  expect label(tab, ".snail.steel") == "Steel, at E5"
  tab.click("Go to E4")
  expect label(tab, ".snail.brass") == "Brass, at E4"
}

test "a step that was planned while Steel thought is dropped if it lands there" {
  tab = open_record(record_of(1, :forager, first_moves(long_game, 13)))
  plan_route(tab, ["D5"])
  expect tab.count(css(".leg")) == 1
  wait(1s)
  expect label(tab, ".snail.steel") == "Steel, at D5"
  expect advice(tab) == "Steel's move has cut your plan short."
  expect tab.count(css(".leg")) == 0 and glowing(tab) == ["E5"]
}

test "the waiting snail's segments aren't shown as blocked by a mover that can leave" {
  tab = open_record(record_of(1, each(none, some(Skill.forager)), first_moves(long_game, 11)))
  expect tab.texts(css(".brass .choice")) == ["to F3", "hits the vent", "to E4"]
}

test "they are by one that must rest, whichever snail that is, in play and in the look back" {
  (record, panel, moves) = each(
    (blocked_position(), "steel", "to E5, hits Brass, to B3"),
    (
      record_of(19, none, "E1 D6 E2 D5 E3 C5 E4 D6 E5 E6 F5"),
      "brass",
      "hits Steel, off the edge, off the edge",
    ),
  )
  expect open_record(record).texts(css(".{panel} .choice")).join(", ") == moves

  var whole = copy record
  while whole.game_after(whole.moves.size).moves().first() is some(tile) { whole.moves.push(tile) }
  tab = open_record(whole)
  tab.type("Drag to look back", "{record.moves.size}")
  expect tab.texts(css(".{panel} .choice")).join(", ") == moves
}

test "Steel's tile can't be planned while it thinks, if it must rest there" {
  tab = open_record(record_of(25, :forager, cornering_opening))
  plan_route(tab, ["B4", "B4"])
  expect advice(tab) == "Steel is thinking…" and glowing(tab) == ["B3"]
  expect tab.texts(css(".brass .choice")) == ["to B3", "hits Steel", "off the edge"]
  expect tab.is_disabled(css("[data-turn='6'] .offer:nth-child(2)"))
  tab.press("2")
  tab.click(ground("B5"))
  expect tab.count(css(".leg")) == 0
  wait(1s)
  expect saved_game(tab) == record_of(25, :forager, "{cornering_opening} B4 B5")
}

test "a snail that Steel's reply has just blocked is told to rest, and not that it can't" {
  tab = open_record(record_of(4, :forager, first_moves(blocked_opening, 9)))
  tab.press("r")
  expect advice(tab) == "A snail can only rest when it's blocked."
  wait(1s)
  expect advice(tab) == "Brass, you're blocked, so rest where you are."
}

test "whatever was refused while Steel thought, the advice after its reply is for the new position" {
  // Brass picks its own tile, or one that's out of reach, early, midway or late in the game.
  record = record_of(1, :forager, first_moves(long_game, each(1, 11, 37)))
  tab = open_record(record)
  tab.click(ground(each(record.moves[record.moves.size - 1].name(), "G1")))
  expect tab.count(css(".prompt .warning")) == 1
  wait(1s)
  expect advice(tab) == advice(open_tab("/"))
}

test "in a short window, a blocked snail's minerals and every control are in view" {
  set_time_limit(120s)
  record = blocked_position()
  tab = open_record(record)
  tab.resize(1280, 620)
  minerals = tab.bounding_boxes(css(".brass .choice"))
  rest = tab.bounding_box("Blocked: rest here")
  expect minerals.size == 3 and not minerals.any(box => box.overlaps(rest))

  controls = ["Steel's skill", css(".timeline"), "Back", "Clear", "Suggest"].map(
    name => tab.bounding_box(name)
  )
  for box in minerals + controls + [rest] { expect box.y >= 0.0 and box.y + box.height <= 620.0 }

  tab.click("Suggest")
  expect tab.bounding_box(css(".page")).height <= 620.0
}
