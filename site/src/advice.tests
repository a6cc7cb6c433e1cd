// Page tests of the advice in the line above the seafloor.
import random
import test_tabs { css, open_tab, wait }

import ./games {
  blocked_opening, blocked_position, easy_opening, first_moves, friends_before_turn, long_game,
  record_of,
}
import ./page {
  advice, glowing, ground, label, open_game, open_record, pick_skill, plan_route, saved_game,
  scores,
}
import ./rules/helpers { finished_record }
import ./rules/plan { Plan }
import ./rules/record { Record }

with test_tabs

const plan_is_full = "That's as far as you can plan. Take the first step when you like."

test "a plan of eight steps is said to be full, and takes no ninth until one is dropped" {
  tab = open_game()
  tab.click("Suggest")
  expect advice(tab) == plan_is_full and glowing(tab).is_empty() and tab.is_disabled("Suggest")
  full = tab.screen()
  tab.click(ground("G1"))
  expect tab.screen() == full

  tab.click("Back")
  expect glowing(tab) == ["D5", "E5"] and advice(tab) == "Plan further, or take the first step."
}

test "on the last turn one step fills the plan, and a second pick still takes it" {
  tab = open_record(record_of(1, :forager, first_moves(long_game, 38)))
  tab.click(ground("D3"))
  expect advice(tab) == plan_is_full
  tab.click(ground("D3"))
  expect saved_game(tab) == record_of(1, :forager, first_moves(long_game, 39))
}

test "a planned rest that doesn't end blocked gets the advice for an ordinary step" {
  tab = open_record(blocked_position())
  tab.click(ground("E4"))
  expect tab.texts(css(".go")) == ["Rest at E4"] and glowing(tab) == ["D5", "G4"]
  expect not tab.is_visible("Blocked: rest here")
  expect advice(tab) == "Pick E4 again to go there, or plan further."
  tab.click(ground("E4"))
  expect scores(tab) == ["4", "1"]
}

test "if a plan's only step ends blocked, the advice tells taking it from planning a rest" {
  tab = open_record(friends_before_turn(11))
  tab.click(ground("A1"))
  expect advice(tab) == `Pick A1 again to go there. "Blocked: rest here" plans a rest.`
  if each(false, true) { tab.click("Blocked: rest here") } else { tab.press("r") }
  expect tab.texts(css(".result b")) == ["A1", "rest"]
    and saved_game(tab) == friends_before_turn(11)

  tab.click("Back")
  tab.click(ground("A1"))
  expect label(tab, ".snail.brass") == "Brass, at A1" and saved_game(tab)?.moves.size == 21
}

test "if a plan's only step is a rest that ends blocked, a second pick is said to take the rest" {
  tab = open_record(friends_before_turn(12))
  tab.click(ground("A1"))
  expect advice(tab) == `Pick A1 again to take the rest. "Blocked: rest here" plans another.`
  tab.click(ground("A1"))
  expect saved_game(tab)?.moves.size == 23
}

test "if a plan of two steps ends blocked, picking its last tile only plans a rest" {
  tab = open_record(friends_before_turn(10))
  plan_route(tab, ["A2", "A1"])
  expect advice(tab) == "You'd be blocked there. Plan a rest, or take the first step."
  tab.click(ground("A1"))
  expect tab.texts(css(".result b")) == ["A2", "A1", "rest"]
    and saved_game(tab) == friends_before_turn(10)
}

test "the advice for a step that ends blocked doesn't move the seafloor between two picks" {
  set_time_limit(120s)
  tab = open_record(friends_before_turn(each(11, 12)))
  for (width, height) in [(360, 740), (820, 1180), (1280, 620)] {
    tab.resize(width, height)
    before = tab.bounding_box(ground("A1"))
    tab.click(ground("A1"))
    expect advice(tab).starts_with("Pick A1 again") and tab.bounding_box(ground("A1")) == before
    tab.press("escape")
  }
}

test "whatever is planned, picking its last tile makes a move just when the advice says so" {
  set_time_limit(120s)

  // The plans lead up to a rest in some game, or through it.
  seed = each(1..=10)
  var rng = random.new(seed)
  whole = finished_record(seed, List.filled_by(seed - 1, _ => u8(rng.below(6))))
  rest = List.filled_by(32, i => i + 4).first_where(at => whole.moves[at] == whole.moves[at - 2])
  for (turns_before, steps) in [(2, 1), (2, 2), (1, 1), (1, 2), (0, 1)] {
    count = (rest else 4) - 2 * turns_before
    record = Record { ..whole, moves: whole.moves[..count] }
    route = List.filled_by(steps, i => whole.moves[count + 2 * i])
    position = record.game_after(count)
    planned = Plan.along(position, position.mover(), route).route().map(tile => tile.name())
    tab = open_record(record)
    tab.press("escape")
    tab.click(ground(planned[0]))
    if planned.size == 2 and planned[1] == planned[0] {
      tab.press("r")
    } else {
      plan_route(tab, planned[1..])
    }

    (words, last) = (advice(tab), planned[planned.size - 1])
    expect tab.count(css(".leg")) == planned.size
    tab.click(ground(last))
    expect (saved_game(tab) != record) == words.contains("Pick {last} again")
    tab.close()
  }
}

test "a snail that Steel's reply has just blocked is told to rest, and not that it can't" {
  tab = open_record(record_of(4, :forager, first_moves(blocked_opening, 9)))
  tab.press("r")
  expect advice(tab) == "A snail can only rest when it's blocked."
  wait(1s)
  expect advice(tab) == "Brass, you're blocked, so rest where you are."
}

test "whatever was refused while Steel thought, the advice after its reply is for the new position" {
  // Brass picks its own tile, or one that's out of reach, early, midway or late in the game.
  record = record_of(1, :forager, first_moves(long_game, each(1, 11, 37)))
  tab = open_record(record)
  tab.click(ground(each(record.moves[record.moves.size - 1].name(), "G1")))
  expect tab.count(css(".prompt .warning")) == 1
  wait(1s)
  expect advice(tab) == advice(open_tab("/"))
}

test "picking a skill drops the reason for a refused pick, and keeps the plan" {
  tab = open_record(record_of(2, :hatchling, easy_opening))
  plan_route(tab, ["D3", "G1"])
  expect advice(tab) == "No marked segment can take you to G1."
  pick_skill(tab, "Forager")
  expect advice(tab) == "Pick D3 again to go there, or plan further."
}
