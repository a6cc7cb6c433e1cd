// Page tests that a double click, or a key that's held down, does only what was meant.
import test_tabs { BrowserTab, becomes_true, css, role, wait }

import ./games { first_moves, long_game, record_of }
import ./keys
import ./page { open_game, open_record, plan_route, saved_game, take_step }
import ./rules/opponent { Skill }

with test_tabs

// It's Steel's turn between two people, and each has a step planned.
fn open_with_two_plans() -> BrowserTab {
  tab = open_record(record_of(1, none, ""))
  plan_route(tab, ["D2", "D3"])
  take_step(tab)
  plan_route(tab, ["D6"])
  tab
}

test "a double click on the last Go doesn't erase the finished game" {
  set_time_limit(120s)

  // The phone is made just so tall that "Retry this seafloor" appears under Go.
  finished = open_record(record_of(1, none, long_game))
  finished.resize(390, 820)
  retry = finished.bounding_box("Retry this seafloor")
  finished.close()
  tab = open_record(record_of(1, none, first_moves(long_game, 39)))
  tab.resize(390, (retry.y + retry.height / 2.0 + 34.0).to_int() else panic("it has a place"))
  plan_route(tab, ["C4"])
  tab.point_at(css(".go"), tab.bounding_box(css(".go")).width - 20.0, 18.0)
  for _ in 0..2 {
    tab.pointer_down()
    tab.pointer_up()
    wait(150ms)
  }

  expect saved_game(tab) == record_of(1, none, long_game)

  // A press that comes later is meant.
  wait(1s)
  tab.pointer_down()
  tab.pointer_up()
  expect saved_game(tab) == record_of(1, none, "")
}

test "a slow double click on Go doesn't take the other person's turn too" {
  // Windows and macOS allow half a second between the clicks.
  tab = open_with_two_plans()
  tab.click(css(".go"))
  wait(450ms)
  tab.click(css(".go"))
  expect saved_game(tab) == record_of(1, none, "D2 D6")
}

test "holding G doesn't take the other person's turn too" {
  tab = open_with_two_plans()
  tab.key_down("g")
  wait(600ms)
  tab.key_repeat("g")
  expect saved_game(tab) == record_of(1, none, "D2 D6")
}

test "holding Escape to close the rules doesn't clear the plan" {
  tab = open_game()
  plan_route(tab, ["D2", "D3"])
  tab.click("How to play")
  tab.key_down("escape")
  wait(600ms)
  tab.key_repeat("escape")
  expect not tab.is_visible("Got it") and tab.count(css(".leg")) == 2
}

test "no key does more when it's held than when it's pressed" {
  // Steel has a step to take, and Brass has one after that.
  key = keys.commands[each(0..keys.commands.size)].keys
  tab = open_with_two_plans()
  plan_route(tab, ["D5"])
  tab.key_down(key)
  wait(1s)
  pressed_once = tab.screen()
  tab.key_repeat(key)
  expect tab.screen() == pressed_once
}

test "for half a second after a move, no button in Go's part of the page can change the game" {
  // The move is in the middle of a game, or it's the last, by a person or by the computer.
  (skill, made) = each((none, 10), (none, 38), (some(Skill.forager), 38))
  tab = open_record(record_of(1, skill, first_moves(long_game, made)))
  for _ in 0..if skill is none { 2 } else { 1 } {
    wait(1s)
    for key in ["s", "g"] { tab.press(key) }
  }

  expect becomes_true(1s, () => saved_game(tab)?.moves.size == made + 2)
  played = saved_game(tab)
  wait(each(0ms, 450ms))
  for name in tab.texts(css(".desk button")) {
    if not name.is_empty() and tab.is_enabled(name) { tab.click(name) }
    expect saved_game(tab) == played and tab.count(role(:dialog)) == 0
  }
}
