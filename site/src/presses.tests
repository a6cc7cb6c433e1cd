// Page tests that a double click, or a key that's held down, does only what was meant.
import test_tabs { BrowserTab, becomes_true, css, role, wait }

import ./games { easy_opening, first_game, first_moves, long_game, record_of, try_after }
import ./keys
import ./page { ground, open_game, open_record, pick_skill, plan_route, saved_game, take_step }
import ./rules/opponent { Skill }

with test_tabs

// It's Steel's turn between two people, and each has a step planned.
fn open_with_two_plans() -> BrowserTab {
  tab = open_record(record_of(1, none, ""))
  plan_route(tab, ["D2", "D3"])
  take_step(tab)
  plan_route(tab, ["D6"])
  tab
}

test "a double click on the last Go doesn't erase the finished game" {
  set_time_limit(120s)

  // The phone is made just so tall that "Retry this seafloor" appears under Go.
  finished = open_record(record_of(1, none, long_game))
  finished.resize(390, 820)
  retry = finished.bounding_box("Retry this seafloor")
  finished.close()
  tab = open_record(record_of(1, none, first_moves(long_game, 39)))
  tab.resize(390, (retry.y + retry.height / 2.0 + 34.0).to_int() else panic("it has a place"))
  plan_route(tab, ["C4"])
  tab.point_at(css(".go"), tab.bounding_box(css(".go")).width - 20.0, 18.0)
  for _ in 0..2 {
    tab.pointer_down()
    tab.pointer_up()
    wait(150ms)
  }

  expect saved_game(tab) == record_of(1, none, long_game)

  // A press that comes later is meant.
  wait(1s)
  tab.pointer_down()
  tab.pointer_up()
  expect saved_game(tab) == record_of(1, none, "")
}

test "a slow double click on Go doesn't take the other person's turn too" {
  // Windows and macOS allow half a second between the clicks.
  tab = open_with_two_plans()
  tab.click(css(".go"))
  wait(450ms)
  tab.click(css(".go"))
  expect saved_game(tab) == record_of(1, none, "D2 D6")
}

test "holding G doesn't take the other person's turn too" {
  tab = open_with_two_plans()
  tab.key_down("g")
  wait(600ms)
  tab.key_repeat("g")
  expect saved_game(tab) == record_of(1, none, "D2 D6")
}

test "holding Escape to close the rules doesn't clear the plan" {
  tab = open_game()
  plan_route(tab, ["D2", "D3"])
  tab.click("How to play")
  tab.key_down("escape")
  wait(600ms)
  tab.key_repeat("escape")
  expect not tab.is_visible("Got it") and tab.count(css(".leg")) == 2
}

test "no key does more when it's held than when it's pressed" {
  // Steel has a step to take, and Brass has one after that.
  key = keys.commands[each(0..keys.commands.size)].keys
  tab = open_with_two_plans()
  plan_route(tab, ["D5"])
  tab.key_down(key)
  wait(1s)
  pressed_once = tab.screen()
  tab.key_repeat(key)
  expect tab.screen() == pressed_once
}

test "for half a second after a move, no button in Go's part of the page can change the game" {
  // The move is in the middle of a game, or it's the last, by a person or by the computer.
  (skill, made) = each((none, 10), (none, 38), (some(Skill.forager), 38))
  tab = open_record(record_of(1, skill, first_moves(long_game, made)))
  for _ in 0..if skill is none { 2 } else { 1 } {
    wait(1s)
    for key in ["s", "g"] { tab.press(key) }
  }

  expect becomes_true(1s, () => saved_game(tab)?.moves.size == made + 2)
  played = saved_game(tab)
  wait(each(0ms, 450ms))
  for name in tab.texts(css(".desk button")) {
    if not name.is_empty() and tab.is_enabled(name) { tab.click(name) }
    expect saved_game(tab) == played and tab.count(role(:dialog)) == 0
  }
}

test "for half a second after a move, the other person can plan a step but not take it" {
  tab = open_record(record_of(13, none, ""))
  plan_route(tab, ["D2", "D2"])
  wait(450ms)
  plan_route(tab, ["D6", "D6"])
  expect tab.is_visible("Go to D6") and saved_game(tab) == record_of(13, none, "D2")
  wait(100ms)
  plan_route(tab, ["D6"])
  expect saved_game(tab) == record_of(13, none, "D2 D6")
}

// Clicks where this element is, whether or not it's taking clicks.
fn click_over(tab: BrowserTab, target: Str) {
  box = tab.bounding_box(target)
  tab.point_at(css(".page"), box.x + box.width / 2.0, box.y + box.height / 2.0)
  tab.pointer_down()
  tab.pointer_up()
}

test "for half a second after a try begins, a key can plan but a click can't" {
  set_time_limit(120s)
  tab = open_record(first_game())
  tab.resize(1280, 800)
  tab.type("Drag to look back", "12")
  tab.click("Try again from here")
  wait(450ms)
  click_over(tab, ground("F3"))
  expect tab.count(css(".leg")) == 0
  tab.press("1")
  expect tab.texts(css(".result b")) == ["F3"]
  wait(100ms)
  click_over(tab, ground("F3"))
  expect saved_game(tab) == try_after(13)
}

test "on a wide screen, Go takes a step straight after a skill is picked" {
  set_time_limit(120s)
  tab = open_record(record_of(2, :hatchling, easy_opening))
  tab.resize(1280, 800)
  plan_route(tab, ["D3"])
  pick_skill(tab, "Forager")
  click_over(tab, css(".go"))
  expect saved_game(tab) == record_of(2, :forager, "{easy_opening} D3")
}

test "a move's pause neither ends nor lengthens the pause after a try begins" {
  set_time_limit(120s)
  tab = open_record(first_game())
  tab.resize(1280, 800)
  tab.type("Drag to look back", "12")
  tab.click("Try again from here")
  wait(300ms)
  for key in ["1", "g"] { tab.press(key) }
  expect saved_game(tab) == try_after(13)
  for (pause, steps) in [(150ms, 0), (100ms, 1)] {
    wait(pause)
    click_over(tab, ground("E4"))
    expect tab.count(css(".leg")) == steps
  }
}

test "a try that's begun in the pause after leaving another gets its own half second" {
  set_time_limit(120s)
  tab = open_record(try_after(40))
  tab.resize(1280, 800)
  tab.click("Back to the first game")
  wait(300ms)
  for _ in 0..2 { tab.press_in("Previous move", "enter") }
  tab.press_in("Try again from here", "enter")
  for (pause, steps) in [(450ms, 0), (100ms, 1)] {
    wait(pause)
    click_over(tab, ground("D3"))
    expect tab.count(css(".leg")) == steps
  }
}
