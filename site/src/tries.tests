// Page tests of trying again from a turn of a finished game.
import json
import random
import test_tabs { BrowserTab, css, open_tab, role, wait }

import ./games { first_game, friendly_game, record_of, try_after }
import ./page {
  advice, is_on_turn, label, no_turning_point, open_judged, open_record, open_saved, plan_route,
  saved_game, scores, take_step, turning_points,
}

with test_tabs

const again = "Try again from here"
const back = "Back to the first game"

fn try_from(tab: BrowserTab, count: Int) {
  tab.type("Drag to look back", "{count}")
  tab.click(again)
}

fn shows_try_on(tab: BrowserTab, turn: Int) -> Bool {
  tab.is_visible("A try") and is_on_turn(tab, turn)
}

fn shows_first_ending(tab: BrowserTab) -> Bool {
  tab.texts(css(".verdict p")) == ["Turns beside the vent: Brass 10, Steel 16"]
    and advice(tab) == "The game is over."
    and not tab.is_visible("A try")
    and not tab.is_visible(back)
}

test "a try is played to its own ending, and a second try keeps the same first game" {
  set_time_limit(120s)
  tab = open_judged(first_game())
  tab.click(css(".point"))
  tab.click(again)
  expect shows_try_on(tab, 7) and scores(tab) == ["3", "2"]
  wait(1s)
  for name in "F3 E4 E5 F5 D5 E5 C4 C5 C3 C4 D5 C4 D5 D6".words() {
    plan_route(tab, [name])
    take_step(tab)
  }

  wait(1s)
  expect saved_game(tab) == try_after(40) and turning_points(tab, "brass") == [no_turning_point]
  expect tab.texts(css(".verdict p"))
    == ["Turns beside the vent: Brass 11, Steel 14", "In the first game: Brass 10, Steel 16"]

  try_from(tab, 28)
  expect shows_try_on(tab, 15) and saved_game(tab) == try_after(28)
  for button in [back, "Drop the try"] { tab.click(button) }
  wait(1s)
  expect shows_first_ending(tab) and saved_game(tab) == first_game()
  expect turning_points(tab, "brass") == ["Turn 7 cost 2.5 E4 taken F3 better"]
}

test "a try is saved and shared, and leaving it unfinished asks first" {
  set_time_limit(120s)
  tab = open_record(first_game())
  try_from(tab, 12)
  wait(1s)
  plan_route(tab, ["F3"])
  take_step(tab)
  tab.reload()
  tabs = [tab, open_tab("/")]
  expect tabs.all(shown => shows_try_on(shown, 8))

  for button in [back, "Keep playing"] { tab.click(button) }
  expect tabs.all(shown => shows_try_on(shown, 8)) and saved_game(tab) == try_after(14)
  for button in [back, "Drop the try"] { tab.click(button) }
  expect tabs.all(shown => shows_first_ending(shown))
}

test "leaving a finished try doesn't ask, and a double click can't go on to erase the first game" {
  set_time_limit(120s)
  tab = open_record(try_after(40))
  tab.resize(1280, 800)
  tab.type("Drag to look back", "12")
  tab.point_at("Retry this seafloor", tab.bounding_box("Retry this seafloor").width / 2.0, 10.0)
  tab.press_in(back, "enter")
  expect shows_first_ending(tab) and tab.count(role(:dialog)) == 0
  for (pause, saved) in [(450ms, first_game()), (1s, record_of(1, :forager, ""))] {
    wait(pause)
    tab.pointer_down()
    tab.pointer_up()
    expect saved_game(tab) == saved
  }
}

test "no try is offered at the end, or where the computer is to move" {
  tab = open_record(first_game())
  expect not tab.is_visible(again)
  for (count, is_offered) in [(0, true), (13, false), (38, true), (39, false), (40, false)] {
    tab.type("Drag to look back", "{count}")
    expect tab.is_visible(again) == is_offered
  }
}

test "the second person can try again, and a new game then drops both games" {
  tab = open_record(record_of(13, none, friendly_game))
  try_from(tab, 11)
  wait(2s)
  expect shows_try_on(tab, 6) and advice(tab) == "Steel, pick a glowing tile."
  expect label(tab, ".snail.steel") == "Steel, at D3"
    and label(tab, ".snail.brass") == "Brass, at D6"

  for button in ["New game", "Start", "Drop both"] { tab.click(button) }
  expect not tab.is_visible(back)
  tab.reload()
  expect not tab.is_visible(back) and not tab.is_visible("A try")
}

test "Retry drops both games, once that's agreed" {
  tab = open_record(try_after(40))
  for button in ["Retry this seafloor", "Drop both"] { tab.click(button) }
  expect saved_game(tab) == record_of(1, :forager, "") and not tab.is_visible(back)
}

test "a plan that's left over shows neither in the look back nor in a try" {
  tab = open_record(first_game())
  tab.store(:local, "routes", `{"brass":[{"q":-2,"r":0}]}`)
  tab.type("Drag to look back", "0")
  expect tab.count(css(".leg")) == 0
  tab.click(again)
  expect tab.count(css(".leg")) == 0 and tab.is_visible("Pick a tile")
}

test "a tab that missed newer moves can't erase them, or their plan, by beginning a try" {
  tab = open_record(each(first_game(), try_after(40)))
  tab.type("Drag to look back", "30")
  tab.store(:local, "game", json.encode(try_after(14)), is_heard: false)
  tab.store(:local, "routes", `{"brass":[{"q":0,"r":1}]}`)
  tab.click(again)
  expect saved_game(tab) == try_after(14) and shows_try_on(tab, 8) and tab.is_visible("Go to E4")
}

test "a tab that missed newer moves can't erase them by leaving a try" {
  made = each(12, 40)
  tab = open_record(try_after(made))
  tab.store(:local, "game", json.encode(try_after(14)), is_heard: false)
  tab.click(back)
  if made < 40 { tab.click("Drop the try") }
  expect saved_game(tab) == try_after(14) and shows_try_on(tab, 8)
}

test "the question about dropping a try is withdrawn when another tab plays on" {
  tab = open_record(try_after(12))
  tab.click(back)
  expect tab.is_visible("Drop the try")
  tab.store(:local, "game", json.encode(try_after(14)))
  expect not tab.is_visible("Drop the try") and shows_try_on(tab, 8)
}

test "a try can be dropped while Steel thinks, whether or not it replies first" {
  tab = open_record(try_after(13))
  tab.click(back)
  wait(each(0s, 2s))
  tab.click("Drop the try")
  wait(2s)
  expect shows_first_ending(tab) and saved_game(tab) == first_game()
}

test "a try can be begun and left while storage is full" {
  tab = open_record(first_game())
  tab.set_storage_full(true)
  try_from(tab, 12)
  expect shows_try_on(tab, 7)
  for button in [back, "Drop the try"] { tab.click(button) }
  expect shows_first_ending(tab)
}

test "a game that was saved before there were tries is a first game" {
  tiles = first_game().moves.map(tile => `{"q":` + "{tile.q}" + `,"r":` + "{tile.r}" + `}`)
  tab = open_saved(`{"seed":1,"skill":"forager","moves":[` + tiles.join(",") + `]}`)
  wait(1s)
  expect shows_first_ending(tab) and tab.count(css(".point")) == 1
}

test "a try can be begun, played and left by keyboard" {
  tab = open_record(first_game())
  for _ in 0..2 { tab.press_in("Previous move", "enter") }
  for _ in 0..3 { tab.press("tab") }
  expect tab.is_focused(again)
  tab.press("enter")
  expect shows_try_on(tab, 20) and tab.is_focused(css(".prompt"))
  tab.press("s")
  expect tab.count(css(".leg")) == 1

  // Escape declines, and leaves the plan alone.
  tab.press_in(back, "enter")
  expect tab.is_focused("Keep playing")
  tab.press("escape")
  expect shows_try_on(tab, 20) and tab.count(css(".leg")) == 1
  tab.press_in(back, "enter")
  tab.press_in("Drop the try", "enter")
  expect shows_first_ending(tab) and tab.is_focused(css(".prompt"))
}

test "a double click begins a try, and plans nothing" {
  set_time_limit(120s)
  (width, height) = each((1280, 720), (390, 820))
  tab = open_judged(first_game())
  tab.resize(width, height)
  tab.click(css(".point"))
  expect not tab.overflows_horizontally(css("html"))
  tab.focus(again)
  tab.point_at(again, tab.bounding_box(again).width - 20.0, 18.0)
  for _ in 0..2 {
    tab.pointer_down()
    tab.pointer_up()
    wait(150ms)
  }

  expect saved_game(tab) == try_after(12) and tab.count(css(".leg")) == 0
  expect tab.bounding_box(css(".board")).y >= 0.0 and not tab.overflows_horizontally(css("html"))
}

test "whatever two tabs do with tries, they show one game, and the first game never changes" {
  set_time_limit(240s)
  var rng = random.new(1), finished_tries = 0, returns = 0
  tabs = [open_record(first_game()), open_tab("/")]
  for _ in 0..24 {
    tab = tabs[rng.below(2)]
    before = saved_game(tab) else panic("a game is saved")
    if before.first_game is not none and rng.below(4) == 0 {
      tab.click(back)
      if before.moves.size < 40 { tab.click("Drop the try") }
      returns += 1
    } else if before.moves.size == 40 {
      try_from(tab, 36 + 2 * rng.below(2))
      if before.first_game is not none { finished_tries += 1 }
    } else {
      for key in ["s", "g"] { tab.press(key) }
    }

    wait(1s)
    now = saved_game(tab) else panic("a game is saved")
    expect (now.first() else now) == first_game()
    for shown in tabs {
      expect shown.is_visible("A try") == (now.first_game is not none)
      expect shown.count(css(".pips .taken")) == now.moves.size
    }
  }

  expect finished_tries > 0 and returns > 0
}
