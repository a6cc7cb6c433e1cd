import test_tabs { css }

import ./games { blocked_position }
import ./page { advice, label, open_game, open_record }

with test_tabs

test "the number keys plan the marked segments from left to right, and G takes a step" {
  tab = open_game()
  for key in ["1", "2", "3"] { tab.press(key) }
  expect tab.texts(css(".result b")) == ["D2", "C1"]
  tab.press("g")
  expect label(tab, ".snail.brass:not(.imagined)") == "Brass, at D2"
}

test "S suggests, Backspace drops a step and Escape clears the plan" {
  tab = open_game()
  tab.press("backspace")
  tab.press("s")
  tab.press("backspace")
  expect tab.count(css(".leg")) == 7
  tab.press("escape")
  expect tab.count(css(".leg")) == 0
}

test "R plans a rest only for a snail that's blocked" {
  tab = open_game()
  tab.press("r")
  expect advice(tab) == "A snail can only rest when it's blocked."

  blocked = open_record(blocked_position())
  blocked.press("r")
  expect blocked.is_visible("Rest at E4")
}

test "keys that are pressed while the rules are open don't reach the game" {
  tab = open_game()
  tab.press("2")
  tab.click("How to play")
  expect tab.is_visible("Got it")
  tab.press("g")
  tab.press("escape")
  expect not tab.is_visible("Got it") and tab.is_visible("Go to D2")
}
