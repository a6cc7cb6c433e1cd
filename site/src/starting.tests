// Page tests of starting afresh, by Start or Retry, when there may be a game to lose.
import json
import test_tabs { BrowserTab, css, open_tab, wait }

import ./games { easy_opening, first_game, record_of, try_after }
import ./page { advice, is_on_turn, label, open_game, open_record, plan_route, saved_game, scores }

with test_tabs

const retry = "Retry this seafloor"

// What the open question says, or nothing if none is open.
fn question(tab: BrowserTab) -> Text { tab.texts(css("dialog")).join("") }

fn ask_for(tab: BrowserTab, seafloor: Int, rival: Str) {
  for button in ["New game", rival] { tab.click(button) }
  tab.type("Seafloor", "{seafloor}")
  tab.click("Start")
}

test "a new game drops the plan, and the reply that Steel was about to make" {
  tab = open_game()
  plan_route(tab, ["D2", "D3"])
  tab.click("Go to D2")
  tab.click("New game")
  tab.click("Ancient")
  tab.type("Seafloor", "42")
  for button in ["Start", "Drop the game"] { tab.click(button) }
  wait(2s)
  expect tab.is_visible("Seafloor 42") and tab.count(css(".leg")) == 0
  expect label(tab, ".snail.steel") == "Steel, at D7"
  expect tab.texts(css(".steel h2")) == ["Steel Ancient"]
}

test "a new game drops a plan that it could still have followed" {
  tab = open_game()
  plan_route(tab, ["D2"])
  tab.click("New game")
  tab.click("Start")
  expect tab.count(css(".leg")) == 0
}

test "a new game needs a seafloor that exists, and Cancel keeps the old game" {
  tab = open_game()
  tab.click("New game")
  tab.type("Seafloor", each("", "0", "10000", "vent"))
  expect tab.is_disabled("Start")
  tab.click("Cancel")
  expect tab.is_visible("Seafloor 1")
}

test "Enter three times on New game keeps an unfinished game, which goes only once that's agreed" {
  unfinished = record_of(2, :hatchling, easy_opening)
  tab = open_record(unfinished)
  plan_route(tab, ["D3"])
  tab.focus("New game")
  for _ in 0..2 { tab.press("enter") }
  expect saved_game(tab) == unfinished
  expect question(tab).contains("It isn't finished, and its moves would be lost.")
  tab.press("enter")
  expect question(tab) == "" and tab.is_focused("New game")
  for _ in 0..2 {
    expect saved_game(tab) == unfinished and is_on_turn(tab, 6)
    expect tab.texts(css(".result b")) == ["D3"]
    tab.reload()
  }

  ask_for(tab, 7, "Ancient")
  tab.click("Drop the game")
  expect saved_game(tab) == record_of(7, :ancient, "") and tab.count(css(".leg")) == 0
  expect is_on_turn(tab, 1)

  ask_for(tab, 8, "Forager")
  expect saved_game(tab) == record_of(8, :forager, "") and question(tab) == ""
}

test "neither Retry nor Start asks at the end of a game" {
  tab = open_record(first_game())
  if each(false, true) { tab.click(retry) } else { ask_for(tab, 1, "Forager") }
  expect saved_game(tab) == record_of(1, :forager, "") and question(tab) == ""
}

test "Retry asks before it drops a try's first game, until another tab goes back to that" {
  tabs = [open_record(try_after(40)), open_tab("/")]
  tabs[0].click(retry)
  expect saved_game(tabs[0]) == try_after(40)
  expect question(tabs[0]).contains("Your first game would be lost")
  tabs[0].click("Keep both")
  expect saved_game(tabs[0]) == try_after(40) and scores(tabs[0]) == ["11", "14"]

  tabs[0].click(retry)
  tabs[1].click("Back to the first game")
  expect saved_game(tabs[0]) == first_game()
  for tab in tabs {
    expect question(tab) == "" and advice(tab) == "The game is over."
    expect scores(tab) == ["10", "16"]
  }
}

test "Start asks in a try in which no move has been made" {
  tab = open_record(try_after(0))
  ask_for(tab, 7, "Ancient")
  expect saved_game(tab) == try_after(0) and question(tab).contains("Your first game would be lost")
  tab.click("Drop both")
  expect saved_game(tab) == record_of(7, :ancient, "")
}

test "a tab that missed a save asks about the game that's saved, and not the one that it showed" {
  tab = open_record(first_game())
  (newer, words, yes) = each(
    (record_of(1, :forager, "D2 D6"), "It isn't finished", "Drop the game"),
    (try_after(2), "Your first game would be lost", "Drop both"),
  )
  tab.store(:local, "game", json.encode(newer), is_heard: false)
  tab.click(retry)
  expect saved_game(tab) == newer and question(tab).contains(words)
  tab.click(yes)
  expect saved_game(tab) == record_of(1, :forager, "")
}

test "a yes doesn't cover moves that another tab has made since, even if this one missed them" {
  tab = open_record(record_of(1, :forager, "D2 D6"))
  ask_for(tab, 7, "Ancient")
  (newer, is_heard) = (record_of(1, :forager, "D2 D6 D3 D5"), each(true, false))
  tab.store(:local, "game", json.encode(newer), is_heard: is_heard)
  tab.store(:local, "routes", `{"brass":[{"q":-2,"r":0}]}`)
  if not is_heard { tab.click("Drop the game") }
  expect question(tab) == "" and saved_game(tab) == newer and tab.is_visible("Go to D2")
}

test "a game can be dropped while Steel thinks, whether or not it replies first" {
  tab = open_record(record_of(1, :forager, "D2"))
  ask_for(tab, 7, "Ancient")
  wait(each(0s, 2s))
  tab.click("Drop the game")
  wait(2s)
  expect saved_game(tab) == record_of(7, :ancient, "")
}

test "Start asks before it drops moves that couldn't be saved" {
  tab = open_record(record_of(1, :forager, ""))
  tab.set_storage_full(true)
  plan_route(tab, ["D2", "D2"])
  wait(1s)
  for answer in ["Keep playing", "Drop the game"] {
    expect is_on_turn(tab, 2)
    ask_for(tab, 7, "Ancient")
    tab.click(answer)
  }

  expect tab.is_visible("Seafloor 7") and is_on_turn(tab, 1)
}

test "both people's plans outlast a no, by button or by Escape" {
  tab = open_record(record_of(1, none, ""))
  plan_route(tab, ["D2", "D3"])
  tab.click("Go to D2")
  plan_route(tab, ["D6"])
  ask_for(tab, 7, "Ancient")
  if each(false, true) { tab.click("Keep playing") } else { tab.press("escape") }
  wait(1s)
  tab.click("Go to D6")
  expect tab.is_visible("Go to D3")
}

test "a double click on Retry doesn't answer the question that opens under it" {
  set_time_limit(120s)

  // The phone is made just so tall that "Drop both" appears under Retry.
  tab = open_record(try_after(40))
  tab.resize(390, 1600)
  wait(1s)
  button = tab.bounding_box(retry)
  tab.resize(390, (2.0 * (button.y - 20.0)).to_int() else panic("it has a place"))
  tab.point_at(retry, button.width - 50.0, 16.0)
  tab.double_click(retry)
  expect saved_game(tab) == try_after(40) and tab.is_visible("Drop both")

  // A press that comes later is meant.
  wait(1s)
  tab.pointer_down()
  tab.pointer_up()
  expect saved_game(tab) == record_of(1, :forager, "")
}
