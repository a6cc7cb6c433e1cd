// Page tests of the saved game, across tabs, reloads and full storage.
import json
import random
import test_tabs { BrowserTab, css, open_tab, wait }

import ./games { long_game, record_of }
import ./page {
  advice, is_on_turn, label, open_game, open_record, plan_route, saved_game, scores, take_step,
}
import ./rules/opponent { Skill }

with test_tabs

test "a tab that was left open can't undo the turns that another has played" {
  forgotten = open_game()
  tab = open_tab("/")
  plan_route(tab, ["D2", "D3"])
  take_step(tab)
  take_step(tab)
  tab.close()

  plan_route(forgotten, ["D2", "D2"])
  expect saved_game(forgotten) == record_of(1, :forager, "D2 D6 D3 D5 D2")
}

test "two tabs that both wait for Steel get one reply" {
  tabs = [open_game(), open_tab("/")]
  plan_route(tabs[0], ["D2", "D2"])
  wait(5s)
  expect saved_game(tabs[0]) == record_of(1, :forager, "D2 D6")
  for tab in tabs { expect is_on_turn(tab, 2) }
}

test "a tab that missed a save catches up, and doesn't make its stale move" {
  tab = open_game()
  newer = record_of(each(1, 2), :forager, "D2 D6 D3 D5")
  tab.store(:local, "game", json.encode(newer), is_heard: false)
  plan_route(tab, ["D2", "D2"])
  wait(2s)
  expect saved_game(tab) == newer and scores(tab) == ["1", "1"]
}

test "if Steel's reply turns out to be stale, it answers the saved move instead" {
  tab = open_record(record_of(1, :forager, "D2"))
  tab.store(:local, "game", json.encode(record_of(1, :forager, "D2 D6 D3")), is_heard: false)
  wait(2s)
  expect saved_game(tab) == record_of(1, :forager, "D2 D6 D3 D5")
}

test "a retry in another tab ends a look back" {
  tab = open_record(record_of(1, :forager, long_game))
  tab.type("Drag to look back", "11")
  open_tab("/").click("Retry this seafloor")
  expect scores(tab) == ["0", "0"] and advice(tab) == "Brass, pick a glowing tile."
}

test "moves that couldn't be saved are saved with the next one that can be" {
  tab = open_game()
  tab.set_storage_full(true)
  plan_route(tab, ["D2", "D3"])
  take_step(tab)
  tab.set_storage_full(false)
  take_step(tab)
  expect saved_game(tab) == record_of(1, :forager, "D2 D6 D3 D5")
}

test "a new game can be played while storage is full, whether or not another was saved" {
  tab = open_game()
  if each(false, true) {
    tab.store(:local, "game", none)
    tab.reload()
  }

  tab.set_storage_full(true)
  tab.click("New game")
  tab.type("Seafloor", "2")
  tab.click("Start")
  plan_route(tab, ["D2", "D3"])
  take_step(tab)
  take_step(tab)
  expect tab.is_visible("Seafloor 2") and is_on_turn(tab, 3)
}

// How many turns have been taken, and the steps that are planned.
fn turns_shown(tab: BrowserTab) -> (Int, List<Text>) {
  (tab.count(css(".pips .taken")), tab.texts(css(".result b")))
}

test "a reload or another tab shows all that has been played and planned" {
  set_time_limit(120s)
  var rng = random.new(1)
  tab = open_record(record_of(1, each(none, some(Skill.forager)), ""))
  keys = ["1", "2", "3", "s", "g", "g", "g", "backspace", "escape"]
  for _ in 0..12 {
    for _ in 0..3 { tab.press(keys[rng.below(keys.size)]) }
    wait(1s)
    before = turns_shown(tab)
    other = open_tab("/")
    expect turns_shown(other) == before
    other.close()
    tab.reload()
    expect turns_shown(tab) == before
  }
}

type Deed = move | pause | reload | new_game

// Moves and pauses are the likeliest, so that games get going.
const deeds: List<Deed> = [:move, :move, :move, :pause, :pause, :pause, :reload, :new_game]

test "only a new game loses a saved turn, and every tab shows the saved game" {
  set_time_limit(120s)
  var rng = random.new(each(1, 2, 3))
  tabs = [open_record(record_of(1, :forager, "D2 D6")), open_tab("/")]
  for _ in 0..40 {
    (tab, deed) = (tabs[rng.below(2)], deeds[rng.below(deeds.size)])
    before = saved_game(tab) else panic("a game is saved")
    match deed {
      :move => for key in ["1", "2", "3", "r", "g"] { tab.press(key) }
      :pause => wait(1s)
      :reload => tab.reload()
      :new_game => {
        for button in ["New game", "Start"] { tab.click(button) }
        if not before.moves.is_empty() { tab.click("Drop the game") }
      }
    }

    now = saved_game(tab) else panic("a game is saved")
    expect deed == :new_game or (now.seed == before.seed and now.moves.starts_with(before.moves))

    game = now.last_position()
    for shown in tabs {
      expect shown.texts(css(".seed")) == ["Seafloor {now.seed}"]
      expect label(shown, ".snail.brass:not(.imagined)") == "Brass, at {game.brass.tile.name()}"
      expect label(shown, ".snail.steel") == "Steel, at {game.steel.tile.name()}"
    }
  }
}
