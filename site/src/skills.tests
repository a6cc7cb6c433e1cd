// Page tests of changing Steel's skill in the middle of a game.
import json
import random
import test_tabs { BrowserTab, css, open_blank_tab, open_tab, role, wait }

import ./games { easy_opening, first_moves, long_game, record_of }
import ./page {
  advice, is_on_turn, label, open_on_phone, open_record, open_saved, pick_skill, plan_route,
  saved_game, scores, take_step,
}
import ./rules/opponent { Skill }
import ./rules/record { Record }

with test_tabs

const picker = "Steel's skill"

fn easy_game(skill: Skill, later_moves: Str = "") -> Record {
  record_of(2, skill, "{easy_opening} {later_moves}")
}

fn names(tab: BrowserTab, name: Str) -> Bool { tab.texts(css(".steel h2")) == ["Steel {name}"] }

test "an older save opens at its skill, and Steel replies at the one that was picked last" {
  (picks, answer) =
    each(("", "G1"), ("Forager", "E3"), ("Ancient", "F1"), ("Ancient Hatchling", "G1"))
  moves = json.encode(easy_game(:hatchling).moves)
  tab = open_saved(`{"seed":2,"skill":"hatchling","moves":` + moves + `}`)
  expect names(tab, "Hatchling")
  for name in picks.words() { pick_skill(tab, name) }
  plan_route(tab, ["D3"])
  take_step(tab)
  expect label(tab, ".snail.steel") == "Steel, at {answer}"
}

test "a pick by keyboard keeps the position, the plan and Steel's figures, in every tab" {
  tabs = [open_record(easy_game(:hatchling)), open_tab("/")]
  plan_route(tabs[0], ["D3", "C3", "D3"])
  for _ in 0..20 {
    if not tabs[0].is_focused(picker) { tabs[0].press("tab") }
  }

  for key in ["enter", "down", "down", "enter"] { tabs[0].press(key) }
  expect tabs[0].is_focused(picker) and saved_game(tabs[0]) == easy_game(:ancient)
  if each(false, true) { tabs[0].reload() }
  wait(2s)
  for tab in tabs {
    expect names(tab, "Ancient") and is_on_turn(tab, 6) and scores(tab) == ["3", "3"]
    expect tab.texts(css(".result b")) == ["D3", "C3", "D3"]
    expect tab.texts(css(".reasoning li")) == ["Chosen: F2 +0.5", "E2 +0.0"]
  }
}

test "a pick while Steel is thinking gets one reply, at the new skill" {
  var tabs: List<BrowserTab> = [open_record(easy_game(:hatchling))]
  (tab_count, picking) = each((1, 0), (2, 0), (2, 1))
  if tab_count == 2 { tabs.push(open_tab("/")) }
  plan_route(tabs[0], ["D3", "D3"])
  wait(800ms)
  expect advice(tabs[picking]) == "Steel is thinking…"
  pick_skill(tabs[picking], "Forager")
  expect saved_game(tabs[0]) == easy_game(:forager, "D3")
  wait(5s)
  expect saved_game(tabs[0]) == easy_game(:forager, "D3 E3")
  for tab in tabs {
    expect is_on_turn(tab, 7) and advice(tab) == "Brass, pick a glowing tile."
  }
}

test "the skill that was picked plays to the end, is named there, and is Retry's" {
  set_time_limit(120s)
  tab = open_record(easy_game(:hatchling))
  pick_skill(tab, "Ancient")
  replies = "F1 D3 E3 C4 D5 C5 B5 D5 E5 E3 D3 E3 D3 E3 C4".words().list()
  for i, name in "D3 C3 A1 C3 D3 F3 E3 E4 E6 D7 D6 D5 E4 C3 D3".words().list() {
    plan_route(tab, [name])
    take_step(tab)
    expect label(tab, ".snail.steel") == "Steel, at {replies[i]}"
  }

  wait(1s)
  expect tab.is_visible("Steel wins the vent") and scores(tab) == ["13", "14"]
  expect names(tab, "Ancient") and not tab.is_visible(picker)
  tab.type("Drag to look back", "6")
  expect names(tab, "Ancient") and not tab.is_visible(picker)
  expect tab.texts(css(".reasoning li")) == ["Chosen: E4 +0.5", "C4 +0.4"]
  tab.click("Retry this seafloor")
  expect saved_game(tab) == record_of(2, :ancient, "") and tab.is_visible(picker)
}

test "on a phone, New game opens with the skill that was picked, and a friend has none" {
  set_time_limit(120s)
  tab = open_on_phone(easy_game(:hatchling), 844)
  for target in [picker, role(:option, "Forager")] {
    tab.tap(target)
    expect not tab.overflows_horizontally(css("html"))
  }

  tab.tap("New game")
  expect tab.is_checked("Forager")
  for target in ["A friend", "Start", "Drop the game"] { tab.tap(target) }
  expect names(tab, "Second player") and not tab.is_visible(picker)
}

test "a pick is saved on a first visit, or over a save that's damaged or illegal" {
  tab = open_blank_tab()
  tab.store(
    :local,
    "game",
    each(none, some("nonsense"), some(`{"seed":1,"moves":[{"q":-1,"r":0}]}`)),
  )
  tab.visit("/")
  seafloor = tab.texts(css(".seed"))
  pick_skill(tab, "Ancient")
  tab.reload()
  expect names(tab, "Ancient") and tab.texts(css(".seed")) == seafloor
}

test "a pick holds while storage is full" {
  tab = open_record(easy_game(:hatchling, "D3"))
  tab.set_storage_full(true)
  pick_skill(tab, "Forager")
  wait(1s)
  expect names(tab, "Forager") and label(tab, ".snail.steel") == "Steel, at E3"
}

test "a tab that missed a pick shows it before Steel replies" {
  tab = open_record(easy_game(:hatchling, "D3"))
  tab.store(:local, "game", json.encode(easy_game(:ancient, "D3")), is_heard: false)
  wait(1s)
  expect names(tab, "Ancient") and saved_game(tab) == easy_game(:ancient, "D3")
  wait(1s)
  expect saved_game(tab) == easy_game(:ancient, "D3 F1")
}

test "a tab that missed a save can't change it by a pick, and catches up" {
  tab = open_record(easy_game(:hatchling))
  newer = each(
    easy_game(:hatchling, "D3 G1"),
    record_of(1, :forager, long_game),
    record_of(2, none, "D2"),
  )
  tab.store(:local, "game", json.encode(newer), is_heard: false)
  pick_skill(tab, "Ancient")
  expect saved_game(tab) == newer and tab.count(css(".pips .taken")) == newer.moves.size
  expect names(tab, newer.skill?.label else "Second player")
}

test "a pick in a try, even an older one, leaves the first game its own opponent" {
  first = record_of(1, :forager, long_game)
  tab = open_saved(
    `{"seed":1,"skill":"forager","moves":[],"first_game":` + json.encode(first.moves) + `}`
  )
  for name in ["Hatchling", "Ancient"] { pick_skill(tab, name) }
  tab.reload()
  expect names(tab, "Ancient") and tab.is_visible("A try")
  for button in ["Back to the first game", "Drop the try"] { tab.click(button) }
  expect names(tab, "Forager") and saved_game(tab) == first
}

test "whatever two tabs do, no pick makes a move, and each reply is that of the skill on show" {
  set_time_limit(240s)
  var rng = random.new(1), skill = Skill.hatchling, repliers = Set<Skill>()
  tabs = [open_record(easy_game(skill)), open_tab("/")]
  for _ in 0..50 {
    tab = tabs[rng.below(2)]
    before = saved_game(tab) else panic("a game is saved")
    if rng.below(3) == 0 {
      skill = Skill.all[rng.below(3)]
      pick_skill(tab, skill.label)
      expect saved_game(tab) == Record { ..before, skill }
    } else if before.moves.size % 2 == 0 {
      for button in ["Suggest", css(".go")] {
        if tab.is_enabled(button) { tab.click(button) }
      }
    } else {
      wait(600ms)
      if saved_game(tab) != before {
        choice = opponent.weigh(before.last_position(), skill)[0].tile
        expect saved_game(tab)?.moves == before.moves + [choice]
        repliers.add(skill)
      }
    }

    expect tabs.all(shown => names(shown, skill.label))
  }

  expect repliers.size == 3
}

test "How to play mentions the choice" {
  tab = open_record(easy_game(:hatchling))
  tab.click("How to play")
  expect tab.has_text(role(:dialog), "pick another skill beside Steel's name")
}

test "typing a skill's name, which may have an R or a G, picks it and does nothing else" {
  (from, to) = each((Skill.hatchling, Skill.forager), (:ancient, :hatchling))
  tab = open_record(easy_game(from))
  plan_route(tab, ["D3", "C3"])
  if each(false, true) { tab.click(picker) } else { tab.focus(picker) }
  for letter in to.name.chars { tab.press("{letter}") }
  tab.press("enter")
  expect saved_game(tab) == easy_game(to) and tab.count(css(".leg")) == 2
}

test "the game's keys do nothing in the open list, and work again after a pick" {
  tab = open_record(easy_game(:hatchling))
  plan_route(tab, ["D3", "C3"])
  tab.click(picker)
  for key in ["1", "2", "3", "r", "g", "s", "backspace", "escape"] { tab.press(key) }
  expect saved_game(tab) == easy_game(:hatchling) and tab.count(css(".leg")) == 2

  pick_skill(tab, "Forager")
  for (key, steps) in [("backspace", 1), ("s", 8), ("g", 7), ("escape", 0)] {
    tab.press(key)
    expect tab.count(css(".leg")) == steps and tab.count(role(:option)) == 0
  }

  expect saved_game(tab) == easy_game(:forager, "D3") and tab.is_focused(picker)
}

test "a double click on a skill that lies over Go doesn't take a step" {
  set_time_limit(120s)

  // The phone is made just so tall that the list's last skill is over Go.
  tab = open_on_phone(easy_game(:hatchling), 1600)
  plan_route(tab, ["D3"])
  tab.click(picker)
  last = role(:option, "Ancient")
  tab.resize(390, (tab.bounding_box(last).y + 60.0).to_int() else panic("it has a place"))
  tab.point_at(last, 20.0, 20.0)
  for (pause, moves) in [(0ms, ""), (450ms, ""), (1s, "D3")] {
    wait(pause)
    tab.pointer_down()
    tab.pointer_up()
    expect saved_game(tab) == easy_game(:ancient, moves)
  }
}

test "an open list outlasts Steel's reply, unless that ends the game" {
  (made, options) = each((37, 3), (39, 0))
  tab = open_record(record_of(1, :forager, first_moves(long_game, made)))
  tab.click(picker)
  wait(1s)
  expect saved_game(tab)?.moves.size == made + 1 and tab.count(role(:option)) == options
}
