import test_tabs { css, open_blank_tab, open_tab, wait }

import ./games { record_of }
import ./page {
  advice, glowing, is_on_turn, label, open_game, open_record, open_saved, plan_route, saved_game,
  scores, take_step,
}
import ./rules/record { Record }

with test_tabs

test "a first visit starts against the Hatchling" {
  tab = open_tab("/")
  expect tab.texts(css(".panel h2")) == ["Brass You", "Steel Hatchling"]
}

test "a game survives a reload, even while Steel is thinking" {
  tab = open_game()
  plan_route(tab, ["D2", "D3"])
  take_step(tab)
  tab.click("Go to D3")
  tab.reload()
  expect scores(tab) == ["1", "0"]
  wait(1s)
  expect scores(tab) == ["1", "1"] and label(tab, ".snail.steel") == "Steel, at D5"
}

test "Steel replies at the skill that was chosen, before and after a reload" {
  // On this seafloor, each skill has a different answer to Brass's second move.
  (rival, answer) = each(("Hatchling", "E5"), ("Forager", "D5"), ("Ancient", "E6"))
  tab = open_game()
  tab.click("New game")
  tab.click(rival)
  tab.type("Seafloor", "172")
  tab.click("Start")
  if each(false, true) { tab.reload() }

  plan_route(tab, ["D2", "D3"])
  take_step(tab)
  expect label(tab, ".snail.steel") == "Steel, at D6"
  take_step(tab)
  expect label(tab, ".snail.steel") == "Steel, at {answer}"
  expect tab.texts(css(".reasoning .chosen"))[0].starts_with("Chosen: {answer} ")
}

test "each move is saved as it's made" {
  tab = open_game()
  plan_route(tab, ["D2", "D2"])
  expect saved_game(tab) == record_of(1, :forager, "D2")
  wait(1s)
  expect saved_game(tab) == record_of(1, :forager, "D2 D6")
}

test "a damaged or illegal save gives a new game" {
  tab = open_saved(
    each(
      "nonsense",
      `{"seed":0}`,
      `{"seed":1,"moves":[{"q":0,"r":0}]}`,
      `{"seed":1,"moves":[{"q":-1,"r":0}]}`,
    )
  )
  expect label(tab, ".snail.brass") == "Brass, at D1"
  expect is_on_turn(tab, 1)
}

test "the game goes on when it can't be saved" {
  tab = open_game()
  tab.set_storage_full(true)
  plan_route(tab, ["D2", "D3"])
  take_step(tab)
  take_step(tab)
  expect scores(tab) == ["1", "1"]
}

test "two people take turns, and each keeps a plan of their own" {
  tab = open_record(Record { seed: 1, skill: none })
  plan_route(tab, ["D2", "D3"])
  take_step(tab)
  expect advice(tab) == "Steel, pick a glowing tile." and glowing(tab) == ["D6"]
  expect tab.texts(css(".brass .meal-note")) == ["It's Steel's turn."]
  plan_route(tab, ["D6", "D6"])
  expect tab.is_visible("Go to D3")
}

test "with a friend, nobody replies for Steel, and the page plans from Steel's shell" {
  tab = open_game()
  tab.click("New game")
  expect tab.is_checked("Forager")
  tab.click("A friend")
  tab.type("Seafloor", "1")
  tab.click("Start")
  plan_route(tab, ["D2", "D2"])
  wait(5s)
  expect label(tab, ".snail.steel") == "Steel, at D7"
  expect is_on_turn(tab, 1)
  expect tab.texts(css(".when")).first() == "Turn 1"

  tab.click(css("[data-turn='1'] .offer:nth-child(2)"))
  expect label(tab, ".snail.imagined") == "Steel, planned at D6"
}

test "pressing Go twice doesn't take the other person's turn too" {
  tab = open_record(Record { seed: 1, skill: none })
  plan_route(tab, ["D2", "D3"])
  take_step(tab)
  plan_route(tab, ["D6"])
  tab.press("g")
  tab.press("g")
  expect label(tab, ".snail.steel") == "Steel, at D6"
  expect label(tab, ".snail.brass:not(.imagined)") == "Brass, at D2"
}

test "a turn can be played with the sound on, and muting is remembered" {
  tab = open_tab("/")
  plan_route(tab, ["D2"])
  take_step(tab)
  expect is_on_turn(tab, 2)
  tab.click("Mute")
  tab.reload()
  tab.click("Unmute")
  expect tab.is_visible("Mute")
}

test "a plan survives a reload" {
  tab = open_game()
  plan_route(tab, ["D2", "D3", "C2"])
  tab.reload()
  expect tab.texts(css(".result b")) == ["D2", "D3", "C2"]
}

test "a saved plan that's damaged is dropped, and one that's illegal is cut" {
  (text, steps) = each(("nonsense", 0), (`{"brass":[{"q":-2,"r":0},{"q":3,"r":0}]}`, 1))
  tab = open_game()
  tab.store(:local, "routes", text)
  tab.reload()
  expect tab.count(css(".leg")) == steps and tab.is_visible("Seafloor 1")
}

test "on a first visit, a reload keeps the seafloor that a plan was made on" {
  tab = open_blank_tab()
  tab.store(:local, "sound", "false")
  tab.visit("/")
  plan_route(tab, ["D2"])
  seafloor = tab.texts(css(".seed"))
  tab.reload()
  expect tab.texts(css(".seed")) == seafloor and tab.is_visible("Go to D2")
}
