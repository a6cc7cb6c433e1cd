import json
import test_tabs { css, wait }

import ../games { better_game, first_moves, friendly_game, long_game, record_of }
import ../page { advice, ground, label, no_turning_point, open_judged, scores, turning_points }

with test_tabs

test "a game against the computer lists only the person's turning point" {
  tab = open_judged(record_of(1, :forager, long_game))
  expect turning_points(tab, "brass") == ["Turn 7 cost 2.5 E4 taken F3 better"]
  expect tab.texts(css(".turning-points h3")) == ["Brass's turning points"]
  expect tab.is_visible("This is the Ancient's opinion. Costs are in warm turns.")
  expect tab.count(css(".point")) == 1
}

test "two people each get their three costliest moves" {
  tab = open_judged(record_of(13, none, friendly_game))
  expect turning_points(tab, "brass") == [
    "Turn 10 cost 2.2 A2 taken B3 better",
    "Turn 7 cost 2.0 D7 taken C5 better",
    "Turn 6 cost 0.9 D6 taken E5 better",
  ]

  expect turning_points(tab, "steel") == [
    "Turn 6 cost 0.6 E3 taken E2 better",
    "Turn 2 cost 0.5 D5 taken D7 better",
    "Turn 4 cost 0.5 E3 taken F3 better",
  ]
}

test "a game with no turning point says so" {
  tab = open_judged(record_of(1, :forager, better_game))
  expect turning_points(tab, "brass") == [no_turning_point]
}

test "no turning point is listed until the last move has been made" {
  tab = open_judged(record_of(1, none, first_moves(long_game, 39)))
  expect tab.count(css(".turning-points, .fork")) == 0
  for key in ["s", "g"] { tab.press(key) }
  wait(1s)
  expect turning_points(tab, "steel") == ["Turn 17 cost 1.0 C3 taken E2 better"]
}

test "one game's turning points are never shown for another" {
  tab = open_judged(record_of(1, :forager, long_game))
  tab.store(:local, "game", json.encode(record_of(1, :forager, better_game)))
  expect tab.count(css(".point")) == 0
  wait(1s)
  expect turning_points(tab, "brass") == [no_turning_point]
}

test "picking a turning point shows the position before it, both tiles and both meals" {
  tab = open_judged(record_of(1, :forager, long_game))
  tab.press_in(css(".point"), "enter")
  expect label(tab, ".snail.brass") == "Brass, at E3"
    and label(tab, ".snail.steel") == "Steel, at E5"
  expect scores(tab) == ["3", "2"] and tab.attribute(css(".point"), "aria-current") == "true"
  expect label(tab, ".fork.taken") == "E4, taken" and label(tab, ".fork.better") == "F3, better"
  for (kind, name) in [("taken", "E4"), ("better", "F3")] {
    expect tab.attribute(css(".fork.{kind}"), "transform")
      == tab.attribute(ground(name), "transform")
  }

  expect tab.texts(css(".alternatives li"))
    == ["E4 taken: leap north-west, for turns 12–14", "F3 better: crawl east, for turns 12–14"]

  tab.type("Drag to look back", "13")
  expect tab.count(css(".fork, .alternatives")) == 0
}

test "a late turning point's meals are said to be too late" {
  tab = open_judged(record_of(1, none, long_game))
  tab.click(css(".steel .point"))
  expect advice(tab) == "Looking back, with Steel to move."
  expect tab.texts(css(".alternatives li")).map(line => line.ends_with(", too late to come round"))
    == [true, true]
}
