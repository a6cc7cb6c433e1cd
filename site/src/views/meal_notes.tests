import test_tabs { css }

import ../games { easy_opening, long_game, record_of }
import ../page { ground, label, open_game, open_record, plan_route, take_step }
import ../rules/opponent { Skill }

with test_tabs

test "the note says when a meal would come round" {
  tab = open_game()
  tab.hover(ground("D2"))
  expect tab.texts(css(".meal-note p"))
    == ["You'd graze cinnabar, and could crawl north-east on turns 6–8."]

  plan_route(tab, ["D2", "D3"])
  expect tab.texts(css(".meal-note p"))
    == ["You'd graze sulfur, and could crawl east on turns 7–9."]
  expect tab.texts(css(".brass .caption")) == ["Moves on turn 3, if you follow the plan"]
}

test "Steel shows the meals that it weighed, with the one that it took first" {
  tab = open_game()
  plan_route(tab, ["D2", "D3"])
  take_step(tab)
  take_step(tab)
  expect label(tab, ".snail.steel") == "Steel, at D5"
  expect tab.texts(css(".reasoning p"))
    == ["It weighed these meals by the warmth that they should bring on turns 7–9:"]
  expect label(tab, ".reasoning .chosen .gem-icon") == "crawl south-east"

  // Its best path is warm on turns 5, 7 and 8 without this meal, which makes 0.8 + 0.6 + 0.5. With
  // it, the best is warm on turns 5, 6, 8 and 9, which makes 0.8 + 0.7 + 0.5 + 0.4.
  expect tab.texts(css(".reasoning li")) == ["Chosen: D5 +0.5", "E6 +0.0"]

  // That stays on show while Steel thinks about its next move.
  plan_route(tab, ["C2", "C2"])
  expect tab.texts(css(".reasoning li")) == ["Chosen: D5 +0.5", "E6 +0.0"]
}

test "when looking back, the chosen meal is always that of Steel's latest move" {
  names = long_game.words().list()
  tab = open_record(record_of(1, :forager, long_game))
  for count in [2, 3, 12, 13, 38, 39] {
    tab.type("Drag to look back", "{count}")
    latest = names[count / 2 * 2 - 1]
    expect label(tab, ".snail.steel") == "Steel, at {latest}"
    expect tab.texts(css(".reasoning .chosen"))[0].starts_with("Chosen: {latest} ")
  }

  tab.type("Drag to look back", "1")
  expect tab.count(css(".reasoning .chosen")) == 0
}

test "the meal that Steel took comes first, even at a skill that would have taken another" {
  // The Ancient would have gone to E2.
  tab = open_record(record_of(2, Skill.all[each(0..3)], easy_opening))
  expect tab.texts(css(".reasoning li")) == ["Chosen: F2 +0.5", "E2 +0.0"]
}

test "Steel's note has its own words before its first move, for turn 20 alone, and after that" {
  tab = open_record(record_of(1, :forager, long_game))
  for (count, words) in [
    (1, "Steel values a mineral by when it will come round, and where it can be by then."),
    (30, "It weighed these meals by the warmth that they should bring on turn 20:"),
    (32, "No meal can come round in time now, so it values none of them."),
  ] {
    tab.type("Drag to look back", "{count}")
    expect tab.texts(css(".steel .reasoning p")) == [words]
  }
}
