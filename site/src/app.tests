import test_tabs { css, wait }

import ./games { blocked_position, record_of }
import ./page {
  advice, glowing, ground, is_on_turn, label, open_game, open_record, plan_route, scores, take_step,
}

with test_tabs

test "the example of play in README.md runs as shown" {
  tab = open_record(record_of(2, :hatchling, ""))
  for button in ["New game", "Forager"] { tab.click(button) }
  tab.type("Seafloor", "1")
  tab.click("Start")
  plan_route(tab, ["D2", "D3"])
  expect tab.texts(css(".brass .meal-note p"))
    == ["You'd graze sulfur, and could crawl east on turns 7–9."]
  for (button, reply) in [("Go to D2", "D6"), ("Go to D3", "D5")] {
    tab.click(button)
    wait(1s)
    expect label(tab, ".snail.steel") == "Steel, at {reply}"
  }

  expect is_on_turn(tab, 3) and scores(tab) == ["1", "1"]
  expect advice(tab) == "Brass, pick a glowing tile."
}

test "the seafloor has 36 tiles, and a snail in each of two corners" {
  tab = open_game()
  expect tab.count(css(".tile")) == 36
  expect label(tab, ".snail.brass") == "Brass, at D1"
  expect label(tab, ".snail.steel") == "Steel, at D7"
}

test "a new shell has three marked segments, and four that come round on turns 2 to 5" {
  tab = open_game()
  expect tab.count(css(".panel.brass .segment.marked")) == 3
  expect tab.count(css(".panel.brass .segment.waiting")) == 4
  expect tab.texts(css(".panel.brass .due")) == ["turn 6", "turn 5", "turn 4", "turn 3", "turn 2"]
}

test "the glowing tiles and the buttons are where the marked segments lead" {
  tab = open_game()
  expect glowing(tab) == ["D2"]
  expect tab.texts(css(".brass .choice")) == ["off the edge", "to D2", "to D2"]
  plan_route(tab, ["D2"])
  expect glowing(tab) == ["C1", "D3"]
  plan_route(tab, ["D3"])
  expect glowing(tab) == ["C2", "D2"]
  expect tab.texts(css(".brass .choice")) == ["hits the vent", "to C2", "to D2"]
}

test "each marked segment's button plans the step that it names" {
  tab = open_record(record_of(1, :forager, "D2 D6 D3 D5 D2 E5"))
  (place, name) = each((1, "C1"), (2, "D1"), (3, "C2"))
  button = css(".brass .choice:nth-child({place})")
  expect tab.texts(button) == ["to {name}"]
  tab.click(button)
  expect label(tab, ".leg") == "Turn 4: D2 to {name}"
}

test "the rival's segments can't be pressed" {
  tab = open_game()
  expect tab.texts(css(".steel .choice:nth-child(2)")) == ["to D6"]
  expect tab.is_disabled(css(".steel .choice:nth-child(2)"))
}

test "planning grows a ghost of the shell, but doesn't move or score" {
  tab = open_game()
  plan_route(tab, ["D2", "D3"])
  expect label(tab, ".snail.brass:not(.imagined)") == "Brass, at D1"
  expect label(tab, ".snail.imagined") == "Brass, planned at D3"
  expect label(tab, ".leg.next") == "Turn 1: D1 to D2"
  expect tab.count(css(".brass .segment.planned")) == 2
  expect tab.count(css(".brass .pips .planned.warm")) == 1
  expect tab.count(css(".brass .pips .taken")) == 0
  expect label(tab, "[data-tile=D2]") == "D2: crawl east, after the plan"
  expect scores(tab) == ["0", "0"]

  tab.click("Back")
  expect label(tab, ".snail.imagined") == "Brass, planned at D2"
  tab.click("Clear")
  expect tab.count(css(".segment.planned")) == 0
  expect label(tab, "[data-tile=D2]") == "D2: crawl north-east"
}

test "a second click takes the step, the tile regrows, and Steel replies" {
  tab = open_game()
  plan_route(tab, ["D2"])
  expect advice(tab) == "Pick D2 again to go there, or plan further."
  tab.click(ground("D2"))
  expect label(tab, ".snail.brass") == "Brass, at D2"
  expect label(tab, "[data-tile=D2]") == "D2: crawl east"
  expect advice(tab) == "Steel is thinking…"
  wait(1s)
  expect label(tab, ".snail.steel") == "Steel, at D6"
  expect is_on_turn(tab, 2)
}

test "a plan is kept from turn to turn, and a turn beside the vent scores" {
  tab = open_game()
  plan_route(tab, ["D2", "D3"])
  take_step(tab)
  expect tab.is_visible("Go to D3") and scores(tab) == ["0", "0"]
  tab.click("Go to D3")
  expect scores(tab) == ["1", "0"]
}

test "pressing Go again while Steel thinks doesn't take a second step" {
  tab = open_game()
  plan_route(tab, ["D2", "D3"])
  tab.double_click(css(".go"))
  tab.click(ground("D3"))
  expect label(tab, ".snail.brass:not(.imagined)") == "Brass, at D2"
  expect label(tab, ".snail.steel") == "Steel, at D7"
}

test "a tile that's out of reach is refused, with the reason" {
  tab = open_game()
  tab.click(ground("C1"))
  expect advice(tab) == "No marked segment can take you to C1."
  expect tab.count(css(".leg")) == 0
}

test "pointing at a glowing tile previews its mineral at the lip" {
  tab = open_game()
  tab.hover(ground("D2"))
  expect tab.count(css(".brass .next-meal .north_east")) == 1
  tab.hover(ground("D3"))
  expect tab.count(css(".next-meal")) == 0
}

test "the page fits a phone, a tablet and a laptop, with Go in reach" {
  set_time_limit(120s)
  (width, height) = each((360, 740), (820, 1180), (1024, 768), (1366, 700))
  tab = open_game()
  tab.resize(width, height)
  tab.click("Suggest")
  expect not tab.overflows_horizontally(css("html"))

  go = tab.bounding_box(css(".go"))
  expect go.x >= 0.0 and go.y + go.height <= F64(height)
  expect not go.overlaps(tab.bounding_box(css(".board")))
}

test "in a short window, a blocked snail's minerals and every control are in view" {
  set_time_limit(120s)
  record = blocked_position()
  tab = open_record(record)
  tab.resize(1280, 620)
  minerals = tab.bounding_boxes(css(".brass .choice"))
  rest = tab.bounding_box("Blocked: rest here")
  expect minerals.size == 3 and not minerals.any(box => box.overlaps(rest))

  controls = ["Steel's skill", css(".timeline"), "Back", "Clear", "Suggest"].map(
    name => tab.bounding_box(name)
  )
  for box in minerals + controls + [rest] { expect box.y >= 0.0 and box.y + box.height <= 620.0 }

  tab.click("Suggest")
  expect tab.bounding_box(css(".page")).height <= 620.0
}

test "a phone shows both real scores beside the seafloor" {
  tab = open_game()
  tab.resize(390, 844)
  plan_route(tab, ["D2", "D3", "C2", "D3"])
  take_step(tab)
  tab.click("Go to D3")
  expect tab.texts(css(".corner-score b")) == ["1", "0"]
}

test "a session of random presses doesn't break the page" {
  set_time_limit(120s)
  open_game().run_random_steps(60)
}
