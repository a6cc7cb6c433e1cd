import test_tabs { BrowserTab, css, wait }

import ../games { record_of }
import ../page { glowing, ground, open_game, open_record, plan_route }

with test_tabs

// Whether the middle of this element is over that tile, and well clear of the next.
fn is_drawn_on(tab: BrowserTab, selector: Str, name: Str) -> Bool {
  (inner, outer) =
    (tab.bounding_box(css(selector)), tab.bounding_box(css("[data-tile={name}] .ground")))
  across = inner.x + inner.width / 2.0 - outer.x - outer.width / 2.0
  down = inner.y + inner.height / 2.0 - outer.y - outer.height / 2.0
  across.hypot(down) < outer.width / 3.0
}

test "the orange tiles are the six that score" {
  tab = open_game()
  expect tab.texts(css(".ring-1 .name")) == ["C3", "C4", "D3", "D5", "E3", "E4"]
}

test "the tiles, the snails and the glow are drawn where the rules have them" {
  tab = open_record(record_of(1, :forager, "D2 D6 D3 D5 C2 E5"))
  tab.resize(1280, 800)
  wait(1s)
  expect is_drawn_on(tab, ".snail.brass .figure", "C2")
  expect is_drawn_on(tab, ".snail.steel .figure", "E5")
  expect glowing(tab) == ["B1", "B2", "C1"]
  for name in glowing(tab) { expect is_drawn_on(tab, "[data-target={name}]", name) }

  // East is to the right, and south is down.
  [a1, d1, d7, g4] = ["A1", "D1", "D7", "G4"].map(name => tab.bounding_box(ground(name)))
    else panic("there are four")
  expect d1.x < a1.x < g4.x < d7.x and a1.y < d1.y < g4.y
}

test "a planned step's arrow points at the tile where it ends" {
  tab = open_game()
  plan_route(tab, ["D2"])

  // The middle of D1 is at -259.8, and that of D2 is at -173.2.
  expect tab.attribute(css(".leg .line"), "d") == "M-238.8 -6.9Q-216.5 -26.0 -194.2 -6.9"
}

test "a snail on the seafloor carries its own shell" {
  tab = open_record(record_of(1, :forager, "D2 D6 D3"))
  expect tab.count(css(".snail.brass .segment")) == 9
    and tab.count(css(".snail.steel .segment")) == 8
  expect tab.count(css(".snail.brass .gain")) == 1 and tab.count(css(".snail.steel .gain")) == 0
}

test "a tangled route's numbers and the tiles' names can all be read" {
  set_time_limit(120s)
  tab = open_record(record_of(2870, :forager, ""))
  tab.click("Suggest")
  expect tab.texts(css(".step-number")) == ["1", "2", "3", "4", "5", "6", "7", "8"]
  for (width, height) in [(1280, 720), (390, 820)] {
    tab.resize(width, height)
    wait(1s)
    labels = tab.bounding_boxes(css(".step-number, .name"))
    expect labels.size == 8 + 36 and labels.all(label => label.height >= 11.0)
    for i, label in labels { expect not labels[..i].any(other => other.overlaps(label)) }
  }
}

test "the tiles that a plan grazes are said to show what will have regrown" {
  note = "A dashed tile shows what will have regrown after the plan."
  tab = open_record(record_of(2870, :forager, ""))
  expect tab.name_of(ground("D2")) == "D2: crawl north-west" and not tab.is_visible(note)
  tab.click("Suggest")
  expect tab.name_of(css("[data-turn='1'] .result .gem-icon")) == "crawl north-west"
  expect tab.name_of(ground("D2")) == "D2: crawl north-east, after the plan"
    and tab.is_visible(note)
  expect tab.count(css(".regrown")) == 5
  for name in ["D2", "E2", "E3", "D3", "C3"] {
    expect tab.count(css(".regrown[data-tile={name}]")) == 1
  }

  tab.click("Clear")
  expect tab.count(css(".regrown")) == 0 and not tab.is_visible(note)
}
