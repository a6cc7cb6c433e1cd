import test_tabs { BrowserTab, css }

import ../page { label, open_game, plan_route, take_step }

with test_tabs

fn offers(tab: BrowserTab, turn: Int) -> List<Text> {
  List.filled_by(3, i => label(tab, "[data-turn='{turn}'] .offer:nth-child({i + 1})"))
}

test "each coming turn offers its three segments, with gaps for meals not yet eaten" {
  tab = open_game()
  expect tab.count(css(".turn")) == 8
  expect offers(tab, 3) == ["Turn 3: crawl east", "Turn 3: crawl north-west", "Turn 3: crawl west"]
  expect offers(tab, 7)
    == ["Turn 7: crawl south-east", "What you graze on turn 1", "What you graze on turn 2"]
}

test "planned meals fill the gaps" {
  tab = open_game()
  plan_route(tab, ["D2", "C1"])
  expect offers(tab, 8)
    == ["Turn 8: crawl north-east", "Turn 8: crawl east", "What you graze on turn 3"]
  expect label(tab, "[data-turn='2'] .result .gem-icon") == "crawl east"
}

test "pressing an earlier offer reroutes the plan from that turn" {
  tab = open_game()
  plan_route(tab, ["D2", "D3", "C2"])
  expect tab.texts(css(".summary")) == ["1 warm of 3 planned"]
  tab.click("Turn 2: crawl north-west")
  expect tab.texts(css(".result b")) == ["D2", "C1"]
  expect tab.attribute("Turn 2: crawl north-west", "aria-pressed") == "true"
  expect tab.texts(css(".summary")) == ["0 warm of 2 planned"]
}

test "an offer can't be pressed if it's blocked, or the plan hasn't reached its turn" {
  tab = open_game()
  expect tab.is_disabled("Turn 1: crawl south-west")
  expect tab.is_disabled("Turn 2: crawl north-west")
  plan_route(tab, ["D2"])
  expect not tab.is_disabled("Turn 2: crawl north-west")
}

test "Suggest fills the plan, and the turns move along as it's followed" {
  tab = open_game()
  tab.click("Suggest")
  expect tab.texts(css(".result b")) == ["D2", "D3", "D2", "C2", "D3", "E3", "E4", "D5"]
  expect tab.texts(css(".summary")) == ["5 warm of 8 planned"]
  take_step(tab)
  expect tab.texts(css(".when")).first() == "Turn 2"
  expect tab.texts(css(".summary")) == ["5 warm of 7 planned"]
}
