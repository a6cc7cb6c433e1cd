import test_tabs { BrowserTab, css }

import ../games { first_moves, friendly_game, long_game, record_of }
import ../page { advice, label, open_judged, open_record }

with test_tabs

// What the page says of the move that makes this many.
fn said_after(tab: BrowserTab, count: Int, part: Str) -> Text {
  tab.type("Drag to look back", "{count}")
  tab.texts(css(".commentary .{part}")).join("")
}

// The turns on which the ringed segments were grazed. Those that it hatched with are below 1.
fn ringed(tab: BrowserTab, side: Str) -> List<Int> {
  List
    .filled_by(27, index => index - 6)
    .filter(turn => tab.count(css(".panel.{side} .segment:nth-of-type({turn + 8}) .ring")) == 1)
}

test "the look back names the segments that gave a move, and rings them on that shell" {
  tab = open_record(record_of(1, :forager, long_game))
  cases: List<(Int, Text, Text, List<Int>, List<Int>)> = [
    (5, "On turn 3, Brass moved to D2.", "a segment that it hatched with", [-2], []),
    (1, "On turn 1, Brass moved to D2.", "2 segments that it hatched with", [-5, -4], []),
    (17, "On turn 9, Brass moved to E6.", "its meals of turns 2 and 3", [2, 3], []),
    (19, "On turn 10, Brass moved to C5.", "its meal of turn 4", [4], []),
    (26, "On turn 13, Steel moved to C3.", "its meals of turns 6 and 8", [], [6, 8]),
  ]

  for (count, deed, source, brass, steel) in cases {
    expect said_after(tab, count, "origin")
      == "{deed} That came from {source}, ringed on its shell."
    expect ringed(tab, "brass") == brass and ringed(tab, "steel") == steel
  }

  expect label(tab, ".panel.steel .spent.source").ends_with(", spent, gave the last move")
}

test "a move may come from both a hatchling's segment and a meal" {
  expect origin([6, 7])
    == "That came from a segment that it hatched with and its meal of turn 1, ringed on its shell."
}

test "the look back says what came of a move's meal" {
  tab = open_record(record_of(1, :forager, long_game))
  expect said_after(tab, 3, "fate") == "It grazed a crawl east, which was used on turns 7, 8 and 9."
  expect said_after(tab, 13, "fate") == "It grazed a leap north-west, which was never used."
  expect said_after(tab, 29, "fate").ends_with(", which was used on turn 20.")
  expect said_after(tab, 31, "fate").ends_with(", which was too late to come round.")
}

test "a rest is called a rest" {
  tab = open_record(record_of(13, none, friendly_game))
  expect said_after(tab, 23, "origin")
    == "On turn 12, Brass rested at A1. It was blocked, so that was a rest."
  expect tab.count(css(".ring")) == 0
}

test "no move is explained during play" {
  expect open_record(record_of(1, none, first_moves(long_game, 39)))
      .count(css(".commentary, .ring"))
    == 0
}

test "the buttons step one move at a time, and stop at each end" {
  tab = open_record(record_of(1, :forager, long_game))
  tab.press_in("Next move", "enter")
  expect tab.texts(css(".origin b")) == ["On turn 20, Steel moved to C4."]
  tab.press_in("Previous move", "enter")
  expect tab.texts(css(".origin b")) == ["On turn 20, Brass moved to D3."]
  expect advice(tab) == "Looking back, with Steel to move."

  tab.type("Drag to look back", "1")
  for _ in 0..2 { tab.press_in("Previous move", "enter") }
  expect tab.is_visible("Neither snail has moved yet.") and tab.is_focused("Previous move")
  tab.click("Next move")
  expect tab.value("Drag to look back") == "1"
}

test "in a short window the look back is all in view, and its buttons stay where they are" {
  set_time_limit(120s)
  tab = open_judged(each(record_of(1, :forager, long_game), record_of(13, none, friendly_game)))
  tab.resize(1280, 620)
  button = tab.bounding_box("Next move")
  for count in [39, 13, 12, 11, 1, 0] {
    tab.type("Drag to look back", "{count}")
    expect tab.bounding_box("Next move") == button
      and tab.bounding_box(css(".page")).height <= 620.0
  }
}
