// These read a mineral's movement off its drawing, and not off its label.
import test_tabs { BrowserTab, css }

import ../games { first_moves, long_game, record_of }
import ../page { ground, label, open_game, open_record, plan_route }
import ../rules/game { Game, Side }
import ../rules/tile { all_tiles }

with test_tabs

// Before it's rotated, a mark points east, with an arrowhead for each tile that it goes.
table gait_of(mark: Str) -> Str {
  "M-10 0H9M3-6 9 0 3 6"               => "crawl"
  "M-18 0H0M-5-7 2 0-5 7M7-7 14 0 7 7" => "leap"
  else                                 => "unknown"
}

table heading_of(transform: Str) -> Str {
  "rotate(0)"   => "east"
  "rotate(60)"  => "south-east"
  "rotate(120)" => "south-west"
  "rotate(180)" => "west"
  "rotate(240)" => "north-west"
  "rotate(300)" => "north-east"
  else          => "unknown"
}

// The movement of the one gem that's inside this element, whose color has to agree with its arrow.
fn drawn_in(tab: BrowserTab, selector: Str) -> Text {
  gait = gait_of(tab.attribute(css("{selector} .gem .mark"), "d") else "")
  heading = heading_of(tab.attribute(css("{selector} .gem"), "transform") else "")
  expect tab.count(css("{selector} .gem.{heading.replace("-", "_")}")) == 1
  "{gait} {heading}"
}

// The angle that follows this text in an element's style.
fn angle_in(tab: BrowserTab, selector: Str, after: Str) -> Int? {
  style = try tab.attribute(css(selector), "style")
  rest = try style.cut_text(after).1
  rest.cut_text("deg").0.trim().to_int()
}

test "every tile's mark is the movement of the mineral that lies there" {
  // A new seafloor has each of the twelve movements.
  tab = open_game()
  floor = Game(1).floor
  for place in all_tiles {
    movement = floor.at(place).movement()
    expect drawn_in(tab, "[data-tile={place.name()}]") == movement
    expect label(tab, "[data-tile={place.name()}]") == "{place.name()}: {movement}"
  }
}

test "every segment's mark is its movement, however far the shell has turned" {
  // Both shells have crawls and leaps by now.
  record = record_of(1, :forager, first_moves(long_game, 20))
  tab = open_record(record)
  for side in Side.all {
    segments = record.game_after(20).snail(side).shell.segments
    expect segments.any(it => it.gait == :leap) and segments.any(it => it.gait == :crawl)

    for i, segment in segments {
      place = ".panel.{side.name} .segment:nth-of-type({i + 2})"
      expect drawn_in(tab, place) == segment.movement()

      // Each segment is a sixth of a circle behind the next, and its gem is turned back as far.
      turn = 60 * (segments.size - i)
      expect angle_in(tab, place, "rotate:") == turn
      expect angle_in(tab, "{place} .inlay", "rotate(") == -turn
    }
  }
}

test "a leap is drawn as one on its button, in the timeline and at the lip" {
  tab = open_record(record_of(1, :forager, first_moves(long_game, 24)))
  for i, movement in ["crawl north-east", "leap north-west", "crawl east"] {
    expect drawn_in(tab, ".brass .choice:nth-child({i + 1})") == movement
    expect drawn_in(tab, "[data-turn='13'] .offer:nth-child({i + 1})") == movement
  }

  tab.hover(ground("A4"))
  for place in [".brass .next-meal", ".meal-note"] {
    expect drawn_in(tab, place) == "leap south-west"
  }

  plan_route(tab, ["A4"])
  expect drawn_in(tab, "[data-turn='13'] .result") == "leap south-west"
}

test "the meals that Steel weighed are drawn as what lay on their tiles" {
  tab = open_record(record_of(1, :forager, first_moves(long_game, 20)))
  meals = [1, 2, 3].map(place => drawn_in(tab, ".reasoning li:nth-child({place})"))
  expect meals == ["crawl south-west", "leap north-east", "crawl east"]
}

test "the rules show a crawl and then a leap" {
  tab = open_game()
  tab.click("How to play")
  expect drawn_in(tab, ".lesson .gem-icon:nth-of-type(1)") == "crawl east"
  expect drawn_in(tab, ".lesson .gem-icon:nth-of-type(2)") == "leap east"
}
