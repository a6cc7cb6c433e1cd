// Helpers for the page tests. Most use seafloor 1, where Brass hatches with these crawls, oldest
// first: south-west, east, east, north-west, west, north-east, south-east.
import json
import test_tabs { BrowserTab, css, open_tab, wait }

import ./rules/game { Seed }
import ./rules/opponent { Skill }
import ./rules/record { Record }
import ./rules/tile { all_tiles }

// A whole game on that seafloor, between Suggest and the Forager.
pub const long_game = "D2 D6 D3 D5 D2 E5 C2 F4 D3 E4 E3 E5 E4 D5 E5 C4 E6 D5 C5 D3 "
  + "A3 C3 B4 D3 B5 C3 C5 D3 D5 C3 E4 D3 E3 C3 D3 C4 E3 C3 D3 C4"

// A whole game between two people, on seafloor 13.
pub const friendly_game = "D2 D6 D3 D5 C3 E4 C4 E3 D5 D3 D6 E3 D7 F2 D5 G1 C4 G1 A2 E1 "
  + "A1 D1 A1 D1 A1 D2 A1 D3 A1 E3 A1 C4 A1 D5 A2 E5 B3 F5 C3 E6"

// The long game, if Brass goes to F3 on turn 7.
pub const better_game = "D2 D6 D3 D5 D2 E5 C2 F4 D3 E4 E3 E5 F3 D5 E4 C4 E5 D5 F5 D3 "
  + "D5 C3 E5 D3 C4 C3 C5 D3 C3 E2 C4 D3 D5 C3 C4 C2 D5 C3 D6 D3"

// Five turns each on seafloor 2, against the Hatchling. Each skill has its own reply to D3 here.
pub const easy_opening = "D2 D6 D3 D5 C3 E4 B3 E3 C3 F2"

pub fn open_game() -> BrowserTab { open_record(Record { seed: 1, skill: :forager }) }

// `moves` has the names of tiles, with spaces between them.
pub fn record_of(seed: Seed, skill: Skill?, moves: Str) -> Record {
  tiles = moves.words()
    .list()
    .map(name => all_tiles.first_where(tile => tile.name() == name) else panic("no such tile"))
  Record { seed, skill, moves: tiles }
}

pub fn open_record(record: Record) -> BrowserTab { open_saved(json.encode(record)) }

// The page is muted, since sound would move every test to Chromium, which is much slower.
pub fn open_saved(text: Str) -> BrowserTab {
  tab = open_tab("/")
  tab.store(:local, "game", text)
  tab.store(:local, "sound", "false")
  tab.reload()
  tab
}

// Opens a finished game, and waits for the Ancient to judge it.
pub fn open_judged(record: Record) -> BrowserTab {
  tab = open_record(record)
  wait(1s)
  tab
}

pub fn turning_points(tab: BrowserTab, side: Str) -> List<Text> {
  tab.texts(css(".turning-points .{side} :is(.point, .none)"))
}

pub const no_turning_point = "No turning point: no move cost half a warm turn or more."

pub fn saved_game(tab: BrowserTab) -> Record? {
  json.try_decode<Record>(try tab.stored(:local, "game"))
}

pub fn ground(name: Str) -> Text { css("[data-tile={name}]") }

pub fn plan_route(tab: BrowserTab, names: [Str]) {
  for name in names { tab.click(ground(name)) }
}

// Takes the plan's first step, and waits for the reply.
pub fn take_step(tab: BrowserTab) {
  tab.click(css(".go"))
  wait(1s)
}

pub fn glowing(tab: BrowserTab) -> List<Text> {
  all_tiles.map(tile => tile.name()).filter(name => tab.count(css("[data-target={name}]")) > 0)
}

// What a screen reader says for the element.
pub fn label(tab: BrowserTab, selector: Str) -> Text { tab.name_of(css(selector)) }

pub fn advice(tab: BrowserTab) -> Text { tab.texts(css(".prompt span")).join("") }

pub fn scores(tab: BrowserTab) -> List<Text> { tab.texts(css(".score")) }
