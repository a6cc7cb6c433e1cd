// Helpers for the page tests. Most use seafloor 1, where Brass hatches with these crawls, oldest
// first: south-west, east, east, north-west, west, north-east, south-east.
import json
import test_tabs { BrowserTab, css, open_blank_tab, role, wait }

import ./rules/record { Record }
import ./rules/tile { all_tiles }

pub fn open_game() -> BrowserTab { open_record(Record { seed: 1, skill: :forager }) }

pub fn open_record(record: Record) -> BrowserTab { open_saved(json.encode(record)) }

pub fn open_saved(text: Str) -> BrowserTab { visit_with_save(open_blank_tab(), text) }

pub fn open_on_phone(record: Record, height: Int) -> BrowserTab {
  tab = open_blank_tab()
  tab.add_touch_screen()
  tab.resize(390, height)
  visit_with_save(tab, json.encode(record))
}

// The page is muted, since sound would move every test to Chromium, which is much slower.
fn visit_with_save(tab: BrowserTab, text: Str) -> BrowserTab {
  tab.store(:local, "game", text)
  tab.store(:local, "sound", "false")
  tab.visit("/")
  tab
}

// Opens a finished game, and waits for the Ancient to judge it.
pub fn open_judged(record: Record) -> BrowserTab {
  tab = open_record(record)
  wait(1s)
  tab
}

pub fn turning_points(tab: BrowserTab, side: Str) -> List<Text> {
  tab.texts(css(".turning-points .{side} :is(.point, .none)"))
}

pub const no_turning_point = "No turning point: no move cost half a warm turn or more."

pub fn saved_game(tab: BrowserTab) -> Record? {
  json.try_decode<Record>(try tab.stored(:local, "game"))
}

pub fn ground(name: Str) -> Text { css("[data-tile={name}]") }

pub fn plan_route(tab: BrowserTab, names: [Str]) {
  for name in names { tab.click(ground(name)) }
}

// Takes the plan's first step, and waits for the reply.
pub fn take_step(tab: BrowserTab) {
  tab.click(css(".go"))
  wait(1s)
}

pub fn pick_skill(tab: BrowserTab, name: Str) {
  tab.click("Steel's skill")
  tab.click(role(:option, name))
}

pub fn glowing(tab: BrowserTab) -> List<Text> {
  all_tiles.map(tile => tile.name()).filter(name => tab.count(css("[data-target={name}]")) > 0)
}

// What a screen reader says for the element.
pub fn label(tab: BrowserTab, selector: Str) -> Text { tab.name_of(css(selector)) }

pub fn advice(tab: BrowserTab) -> Text { tab.texts(css(".prompt span")).join("") }

pub fn scores(tab: BrowserTab) -> List<Text> { tab.texts(css(".score")) }

pub fn is_on_turn(tab: BrowserTab, turn: Int) -> Bool {
  tab.texts(css(".prompt b")) == ["Turn {turn} of 20"]
}
