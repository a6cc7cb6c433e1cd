import test_tabs { BrowserTab, css, wait }

import ../games { first_moves, long_game, record_of }
import ../page {
  advice, glowing, ground, label, open_game, open_judged, open_record, saved_game, scores,
  take_step,
}
import ../rules/record { Record }
import ../rules/tile

with test_tabs

fn open_finished() -> BrowserTab { open_record(record_of(1, :forager, long_game)) }

test "a whole game can be played by following suggestions" {
  set_time_limit(120s)
  tab = open_game()
  for _ in 0..game.turn_count {
    if not tab.is_disabled("Clear") { tab.click("Clear") }
    tab.click("Suggest")
    take_step(tab)
  }

  expect tab.texts(css(".verdict p")) == ["Turns beside the vent: Brass 10, Steel 16"]
  expect tab.count(css(".panel.brass .segment")) == 27
}

test "the result gives the winner, the scores and how they grew" {
  tab = open_finished()
  expect tab.texts(css(".verdict h2")) == ["Steel wins the vent"] and scores(tab) == ["10", "16"]
  expect label(tab, ".winner") == "Steel"
  expect tab.attribute(css("polyline.brass"), "points")
    == "0,20 1,20 2,19 3,19 4,19 5,18 6,17 7,16 8,16 9,16 10,16 "
      + "11,16 12,16 13,16 14,16 15,15 16,14 17,13 18,12 19,11 20,10"

  // Steel was cold on turns 1, 3, 4 and 6.
  expect tab.attribute(css("polyline.steel"), "points")
    == "0,20 1,20 2,19 3,19 4,19 5,18 6,18 7,17 8,16 9,15 10,14 "
      + "11,13 12,12 13,11 14,10 15,9 16,8 17,7 18,6 19,5 20,4"
}

// The first game in which Brass leads by this much, when each snail always takes its first move.
fn finished_with_lead(lead: Int) -> Record {
  for seed in 1..=game.max_seed {
    var played = Game(seed), moves = List<tile.Tile>(), margin = 0
    while played.moves().first() is some(next) {
      if next.name() is "C3" | "C4" | "D3" | "D5" | "E3" | "E4" {
        margin += if moves.size % 2 == 0 { 1 } else { -1 }
      }

      moves.push(next)
      expect played.play(next)
    }

    if margin == lead { return Record { seed, skill: :forager, moves } }
  }

  panic("no game ends that way")
}

test "one warm turn decides the game, and equal scores share it" {
  (lead, words) =
    each((1, "You win the vent"), (0, "The vent is shared"), (-1, "Steel wins the vent"))
  expect open_record(finished_with_lead(lead)).texts(css(".verdict h2")) == [words]
}

test "each warm turn has its own pip" {
  tab = open_finished()
  turns = List.filled_by(20, i => i + 1)
  warm = turns.filter(turn => tab.count(css(".brass .pips .warm:nth-child({turn})")) == 1)
  expect warm == [2, 5, 6, 7, 15, 16, 17, 18, 19, 20]
}

test "between two people, the winner is named by its side" {
  tab = open_record(Record { ..finished_with_lead(1), skill: none })
  expect tab.texts(css(".verdict h2")) == ["Brass wins the vent"]
}

test "looking back shows an earlier position, in which nobody can move" {
  tab = open_finished()
  tab.type("Drag to look back", "11")
  expect scores(tab) == ["3", "2"] and advice(tab) == "Looking back, with Steel to move."
  wait(2s)
  expect label(tab, ".snail.steel") == "Steel, at E4"

  tab.type("Drag to look back", "0")
  tab.click(ground("D2"))
  for key in ["2", "s", "g"] { tab.press(key) }
  expect glowing(tab).is_empty() and tab.count(css(".leg")) == 0
  expect tab.texts(css(".verdict h2")) == ["Steel wins the vent"]
}

test "a retry starts the same seafloor afresh, even from a look back" {
  tab = open_finished()
  tab.type("Drag to look back", "11")
  tab.click("Retry this seafloor")
  expect tab.is_visible("Seafloor 1") and scores(tab) == ["0", "0"] and glowing(tab) == ["D2"]
  expect tab.texts(css(".steel h2")) == ["Steel Forager"]
}

test "Play another opens with the same opponent, and Cancel leaves the ending as it was" {
  tab = open_judged(record_of(1, :forager, long_game))
  ending = tab.screen()
  tab.click("Play another")
  expect tab.is_checked("Forager")
  tab.click("Cancel")
  expect tab.screen() == ending and saved_game(tab) == record_of(1, :forager, long_game)
}

test "near the end, the page says that a meal won't come round in time" {
  tab = open_record(record_of(1, :forager, first_moves(long_game, 32)))
  tab.hover(ground("E3"))
  expect tab.texts(css(".meal-note p"))
    .join("")
    .ends_with("but the game ends before it comes round.")
  expect tab.texts(css(".brass .due")) == ["too late", "too late", "turn 20", "turn 19", "turn 18"]
  expect tab.count(css(".panel.brass .segment.too_late")) == 1
  expect tab.texts(css(".when")) == ["Turn 17", "Turn 18", "Turn 19", "Turn 20"]
  expect tab.texts(css(".reasoning li b")).all(worth => worth == "+0.0")
}

test "a finished shell counts its commonest meal" {
  // Brass grazed sulfur on turns 2, 3, 8, 17 and 18, and nothing else more often.
  expect open_finished().texts(css(".brass .keepsake"))
    == ["This shell remembers 20 meals, and 5 of them were sulfur."]
}
