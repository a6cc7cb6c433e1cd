// Page tests of the saved game, when the page is open in several tabs.
import test_tabs { css, open_tab, wait }

import ./page { label, open_game, open_record, plan_route, record_of, saved_game, take_step }

with test_tabs

test "a tab that was left open can't undo the turns that another has played" {
  forgotten = open_game()
  tab = open_tab("/")
  plan_route(tab, ["D2", "D3"])
  take_step(tab)
  take_step(tab)
  tab.close()

  plan_route(forgotten, ["D2", "D2"])
  expect saved_game(forgotten) == record_of(1, :forager, "D2 D6 D3 D5 D2")
}

type Place = first | second
type Deed = move | pause | reload | new_game
type Deeds = List<(Place, Deed)> where it.size <= 8

test "only a new game loses a saved turn, and every tab shows the saved game" (deeds: Deeds) {
  set_time_limit(120s)
  tabs = [open_record(record_of(1, :forager, "D2 D6")), open_tab("/")]
  for (place, deed) in deeds {
    tab = tabs[Int(place)]
    before = saved_game(tab) else panic("a game is saved")
    match deed {
      :move => for key in ["1", "2", "3", "r", "g"] { tab.press(key) }
      :pause => wait(1s)
      :reload => tab.reload()
      :new_game => for button in ["New game", "Start"] { tab.click(button) }
    }

    now = saved_game(tab) else panic("a game is saved")
    expect deed == :new_game or (now.seed == before.seed and now.moves.starts_with(before.moves))

    game = now.game_after(now.moves.size)
    for shown in tabs {
      expect shown.texts(css(".seed")) == ["Seafloor {now.seed}"]
      expect label(shown, ".snail.brass:not(.imagined)") == "Brass, at {game.brass.tile.name()}"
      expect label(shown, ".snail.steel") == "Steel, at {game.steel.tile.name()}"
    }
  }
}
