// Page tests of the saved game, when the page is open in several tabs.
import test_tabs { css, open_tab, wait }

import ./page { open_game, plan_route, record_of, saved_game, take_step }

with test_tabs

test "a tab that was left open can't undo the turns that another has played" {
  forgotten = open_game()
  tab = open_tab("/")
  plan_route(tab, ["D2", "D3"])
  take_step(tab)
  take_step(tab)
  tab.close()

  plan_route(forgotten, ["D2", "D2"])
  expect saved_game(forgotten) == record_of(1, :forager, "D2 D6 D3 D5 D2")
}
