import widgets/dialog
import widgets/tooltips

import ./current
import ./keys
import ./pauses
import ./routes
import ./rules/contest { Contest }
import ./rules/game { Side }
import ./rules/saves
import ./session
import ./sound
import ./views/board { Board, Legend }
import ./views/controls { Controls }
import ./views/ending { Ending }
import ./views/help { Help }
import ./views/masthead { Masthead }
import ./views/new_game { NewGame }
import ./views/panel { Panel }
import ./views/snow { Snow }
import ./views/status { Status }
import ./views/timeline { Timeline }

// The page can only come by another game by starting a new one, or by resuming the saved one.
claim never uses Contest.new except [current.start, current.resumed]
claim never uses Contest.resumed except [current.resumed, saves.write_move, saves.write_new_game]

// A game is only given up when the player has said yes to a question.
claim before current.start(_, _, given_up) { given_up is none or dialog.confirm returned true }

// A game is only saved by these five functions of current.stet, and each goes through its own rule
// in rules/saves.stet.
claim never uses Storage.set except [
  current.start,
  current.save,
  current.change_skill,
  current.begin_try,
  current.leave_try,
  routes.set,
  routes.clear,
  sound.toggle,
]

view Page() {
  var is_setting_up = false
  var is_reading_rules = false

  <div class="page dark" on.keydown={keys.press(event)}>
    <Snow/>
    <Masthead on.help={@is_reading_rules = true} on.new_game={@is_setting_up = true}/>
    <main
      class.finished={session.is_finished}
      class.pointer-held={pauses.is_held(:pointer)}
      class.pointer-held-on-small-screen={pauses.is_held(:pointer_on_small_screen)}
    >
      <div class="seafloor">
        <Status/>
        <div class="frame">
          <Board/>
          for side in Side.all {
            <span class="corner-score {side.name}" aria-hidden="true">
              {side.label}<b>{session.game.snail(side).warmth()}</b>
            </span>
          }
        </div>
        <Legend/>
      </div>
      for side in Side.all { <Panel side={side}/> }
      if session.is_finished {
        <section class="desk" aria-label="The result">
          <Ending on.new_game={@is_setting_up = true}/>
        </section>
      } else {
        <section class="desk" aria-label="Your plan"><Timeline/><Controls/></section>
      }
    </main>
    if @is_setting_up { <NewGame on.close={@is_setting_up = false}/> }
    if @is_reading_rules { <Help on.close={@is_reading_rules = false}/> }
    <dialog.ConfirmDialog/>
    <tooltips.Tooltips/>
  </div>
}
