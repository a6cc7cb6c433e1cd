// The position that this tab shows, which is the game's latest unless the player is looking back.
import ./current
import ./planning
import ./routes
import ./starting
import ./tries

// Once a game is finished, the page can show it as it was after fewer moves.
var looking_back_to: Int? = none

pub live record = current.contest.record
pub live moves_shown = @looking_back_to else @record.moves.size

pub live game = if @looking_back_to is some(moves_before) {
  @record.game_after(moves_before)
} else {
  current.contest.game
}

// The game has had its last move. This stays true wherever the player looks back to.
pub live is_finished = current.contest.game.is_over()

// The position on show is the one after that move. This is false earlier in the look back.
pub live shows_final_position = @game.is_over()

pub live reasoning = @record.reasoning_after(@moves_shown)

pub fn look_back_to(moves_before: Int) {
  if @is_finished and 0 <= moves_before <= @record.moves.size { @looking_back_to = moves_before }
}

// Drops what was about the last position, including any question, once that has been replaced.
pub fn catch_up() {
  @looking_back_to = none
  planning.drop_notice()
  planning.eye(none)
  starting.withdraw_question()
  tries.withdraw_question()
}

// Does the same, and drops both plans too, when this tab has replaced the game.
pub fn begin_afresh() {
  routes.clear()
  catch_up()
}
