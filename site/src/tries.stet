// Trying again from a turn of a finished game, and going back to that first game.
import ./current
import ./pauses
import ./questions
import ./session

pub live is_try = session.record.first_game is not none
pub live is_offered = current.contest.offers_try(session.moves_shown)

// Begins a try from the position on show.
pub fn begin() {
  if current.begin_try(session.moves_shown) { settle_in() }
}

pub fn back_to_first_game() {
  if session.is_finished { leave() } else { ask_to_leave() }
}

action ask_to_leave() {
  skip if running

  if await questions.ask(:drop_try) { leave() }
}

pub fn withdraw_question() { ask_to_leave.stop() }

fn leave() {
  if current.leave_try() { settle_in() }
}

// The button that led here has gone, so the focus goes to the line above the seafloor.
fn settle_in() {
  Window.focus("prompt")
  pauses.begin(:try_begun_or_left)
  session.begin_afresh()
}
