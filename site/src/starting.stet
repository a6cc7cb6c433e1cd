// Starting a new game, by Start or Retry.
import ./current
import ./questions
import ./rules/game { Seed }
import ./rules/opponent { Skill }
import ./session
import ./tries

// Asks first if that would lose an unfinished game or a try's first game.
pub fn new_game(seed: Seed, skill: Skill?) {
  if current.start(seed, skill, given_up: none) {
    session.begin_afresh()
  } else {
    ask_to_start(seed, skill)
  }
}

action ask_to_start(seed: Seed, skill: Skill?) {
  skip if running

  is_sure = await questions.ask(if tries.is_try { :drop_both } else { :drop_game })

  // The game is read after the answer, since Steel may have replied meanwhile.
  if is_sure and current.start(seed, skill, given_up: session.record) { session.begin_afresh() }
}

pub fn withdraw_question() { ask_to_start.stop() }
