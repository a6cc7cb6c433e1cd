// Taking turns: a person's step, and Steel's reply at the skill that's been picked.
import ./current
import ./pauses
import ./planning
import ./routes
import ./rules/opponent { Skill }
import ./rules/tile { Tile }
import ./session
import ./sound

// This is long enough to watch one snail arrive before the other sets off.
const thinking_time = 900ms

pub live offers_skills = current.contest.offers_skills()
pub live is_computers_turn = current.contest.is_computers_turn()

pub live can_go =
  not @is_computers_turn and not pauses.is_held(:step) and not planning.plan.steps.is_empty()

// A pick of a tile on the seafloor plans a step, unless it's the second pick, which takes one.
pub fn pick(tile: Tile) {
  if tile == planning.second_pick { go() } else { planning.plan_step(tile) }
}

// Takes the plan's first step for real, and keeps the rest.
pub fn go() {
  if not @can_go { return }
  sound.wake()
  pauses.begin(:move_made)
  (side, route) = (planning.planner, planning.plan.route())

  // It's refused only if another tab has changed the game, and then this route is out of date too.
  if not current.play(route[0]) { return }
  routes.set(side, route[1..])
  planning.eye(none)
  follow_move()
}

task reply {
  run while @is_computers_turn
  restart on session.record

  await sleep(thinking_time)
  if current.reply() { follow_move() }
  if session.is_finished { pauses.begin(:move_made) }
}

// Sounds the move that has just been made, and drops any notice from before it.
fn follow_move() {
  moved = session.game.snail(session.game.mover().rival())
  sound.graze(moved.shell.segments[moved.shell.lip() - 1], moved.tile.is_beside_vent())
  planning.drop_notice()
}

// A player who picks a skill has moved on, so any warning above the seafloor goes.
pub fn change_skill(skill: Skill) {
  if current.change_skill(skill) {
    planning.drop_notice()
    planning.drop_report_of_cut()
  }

  pauses.begin(:skill_picked)
}
