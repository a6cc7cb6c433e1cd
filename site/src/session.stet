// The game as the page shows it, and what each player has planned.
import ./current
import ./pauses
import ./routes
import ./rules/game { Side }
import ./rules/opponent { Skill }
import ./rules/plan { Plan }
import ./rules/tile { Tile }
import ./sound
import ./starting
import ./tries

// This is long enough to watch one snail arrive before the other sets off.
const thinking_time = 900ms

// Why a pick in this tab was refused, until the player next does anything or a snail moves.
pub type Notice = out_of_reach(Tile) | not_blocked

pub var notice: Notice? = none

// The tile that the pointer or the focus is on, whose mineral is previewed at the lip.
pub var eyed: Tile? = none

// Once a game is finished, the page can show it as it was after fewer moves.
var looking_back_to: Int? = none

pub live record = current.contest.record
pub live is_finished = current.contest.game.is_over()
pub live moves_shown = @looking_back_to else @record.moves.size

pub live game = if @looking_back_to is some(count) {
  @record.game_after(count)
} else {
  current.contest.game
}

pub live offers_skills = current.contest.offers_skills()
pub live reasoning = @record.reasoning_after(@moves_shown)

// The side whose plan is on show. Against the computer, that's always Brass.
pub live planner: Side = if @record.skill is none { @game.mover() } else { :brass }
pub live plan = Plan.along(@game, @planner, if @is_finished { [] } else { routes.of(@planner) })
pub live is_computers_turn = current.contest.is_computers_turn()
pub live can_plan = not @is_finished and not @plan.is_full()
pub live targets: List<Tile> = if @can_plan { @plan.moves() } else { [] }

pub live can_go =
  not @is_computers_turn and not pauses.is_held(:step) and not @plan.steps.is_empty()

// A move leaves the saved route as it was, so every tab can tell whether it has cut the plan.
pub live is_plan_cut = not @is_finished
  and not @is_computers_turn
  and @record.moves.last() is some(tile)
  and Plan.is_cut_by(@record.game_after(@record.moves.size - 1), tile, routes.of(@planner))

pub live eyed_meal = if @eyed is some(tile) and @targets.has(tile) {
  some(@plan.floor.at(tile))
} else {
  none
}

// Drops what was about the last position, including any question, once that has been replaced.
pub fn catch_up() {
  @looking_back_to = none
  @notice = none
  @eyed = none
  starting.withdraw_question()
  tries.withdraw_question()
}

// Does the same, and drops both plans too, when this tab has replaced the game.
pub fn begin_afresh() {
  routes.clear()
  catch_up()
}

pub fn change_skill(skill: Skill) {
  if current.change_skill(skill) {
    @notice = none
    if @is_plan_cut { set_route(@plan.route()) }
  }

  pauses.begin(:skill_picked)
}

pub fn look_back_to(count: Int) {
  if @is_finished and 0 <= count <= @record.moves.size { @looking_back_to = count }
}

pub fn eye(tile: Tile?) { @eyed = tile }

// Adds a step to the plan.
pub fn plan_step(tile: Tile) {
  if @targets.has(tile) {
    sound.wake()
    sound.plan(@plan.floor.at(tile))
    set_route(@plan.route() + [tile])
  } else if @can_plan {
    @notice = if tile == @plan.snail.tile { :not_blocked } else { :out_of_reach(tile) }
  }
}

// Drops all but the first `count` steps of the plan.
pub fn keep_steps(count: Size) { set_route(@plan.route()[..count]) }

pub fn drop_last_step() { keep_steps(max(@plan.steps.size - 1, 0)) }

// The plan as it stands after its first `count` steps.
pub fn plan_after(count: Size) -> Plan { Plan.along(@game, @planner, @plan.route()[..count]) }

pub fn suggest() {
  if @can_plan { set_route(@plan.completed().route()) }
}

fn set_route(route: [Tile]) {
  current.keep_unsaved_game()
  routes.set(@planner, route)
  @notice = none
  @eyed = none
}

// Takes the plan's first step for real, and keeps the rest.
pub fn go() {
  if not @can_go { return }
  sound.wake()
  pauses.begin(:move_made)
  (side, route) = (@planner, @plan.route())

  // It's refused only if another tab has changed the game, and then this route is out of date too.
  if not current.play(route[0]) { return }
  routes.set(side, route[1..])
  @eyed = none
  follow_move()
}

// Sounds the move that has just been made, and drops any notice from before it.
fn follow_move() {
  moved = @game.snail(@game.mover().rival())
  sound.graze(moved.shell.segments[moved.shell.lip() - 1], moved.tile.is_beside_vent())
  @notice = none
}

task reply {
  run while @is_computers_turn
  restart on @record

  await sleep(thinking_time)
  if current.reply() { follow_move() }
  if @is_finished { pauses.begin(:move_made) }
}
