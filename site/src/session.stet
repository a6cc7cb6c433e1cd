// The game as the page shows it, and what each player has planned.
import widgets/dialog

import ./current
import ./pauses
import ./routes
import ./rules/game { Seed, Side }
import ./rules/opponent { Skill }
import ./rules/plan { Plan }
import ./rules/tile { Tile }
import ./sound

// This is long enough to watch one snail arrive before the other sets off.
const thinking_time = 900ms

// Why a pick in this tab was refused, until the player next does anything or a snail moves.
pub type Notice = out_of_reach(Tile) | not_blocked

pub var notice: Notice? = none

// The tile that the pointer or the focus is on, whose mineral is previewed at the lip.
pub var eyed: Tile? = none

// Once a game is finished, the page can show it as it was after fewer moves.
var looking_back_to: Int? = none

pub live record = current.contest.record
pub live is_finished = current.contest.game.is_over()
pub live moves_shown = @looking_back_to else @record.moves.size

pub live game = if @looking_back_to is some(count) {
  @record.game_after(count)
} else {
  current.contest.game
}

pub live offers_skills = current.contest.offers_skills()
pub live is_try = @record.first_game is not none
pub live offers_try = current.contest.offers_try(@moves_shown)
pub live reasoning = @record.reasoning_after(@moves_shown)

// The side whose plan is on show. Against the computer, that's always Brass.
pub live planner: Side = if @record.skill is none { @game.mover() } else { :brass }
pub live plan = Plan.along(@game, @planner, if @is_finished { [] } else { routes.of(@planner) })
pub live is_computers_turn = current.contest.is_computers_turn()
pub live can_plan = not @is_finished and not @plan.is_full()
pub live targets: List<Tile> = if @can_plan { @plan.moves() } else { [] }

pub live can_go =
  not @is_computers_turn and not pauses.is_held(:step) and not @plan.steps.is_empty()

// A move leaves the saved route as it was, so every tab can tell whether it has cut the plan.
pub live is_plan_cut = not @is_finished
  and not @is_computers_turn
  and @record.moves.last() is some(tile)
  and Plan.is_cut_by(@record.game_after(@record.moves.size - 1), tile, routes.of(@planner))

pub live eyed_meal = if @eyed is some(tile) and @targets.has(tile) {
  some(@plan.floor.at(tile))
} else {
  none
}

// Starts a new game, and asks first if that would lose an unfinished game or a try's first game.
pub fn start(seed: Seed, skill: Skill?) {
  if current.start(seed, skill, given_up: none) {
    begin_afresh()
  } else {
    ask_to_start(seed, skill)
  }
}

action ask_to_start(seed: Seed, skill: Skill?) {
  skip if running

  is_sure = if @is_try {
    await dialog.confirm(
      "Drop both games?",
      detail: "Your first game would be lost, and so would this try.",
      accept: "Drop both",
      decline: "Keep both",
      is_destructive: true,
    )
  } else {
    await dialog.confirm(
      "Drop this game?",
      detail: "It isn't finished, and its moves would be lost.",
      accept: "Drop the game",
      decline: "Keep playing",
      is_destructive: true,
    )
  }

  // The game is read after the answer, since Steel may have replied meanwhile.
  if is_sure and current.start(seed, skill, given_up: @record) { begin_afresh() }
}

fn begin_afresh() {
  routes.clear()
  catch_up()
}

// Drops what was about the last position, including any question, when a new game or another tab
// has replaced it.
pub fn catch_up() {
  @looking_back_to = none
  @notice = none
  @eyed = none
  ask_to_start.stop()
  ask_to_leave_try.stop()
}

pub fn change_skill(skill: Skill) {
  if current.change_skill(skill) {
    @notice = none
    if @is_plan_cut { set_route(@plan.route()) }
  }

  pauses.begin(:skill_picked)
}

// Begins a try from the position on show.
pub fn try_again() {
  if current.begin_try(@moves_shown) { settle_in() }
}

pub fn back_to_first_game() {
  if @is_finished { leave_try() } else { ask_to_leave_try() }
}

action ask_to_leave_try() {
  skip if running

  is_sure = await dialog.confirm(
    "Drop this try?",
    detail: "It isn't finished, and its moves won't be kept.",
    accept: "Drop the try",
    decline: "Keep playing",
    is_destructive: true,
  )
  if is_sure { leave_try() }
}

fn leave_try() {
  if current.leave_try() { settle_in() }
}

// The button that led here has gone, so the focus goes to the line above the seafloor.
fn settle_in() {
  routes.clear()
  Window.focus("prompt")
  catch_up()
  pauses.begin(:try_begun_or_left)
}

pub fn look_back_to(count: Int) {
  if @is_finished and 0 <= count <= @record.moves.size { @looking_back_to = count }
}

pub fn eye(tile: Tile?) { @eyed = tile }

// Adds a step to the plan.
pub fn plan_step(tile: Tile) {
  if @targets.has(tile) {
    sound.wake()
    sound.plan(@plan.floor.at(tile))
    set_route(@plan.route() + [tile])
  } else if @can_plan {
    @notice = if tile == @plan.snail.tile { :not_blocked } else { :out_of_reach(tile) }
  }
}

// Drops all but the first `count` steps of the plan.
pub fn keep_steps(count: Size) { set_route(@plan.route()[..count]) }

pub fn drop_last_step() { keep_steps(max(@plan.steps.size - 1, 0)) }

// The plan as it stands after its first `count` steps.
pub fn plan_after(count: Size) -> Plan { Plan.along(@game, @planner, @plan.route()[..count]) }

pub fn suggest() {
  if @can_plan { set_route(@plan.completed().route()) }
}

fn set_route(route: [Tile]) {
  current.keep_unsaved_game()
  routes.set(@planner, route)
  @notice = none
  @eyed = none
}

// Takes the plan's first step for real, and keeps the rest.
pub fn go() {
  if not @can_go { return }
  sound.wake()
  pauses.begin(:move_made)
  (side, route) = (@planner, @plan.route())

  // It's refused only if another tab has changed the game, and then this route is out of date too.
  if not current.play(route[0]) { return }
  routes.set(side, route[1..])
  @eyed = none
  follow_move()
}

// Sounds the move that has just been made, and drops any notice from before it.
fn follow_move() {
  moved = @game.snail(@game.mover().rival())
  sound.graze(moved.shell.segments[moved.shell.lip() - 1], moved.tile.is_beside_vent())
  @notice = none
}

task reply {
  run while @is_computers_turn
  restart on @record

  await sleep(thinking_time)
  if current.reply() { follow_move() }
  if @is_finished { pauses.begin(:move_made) }
}
