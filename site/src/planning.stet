// The plan that's on show, and the ways to change it.
import ./current
import ./routes
import ./rules/game { Side }
import ./rules/plan { Plan }
import ./rules/tile { Tile }
import ./session
import ./sound
import ./turns

// Why a pick in this tab was refused, until the player next does anything or a snail moves.
pub type Notice = out_of_reach(Tile) | not_blocked

pub var notice: Notice? = none

// The tile that the pointer or the focus is on, whose mineral is previewed at the lip.
pub var eyed: Tile? = none

// The side whose plan is on show. Against the computer, that's always Brass.
pub live planner: Side = if session.record.skill is none { session.game.mover() } else { :brass }

pub live plan =
  Plan.along(session.game, @planner, if session.is_finished { [] } else { routes.of(@planner) })

pub live can_plan = not session.is_finished and not @plan.is_full()
pub live targets: List<Tile> = if @can_plan { @plan.moves() } else { [] }

// The tile whose second pick takes the plan's only step. With any other plan, a pick only plans.
pub live second_pick: Tile? = if @plan.steps is [only] { only.to } else { none }

// A move leaves the saved route as it was, so every tab can tell whether it has cut the plan.
pub live is_plan_cut = not session.is_finished
  and not turns.is_computers_turn
  and session.record.moves.last() is some(tile)
  and Plan.is_cut_by(
    session.record.game_after(session.record.moves.size - 1),
    tile,
    routes.of(@planner),
  )

pub live eyed_meal = if @eyed is some(tile) and @targets.has(tile) {
  some(@plan.floor.at(tile))
} else {
  none
}

pub fn eye(tile: Tile?) { @eyed = tile }

pub fn drop_notice() { @notice = none }

// A cut is reported for as long as the saved route has the lost steps, so saving what's left ends
// the report in every tab. Any other route is left alone, since it may have a cut still to report.
pub fn drop_report_of_cut() {
  if @is_plan_cut { set_route(@plan.route()) }
}

// Adds a step to the plan.
pub fn plan_step(tile: Tile) {
  if @targets.has(tile) {
    sound.wake()
    sound.plan(@plan.floor.at(tile))
    set_route(@plan.route() + [tile])
  } else if @can_plan {
    @notice = if tile == @plan.snail.tile { :not_blocked } else { :out_of_reach(tile) }
  }
}

// Drops all but the first `count` steps of the plan.
pub fn keep_steps(count: Size) { set_route(@plan.route()[..count]) }

pub fn drop_last_step() { keep_steps(max(@plan.steps.size - 1, 0)) }

// The plan as it stands after its first `count` steps.
pub fn plan_after(count: Size) -> Plan {
  Plan.along(session.game, @planner, @plan.route()[..count])
}

pub fn suggest() {
  if @can_plan { set_route(@plan.completed().route()) }
}

fn set_route(route: [Tile]) {
  current.keep_unsaved_game()
  routes.set(@planner, route)
  drop_notice()
  eye(none)
}
