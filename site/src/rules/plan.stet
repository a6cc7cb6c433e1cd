// A route that a player is thinking about, with the shell and the seafloor that it would leave.
import ./foresight
import ./game { Game, Side, turn_count }
import ./mineral { Mineral }
import ./seafloor { Seafloor }
import ./snail { Snail }
import ./tile { Tile }

// This is just far enough to see the first step's meal through all three of its turns.
pub const horizon = 8

pub data Step { key turn: Int, from: Tile, to: Tile, meal: Mineral }

pub fn Step.is_rest(self) -> Bool { @from == @to }

// `snail` and `floor` are as they would be after the steps. The rival is only known to be in the
// way until it may have moved, so `rival` is none from then on.
pub type Plan {
  pub readonly snail: Snail,
  pub readonly floor: Seafloor,
  pub readonly rival: Tile?,
  pub readonly steps: List<Step>,
}
  // A plan never runs past the horizon, or the end of the game.
  claim @steps.size <= horizon and @snail.trail.size <= turn_count
  // The rival may have moved by the second step, so it's never an obstacle after the first.
  claim @steps.is_empty() or @rival is none

pub fn Plan.new(game: Game, side: Side) -> Plan {
  // It starts from the game as it is.
  claim identical(result.snail, game.snail(side)) and identical(result.floor, game.floor)
  claim result.steps.is_empty() and result.warm_steps() == 0

  // The rival is in the way just if it can't leave before this side's first step.
  spec other = game.snail(side.rival())
  spec must_rest = not game.is_over() and snail.is_blocked(other, game.snail(side).tile)
  claim if side == game.mover() or must_rest { result.rival == other.tile }
  claim if side != game.mover() and not must_rest { result.rival is none }

  held = game.snail(side.rival()).tile
  rival = if game.mover() == side or game.mover_must_rest() { some(held) } else { none }
  Plan { snail: game.snail(side), floor: game.floor, rival, steps: [] }
}

// The plan that follows this route for as long as the shell allows.
pub fn Plan.along(game: Game, side: Side, route: [Tile]) -> Plan {
  // It keeps the start of the route, and stops only at a step that can't be taken.
  claim result.route().is_prefix_of(route)
  claim identical(result, Plan(game, side).followed(route))
  claim result.steps.size == route.size or not result.moves().has(route[result.steps.size])

  // If the mover has planned a step, the game will accept it.
  claim if side == game.mover() and result.steps.first() is some(step) { game.moves().has(step.to) }

  var plan = Plan(game, side)
  for at, tile in route {
    invariant plan.route() == route[..at]
    invariant identical(plan.followed(route[at..]), Plan(game, side).followed(route))
    invariant at > 0 or identical(plan, Plan(game, side))
    invariant if at > 0 and side == game.mover() { game.moves().has(route[0]) }

    if not plan.extend(tile) { break }
  }

  plan
}

// Whether a move to this tile cuts short a route of the snail that's waiting for it.
pub fn Plan.is_cut_by(before: Game, tile: Tile, route: [Tile]) -> Bool {
  require before.moves().has(tile)
  spec waiting = before.mover().rival()
  spec left = Plan.along(before.after(tile), waiting, route).steps.size

  // It's true of every move that takes a step off the plan, and never of one that leaves it whole.
  claim if left < Plan.along(before, waiting, route).steps.size { result }
  claim if result { left < route.size }

  // A first step to where the rival must rest is barred already, but it's the rest that cuts it.
  if route.first() == tile { return true }
  (side, after) = (before.mover().rival(), before.after(tile))
  Plan.along(after, side, route).steps.size < Plan.along(before, side, route).steps.size
}

pub fn Plan.route(self) -> List<Tile> { @steps.map(step => step.to) }

// How many of the steps end beside the vent.
pub fn Plan.warm_steps(self) -> Int { @steps.count(step => step.to.is_beside_vent()) }

pub fn Plan.is_full(self) -> Bool { @steps.size == horizon or @snail.trail.size == turn_count }

// The tiles on which the next step can end.
pub fn Plan.moves(self) -> List<Tile> {
  // They follow the same rule as real moves do, but from the planned shell.
  spec has_room = @steps.size < 8 and @snail.trail.size < 20
  claim every tile: Tile {
    result.has(tile) == (has_room and snail.can_end_on(@snail, @rival, tile))
  }

  if @is_full() { [] } else { @snail.moves(@rival) }
}

// Whether the next step has to be a rest. A full plan has no next step.
pub fn Plan.must_rest_next(self) -> Bool { not @is_full() and @snail.must_rest(@rival) }

// The first step that the mover can plan is exactly a move that it can make.
pub proof fn starts_with_a_real_move(game: Game, tile: Tile) {
  claim Plan(game, game.mover()).moves().has(tile) == game.moves().has(tile)
}

// The waiting snail is never offered its rival's tile unless the rival has a way to leave it. If
// the rival has none, the steps on offer are exactly the moves that there will be after its rest.
pub proof fn counts_on_no_impossible_move(game: Game, tile: Tile) {
  require not game.is_over()

  spec held = game.snail(game.mover()).tile
  spec offered = Plan(game, game.mover().rival()).moves()
  claim if offered.has(held) {
    any way in game.moves() { way != held }
  }

  claim if game.moves().has(held) { offered.has(tile) == game.after(held).moves().has(tile) }
}

// Returns false, and changes nothing, if the next step can't end on this tile.
pub fn Plan.extend(edit self, tile: Tile) -> Bool {
  claim result == (old self).moves().has(tile)
  claim if not result { identical(self, old self) }

  // The planned shell grows by what the planned seafloor has on that tile.
  claim if result {
    @snail.shell.segments == old @snail.shell.segments + [(old @floor).at(tile)]
  }

  // The step is listed with its turn and its meal.
  spec step = Step {
    turn: old @snail.trail.size + 1,
    from: old @snail.tile,
    to: tile,
    meal: (old @floor).at(tile),
  }

  claim if result { @snail.tile == tile and @steps == old @steps + [step] }

  // A step counts as warm just when the snail would score for it.
  claim @warm_steps() - (old self).warm_steps() == @snail.warmth() - (old @snail).warmth()

  // That tile regrows on the planned seafloor, and no other changes.
  claim if result { @floor.at(tile) == step.meal.regrown() }
  claim every other: Tile { other == tile or @floor.at(other) == (old @floor).at(other) }

  if not @moves().has(tile) { return false }
  @steps.push(Step {
    turn: @snail.shell.turn(),
    from: @snail.tile,
    to: tile,
    meal: @floor.at(tile),
  })

  @snail.take_turn(edit @floor, @rival, tile)
  @rival = none
  true
}

// This plan, filled out with the steps that make it warmest. Of those that are equally warm, it
// takes the one that leaves the best shell.
pub fn Plan.completed(self) -> Plan {
  claim @steps.is_prefix_of(result.steps) and result.is_full()

  // Its new steps can all be taken, and no other way to go on is warmer.
  claim @allows(result.steps[@steps.size..])
  claim every route: [Tile] { @followed(route).warm_steps() <= result.warm_steps() }

  completions = @moves().map(tile => @extended(tile).completed())
  best =
    completions.max_by(plan => (plan.warm_steps(), foresight.outlook(plan.snail))) else return self

  // Every route begins with one of the moves, and that move's completion is at least as warm.
  prove every i, tile in @moves() {
    every route: [Tile] {
      @extended(tile).followed(route).warm_steps() <= completions[i].warm_steps()
    }
  }

  best
}

spec fn Plan.allows(self, more: [Step]) -> Bool {
  step = more.first() else return true
  @moves().has(step.to) and @extended(step.to).allows(more[1..])
}

// This plan, if it went on along as much of the route as it could.
spec fn Plan.followed(self, route: [Tile]) -> Plan {
  if route.is_empty() or not @moves().has(route[0]) { return self }
  @extended(route[0]).followed(route[1..])
}

fn Plan.extended(self, tile: Tile) -> Plan {
  require @moves().has(tile)
  claim never panics
  claim @steps.is_prefix_of(result.steps)
  claim result.steps.size == @steps.size + 1 and result.steps[@steps.size].to == tile

  var longer = copy self
  if not longer.extend(tile) { panic("only legal steps are tried") }
  longer
}
