// A route that a player is thinking about, with the shell and the seafloor that it would leave.
import ./foresight
import ./game { Game, Side, turn_count }
import ./mineral { Mineral }
import ./seafloor { Seafloor }
import ./snail { Snail }
import ./tile { Tile }

// This is just far enough to see the first step's meal through all three of its turns.
pub const horizon = 8

pub data Step { key turn: Int, from: Tile, to: Tile, meal: Mineral }

// `snail` and `floor` are as they would be after the steps. The rival is only known to be in the
// way until it next moves, so `rival` is none from then on.
pub type Plan {
  pub readonly snail: Snail,
  pub readonly floor: Seafloor,
  pub readonly rival: Tile?,
  pub readonly steps: List<Step>,
}
  // A plan never runs past the horizon, or the end of the game.
  claim @steps.size <= horizon and @snail.trail.size <= turn_count

pub fn Plan.new(game: Game, side: Side) -> Plan {
  // It starts from the game as it is.
  claim identical(result.snail, game.snail(side)) and identical(result.floor, game.floor)
  claim result.steps.is_empty()

  // The rival is in the way only if it won't move before this side's first step.
  claim if side == game.mover() { result.rival == game.snail(side.rival()).tile }
  claim if side != game.mover() { result.rival is none }

  rival = if game.mover() == side { some(game.snail(side.rival()).tile) } else { none }
  Plan { snail: game.snail(side), floor: game.floor, rival, steps: [] }
}

// The plan that follows this route for as long as the shell allows.
pub fn Plan.along(game: Game, side: Side, route: [Tile]) -> Plan {
  var plan = Plan(game, side)
  for tile in route {
    if not plan.extend(tile) { break }
  }

  plan
}

pub fn Plan.route(self) -> List<Tile> { @steps.map(step => step.to) }

// How many of the steps end beside the vent.
pub fn Plan.warm_steps(self) -> Int { @steps.count(step => step.to.is_beside_vent()) }

pub fn Plan.is_full(self) -> Bool { @steps.size == horizon or @snail.trail.size == turn_count }

// The tiles on which the next step can end.
pub fn Plan.moves(self) -> List<Tile> {
  if @is_full() { [] } else { @snail.moves(@rival) }
}

// The first step that the mover can plan is exactly a move that it can make.
pub proof fn starts_with_a_real_move(game: Game, tile: Tile) {
  claim Plan(game, game.mover()).moves().has(tile) == game.moves().has(tile)
}

// Returns false, and changes nothing, if the next step can't end on this tile.
pub fn Plan.extend(edit self, tile: Tile) -> Bool {
  claim result == (old self).moves().has(tile)
  claim if not result { identical(self, old self) }

  // The planned shell grows by what the planned seafloor has on that tile.
  claim if result {
    @snail.shell.segments == old @snail.shell.segments + [(old @floor).at(tile)]
  }

  claim if result { @snail.tile == tile and @steps.size == old @steps.size + 1 }

  if not @moves().has(tile) { return false }
  @steps.push(Step {
    turn: @snail.shell.turn(),
    from: @snail.tile,
    to: tile,
    meal: @floor.at(tile),
  })

  @snail.take_turn(edit @floor, @rival, tile)
  @rival = none
  true
}

// This plan, filled out with the steps that make it warmest. Of those that are equally warm, it
// takes the one that leaves the best shell.
pub fn Plan.completed(self) -> Plan {
  completions = @moves().map(tile => @extended(tile).completed())
  completions.max_by(plan => (plan.warm_steps(), foresight.outlook(plan.snail))) else self
}

fn Plan.extended(self, tile: Tile) -> Plan {
  var longer = copy self
  if not longer.extend(tile) { panic("only legal steps are tried") }
  longer
}
