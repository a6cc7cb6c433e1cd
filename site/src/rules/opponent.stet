// The computer's play. It tries out the next few turns of both snails, and judges where they end up
// by the score and by the outlook of each shell.
import json { Json }
import random

import ./foresight { outlook, shell_worth, warm_turn }
import ./game { Game, Outcome, Side }
import ./mineral { Mineral }
import ./shell { Season }
import ./tile { Tile }

// `depth` counts the turns of both snails. `haze` is the most that it may misjudge a move by.
pub table Skill | label: Str  | depth: Int | haze: Int {
  hatchling     | "Hatchling" | 1          | 220
  forager       | "Forager"   | 2          | 30
  ancient       | "Ancient"   | 8          | 0
}

Skill is Json

// README.md gives these figures.
pub proof fn hazes_are_as_promised() {
  claim Skill.hatchling.haze == 220 and Skill.forager.haze == 30 and Skill.ancient.haze == 0
}

// What the opponent made of one move. `merit` is for the whole move, and `worth` for its meal
// alone.
pub data Appraisal { tile: Tile, meal: Mineral, season: Season?, worth: Int, merit: Int }

const unbounded = 1_000_000

// How far ahead a side is: by its score, and by what each shell has in store.
pub spec fn standing(game: Game, side: Side) -> Int {
  claim -unbounded < result < unbounded

  (own, other) = (game.snail(side), game.snail(side.rival()))
  100 * (own.warmth() - other.warmth())
    + shell_worth(own, own.shell.segments.size)
    - shell_worth(other, other.shell.segments.size)
}

// The mover's standing after this many more turns, if both snails make the most of them. Whatever
// one snail gains, the other loses.
pub spec fn forecast(game: Game, turns: Int) -> Int {
  claim -unbounded < result < unbounded

  if turns <= 0 or game.is_over() { return standing(game, game.mover()) }
  highest(game.moves().map(tile => -forecast(game.after(tile), turns - 1)))
}

spec fn highest(values: [Int]) -> Int {
  require not values.is_empty()
  claim values.has(result) and every value in values { value <= result }

  if values.size == 1 { values[0] } else { max(values[0], highest(values[1..])) }
}

// What a move is really worth, as far ahead as this skill is said to look.
pub spec fn true_merit(game: Game, tile: Tile, skill: Skill) -> Int {
  require game.moves().has(tile)

  turns = match skill {
    :hatchling => 1    // Its own move.
    :forager => 2      // That and the reply.
    :ancient => 2 * 4  // Four turns each.
  }

  -forecast(game.after(tile), turns - 1)
}

// Whether the figures on show are those of the meal that this move would give.
pub spec fn describes_its_meal(appraisal: Appraisal, game: Game) -> Bool {
  require game.moves().has(appraisal.tile)

  fed = game.after(appraisal.tile).snail(game.mover())
  newest = fed.shell.segments.size - 1
  appraisal.meal == fed.shell.segments[newest]
    and appraisal.season == shell.season_of(newest)
    and appraisal.worth == shell_worth(fed, newest + 1) - shell_worth(fed, newest)
}

// Appraises each move that the mover has, with its choice first.
pub fn weigh(game: Game, skill: Skill) -> List<Appraisal> {
  // It looks at every legal move, and at nothing else.
  claim every tile in game.moves() {
    any appraisal in result { appraisal.tile == tile }
  }

  claim every appraisal in result { game.moves().has(appraisal.tile) }
  claim every appraisal in result { describes_its_meal(appraisal, game) }

  // At every skill, the merit that picks the move counts both shells, and it picks the highest.
  claim every appraisal in result {
    appraisal.merit
      == true_merit(game, appraisal.tile, skill)
        + misjudgment(game.brass.trail.size, appraisal.tile, skill)
  }

  claim every appraisal in result { appraisal.merit <= result[0].merit }

  // So its choice is never worse than another move by more than its haze.
  claim every tile in game.moves() {
    true_merit(game, result[0].tile, skill) + skill.haze >= true_merit(game, tile, skill)
  }

  // It always comes to a decision.
  claim terminates
  claim never panics except ["deep recursion"]

  game.moves().map(tile => appraise(game, tile, skill)).sorted_by(appraisal => -appraisal.merit)
}

// The Ancient's choice is worth as much as the position is.
pub proof fn the_ancient_makes_the_most_of_it(game: Game) {
  require not game.is_over()
  claim true_merit(game, weigh(game, :ancient)[0].tile, :ancient) == forecast(game, 8)
}

// No shell, however rich, can make up for a lost game.
pub proof fn only_the_score_counts_at_the_end(game: Game, side: Side) {
  require game.is_over()
  claim (standing(game, side) > 0) == (game.outcome() == Outcome.won(side))
}

fn appraise(game: Game, tile: Tile, skill: Skill) -> Appraisal {
  require game.moves().has(tile)
  claim result.tile == tile
  claim result.merit
    == true_merit(game, tile, skill) + misjudgment(game.brass.trail.size, tile, skill)
  claim describes_its_meal(result, game)

  next = game.after(tile)
  Appraisal {
    tile,
    meal: game.floor.at(tile),
    season: shell.season_of(game.snail(game.mover()).shell.lip()),
    worth: foresight.worth_of_last_meal(next.snail(game.mover())),
    merit: misjudgment(game.brass.trail.size, tile, skill)
      - search(next, skill.depth - 1, -unbounded, unbounded),
  }
}

// This depends only on the turn and the tile, so the same moves always get the same replies. It
// can't see the shells, but the Hatchling's is large enough to outweigh any one meal.
pub fn misjudgment(turn: Size, tile: Tile, skill: Skill) -> Int {
  claim 0 <= result <= skill.haze

  var rng = random.stream(turn, 10 * tile.q + tile.r + 100)
  rng.between(0, skill.haze)
}

// How far ahead the mover is, counting what each shell has in store.
fn advantage(game: Game) -> Int {
  claim result == standing(game, game.mover())
  claim -unbounded < result < unbounded

  (mover, rival) = (game.mover(), game.mover().rival())
  warm_turn * (game.snail(mover).warmth() - game.snail(rival).warmth())
    + outlook(game.snail(mover))
    - outlook(game.snail(rival))
}

// The mover's advantage after `depth` turns of best play, by alpha-beta search. An answer outside
// `low..high` wouldn't change any choice, so it's only given as a bound.
fn search(game: Game, depth: Int, low: Int, high: Int) -> Int {
  require depth >= 0 and -unbounded <= low < high <= unbounded
  claim min(max(result, low), high) == min(max(forecast(game, depth), low), high)
  claim -unbounded <= result <= unbounded

  if depth == 0 or game.is_over() { return advantage(game) }

  var best = low
  for at, tile in game.moves() {
    invariant low <= best < high and best <= max(forecast(game, depth), low)
    invariant every tried in game.moves()[..at] { -forecast(game.after(tried), depth - 1) <= best }

    best = max(best, -search(game.after(tile), depth - 1, -high, -best))
    if best >= high { break }
  }

  best
}
