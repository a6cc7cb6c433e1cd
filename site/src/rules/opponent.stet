// The computer's play. It tries out the next few turns of both snails, and judges where they end up
// by the score and by the outlook of each shell.
import json { Json }
import random

import ./foresight { Season, outlook, warm_turn }
import ./game { Game }
import ./mineral { Mineral }
import ./tile { Tile }

// `depth` counts the turns of both snails. `haze` is the most that it may misjudge a move by.
pub table Skill | label: Str  | depth: Int | haze: Int {
  hatchling     | "Hatchling" | 1          | 220
  forager       | "Forager"   | 2          | 30
  ancient       | "Ancient"   | 8          | 0
}

Skill is Json

// What the opponent made of one move. `merit` is for the whole move, and `worth` for its meal
// alone.
pub data Appraisal { tile: Tile, meal: Mineral, season: Season?, worth: Int, merit: Int }

const unbounded = 1_000_000

// Appraises each move that the mover has, with its choice first.
pub fn weigh(game: Game, skill: Skill) -> List<Appraisal> {
  // It looks at every legal move, and at nothing else.
  claim every tile in game.moves() {
    any appraisal in result { appraisal.tile == tile }
  }

  claim every appraisal in result { game.moves().has(appraisal.tile) }

  game.moves().map(tile => appraise(game, tile, skill)).sorted_by(appraisal => -appraisal.merit)
}

fn appraise(game: Game, tile: Tile, skill: Skill) -> Appraisal {
  claim result.tile == tile

  next = after(game, tile)
  Appraisal {
    tile,
    meal: game.floor.at(tile),
    season: foresight.season_of(game.snail(game.mover()).shell.lip()),
    worth: foresight.worth_of_last_meal(next.snail(game.mover())),
    merit: misjudgment(game, tile, skill) - search(next, skill.depth - 1, -unbounded, unbounded),
  }
}

// This depends only on the position, so the same moves always get the same replies.
fn misjudgment(game: Game, tile: Tile, skill: Skill) -> Int {
  var rng = random.stream(game.brass.trail.size, 10 * tile.q + tile.r + 100)
  rng.between(0, skill.haze)
}

fn after(game: Game, tile: Tile) -> Game {
  var next = copy game
  if not next.play(tile) { panic("only legal moves are tried") }
  next
}

// How far ahead the mover is, counting what each shell has in store.
fn advantage(game: Game) -> Int {
  (mover, rival) = (game.mover(), game.mover().rival())
  warm_turn * (game.snail(mover).warmth() - game.snail(rival).warmth())
    + outlook(game.snail(mover))
    - outlook(game.snail(rival))
}

// The mover's advantage after `depth` turns of best play, by alpha-beta search. An answer outside
// `low..high` wouldn't change any choice, so it's only given as a bound.
fn search(game: Game, depth: Int, low: Int, high: Int) -> Int {
  if depth == 0 or game.is_over() { return advantage(game) }

  var best = low
  for tile in game.moves() {
    best = max(best, -search(after(game, tile), depth - 1, -high, -best))
    if best >= high { break }
  }

  best
}
