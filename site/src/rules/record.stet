// A game written down. Everything else about it can be worked out again from this.
import json { Json }

import ./game { Game, Seed }
import ./opponent { Appraisal, Skill }
import ./tile { Tile }

// `skill` is that of the computer, which plays Steel. It's none when two people play.
pub data Record { seed: Seed, skill: Skill?, moves: List<Tile> = [] }
Record is Json

// A saved record may have been edited, so it's checked before it's trusted.
pub fn Record.is_legal(self) -> Bool {
  var replayed = Game(@seed)
  for tile in @moves {
    if not replayed.play(tile) { return false }
  }

  true
}

pub fn Record.is_finished(self) -> Bool { @moves.size == 2 * game.turn_count }

// The game after the first `count` moves.
pub fn Record.game_after(self, count: Size) -> Game {
  var replayed = Game(@seed)
  for tile in @moves[..count] {
    if not replayed.play(tile) { panic("a record has only legal moves") }
  }

  replayed
}

// How the computer weighed its last turn among the first `count` moves, with its choice first.
pub fn Record.reasoning_after(self, count: Size) -> List<Appraisal> {
  skill = @skill else return []
  if count < 2 { return [] }
  opponent.weigh(@game_after(count - count % 2 - 1), skill)
}
