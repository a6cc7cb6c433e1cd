// Which segments gave each move, and what came of each meal.
import ./foresight
import ./game { Game }
import ./record { Record }
import ./shell { hatchling_size }
import ./tile { Tile }

pub type Fate = used(turns: List<Int>) | unused | too_late

// The positions in the mover's shell of the segments that give a move to this tile, oldest first.
pub fn sources(game: Game, tile: Tile) -> List<Int> {
  snail = game.snail(game.mover())
  shell.marked_on(snail.shell.turn())
    .filter(index => snail.shell.segments[index].leads_from(snail.tile) == tile)
}

// The same, for the move that came after `moves_before` others.
pub fn sources_of(record: Record, moves_before: Size) -> List<Int> {
  require moves_before < record.moves.size

  sources(record.game_after(moves_before), record.moves[moves_before])
}

// What came of that move's meal, in the rest of the game.
pub fn fate_of(record: Record, moves_before: Size) -> Fate {
  require moves_before < record.moves.size == 2 * game.turn_count

  index = hatchling_size + moves_before / 2
  season = foresight.season_of(index) else return :too_late
  var turns = List<Int>()
  for turn in season.first..=season.last {
    if sources_of(record, 2 * (turn - 1) + moves_before % 2).has(index) { turns.push(turn) }
  }

  if turns.is_empty() { :unused } else { :used(turns) }
}
