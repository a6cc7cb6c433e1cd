// Which segments gave each move, and what came of each meal.
import ./game { Game, Seed }
import ./record { Record, number_of, replay, side_of, turn_of }
import ./shell { hatchling_size }
import ./tile { Tile }

pub type Fate = used(turns: List<Int>) | unused | too_late

// Whether this segment of the mover's shell is marked, and leads to the tile.
spec fn gives(game: Game, index: Int, tile: Tile) -> Bool {
  snail = game.snail(game.mover())
  beneath_lip = snail.shell.segments.size - shell.whorl
  beneath_lip - 1 <= index <= beneath_lip + 1
    and snail.shell.segments[index].leads_from(snail.tile) == tile
}

// The same, for the move that came after `moves_before` others.
spec fn gave(record: Record, index: Int, moves_before: Int) -> Bool {
  0 <= moves_before < record.moves.size
    and replay(Game(record.seed), record.moves[..moves_before]) is some(game)
    and gives(game, index, record.moves[moves_before])
}

// The positions in the mover's shell of the segments that give a move to this tile, oldest first.
pub fn sources(game: Game, tile: Tile) -> List<Int> {
  claim every index: Int { result.has(index) == gives(game, index, tile) }
  claim every i in 1..result.size { result[i - 1] < result[i] }

  // Every move has a source, and a rest has none.
  claim if game.moves().has(tile) { result.is_empty() == (tile == game.snail(game.mover()).tile) }

  snail = game.snail(game.mover())
  shell.marked_on(snail.shell.turn())
    .filter(index => snail.shell.segments[index].leads_from(snail.tile) == tile)
}

// The same, for the move that came after `moves_before` others.
pub fn sources_of(record: Record, moves_before: Size) -> List<Int> {
  require moves_before < record.moves.size
  claim every index: Int { result.has(index) == gave(record, index, moves_before) }

  sources(record.game_after(moves_before), record.moves[moves_before])
}

// What came of that move's meal, in the rest of the game.
pub fn fate_of(record: Record, moves_before: Size) -> Fate {
  require moves_before < record.moves.size == game.move_count

  // It was used on just the turns whose moves it gave, of all that its snail took.
  spec grazed = moves_before / 2 + 1
  claim every turn in 1..=20 {
    (result is :used(turns) and turns.has(turn))
      == gave(record, 6 + grazed, 2 * (turn - 1) + moves_before % 2)
  }

  claim if result is :used(turns) {
    not turns.is_empty() and every turn in turns { grazed + 5 <= turn <= min(grazed + 7, 20) }
  }

  claim (result == :too_late) == (grazed + 5 > 20)

  index = shell.index_grazed_on(turn_of(moves_before))
  season = shell.season_of(index) else return :too_late
  var turns = List<Int>()
  for turn in season.first..=season.last {
    if sources_of(record, number_of(side_of(moves_before), turn)).has(index) { turns.push(turn) }
  }

  if turns.is_empty() { :unused } else { :used(turns) }
}

// The segment that's called a turn's meal is, for the rest of the game, what was grazed on that
// turn.
pub proof fn is_that_turns_meal(seed: Seed, moves: [Tile], moves_before: Size) {
  require moves_before < moves.size and replay(Game(seed), moves) is not none

  spec index = hatchling_size + moves_before / 2
  claim shell.grazed_on(index) == turn_of(moves_before)
  claim replay(Game(seed), moves[..moves_before]) is some(then)
    and replay(Game(seed), moves) is some(now)
    and now.snail(then.mover()).shell.segments[index] == then.floor.at(moves[moves_before])

  // The meal joined the lip on that move, and no later move has changed it.
  record.only_grows(Game(seed), moves, moves_before + 1)
}
