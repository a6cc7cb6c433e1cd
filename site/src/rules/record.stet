// A game written down. Everything else about it can be worked out again from this.
import json { Json }

import ./game { Game, Seed, Side, turn_count }
import ./opponent { Appraisal, Skill }
import ./tile { Tile }

// `skill` is the one that the computer, which plays Steel, has now. It's none when two people play.
// In a try, `first_game` has the moves of the first game, so that the two are always saved
// together. They share a skill until one is picked in the try, and then `first_skill` has the first
// game's.
pub data Record {
  seed: Seed,
  skill: Skill?,
  moves: List<Tile> = [],
  first_game: List<Tile>? = none,
  first_skill: Skill? = none,
}

Record is Json

// A record reads back from its saved text as it was.
pub proof fn reads_back(record: Record) {
  claim json.try_decode<Record>(json.encode(record)) == record
}

// The record of a try's first game, or none if this isn't a try.
pub fn Record.first(self) -> Record? {
  claim (result is none) == (@first_game is none)
  claim if result is some(first) {
    first.seed == @seed
      and first.skill == (if @first_skill is none { @skill } else { @first_skill })
      and first.moves == @first_game
      and first.first_game is none
      and first.first_skill is none
  }

  skill = if @first_skill is none { @skill } else { @first_skill }
  Record { ..self, skill, moves: try @first_game, first_game: none, first_skill: none }
}

// Whether a person plays this side.
pub fn Record.is_person(self, side: Side) -> Bool { side == :brass or @skill is none }

// A move's number is how many moves came before it, by both snails, and is called `moves_before`.
// The position in which it's made has the same number. These convert it to and from a side's turn.
pub fn side_of(moves_before: Size) -> Side {
  if moves_before % 2 == 0 { :brass } else { :steel }
}

pub fn turn_of(moves_before: Size) -> Int { moves_before / 2 + 1 }

pub fn number_of(side: Side, turn: Int) -> Size {
  require 1 <= turn <= turn_count
  claim side_of(result) == side and turn_of(result) == turn

  2 * (turn - 1) + Int(side)
}

pub proof fn moves_are_numbered(game: Game, moves_before: Size) {
  require game.moves_made() == moves_before
  claim side_of(moves_before) == game.mover()
  claim turn_of(moves_before) == game.snail(game.mover()).trail.size + 1
}

// The game after these moves, or none if any of them is illegal.
pub spec fn replay(start: Game, moves: [Tile]) -> Game? {
  claim if result is some(end) { end.moves_made() == start.moves_made() + moves.size }

  last = moves.last() else return start
  before = try replay(start, moves[..moves.size - 1])
  if before.moves().has(last) { before.after(last) } else { none }
}

// The game after this many moves, or none if any of them is illegal.
pub fn Record.replayed(self, moves_before: Size) -> Game? {
  require moves_before <= @moves.size
  claim identical(result, replay(Game(@seed), @moves[..moves_before]))

  var replayed = Game(@seed)
  for done, tile in @moves[..moves_before] {
    invariant identical(some(replayed), replay(Game(@seed), @moves[..done]))

    if not replayed.moves().has(tile) { return none }
    replayed = replayed.after(tile)
  }

  replayed
}

// The same, for a record that's known to be legal.
pub fn Record.game_after(self, moves_before: Size) -> Game {
  require moves_before <= @moves.size
  claim identical(some(result), replay(Game(@seed), @moves[..moves_before]))

  @replayed(moves_before) else panic("a record has only legal moves")
}

// The game after all of the moves so far.
pub fn Record.last_position(self) -> Game { @game_after(@moves.size) }

// The meals that the computer weighed on its last turn before this position. The one that it took
// comes first, though the skill that it has now might have taken another.
pub fn Record.reasoning_after(self, moves_before: Size) -> List<Appraisal> {
  require moves_before <= @moves.size
  spec latest = moves_before / 2 * 2 - 1

  // It lists each move that there was, with figures that don't depend on the skill.
  claim if @skill is not none and moves_before >= 2 {
    replay(Game(@seed), @moves[..latest]) is some(before)
      and (every tile in before.moves() {
        any weighed in result { weighed.tile == tile }
      })
      and (every weighed in result {
        before.moves().has(weighed.tile) and opponent.describes_its_meal(weighed, before)
      })
      and (if before.moves().has(@moves[latest]) { result[0].tile == @moves[latest] })
  } else {
    result.is_empty()
  }

  skill = @skill else return []

  // Steel moves second, so whoever is to move, its last reply was on the turn before.
  turn = turn_of(moves_before) - 1
  if turn == 0 { return [] }
  reply = number_of(:steel, turn)
  taken = @moves[reply]
  opponent.weigh(@game_after(reply), skill).sorted_by(weighed => weighed.tile != taken)
}

// Every start of a legal game is legal, and each shell has only grown at its lip since then.
pub proof fn only_grows(start: Game, moves: [Tile], moves_before: Size) {
  require moves_before <= moves.size and replay(start, moves) is not none
  claim replay(start, moves[..moves_before]) is some(before)
    and replay(start, moves) is some(after)
    and before.brass.shell.segments.is_prefix_of(after.brass.shell.segments)
    and before.steel.shell.segments.is_prefix_of(after.steel.shell.segments)

  if moves_before < moves.size { only_grows(start, moves[..moves.size - 1], moves_before) }
}
