// The game in progress, with its record and who plays it. saves.stet says when it may be saved.
import ./game { Game, Seed, is_one_move_on, move_count }
import ./opponent { Skill }
import ./record { Record, replay, side_of }
import ./tile { Tile }

pub type Contest { pub readonly record: Record, pub readonly game: Game }
  // The record has only legal moves, and they lead to this game.
  claim identical(some(@game), replay(Game(@record.seed), @record.moves))
  claim any_try_has_whole_first_game(@record)
  // No method, even one that's added later, can do more than add one legal move at the end.
  claim every method {
    identical(self, old self) or any tile: Tile { has_gone_on(old self, tile, self) }
  }

pub spec fn has_gone_on(before: Contest, tile: Tile, after: Contest) -> Bool {
  after.record == Record { ..before.record, moves: before.record.moves + [tile] }
    and is_one_move_on(before.game, tile, after.game)
}

pub fn Contest.new(seed: Seed, skill: Skill?) -> Contest {
  claim result.record.seed == seed and result.record.skill == skill
  claim result.record.moves.is_empty() and result.record.first_game is none

  Contest { record: Record { seed, skill }, game: Game(seed) }
}

// A save may have been edited, so it's only opened if it keeps this rule.
pub spec fn is_legal(record: Record) -> Bool {
  replay(Game(record.seed), record.moves) is not none and any_try_has_whole_first_game(record)
}

// A try's first game is legal too, and is finished. Any other game keeps no part of one.
pub spec fn any_try_has_whole_first_game(record: Record) -> Bool {
  moves = record.first_game else return record.first_skill is none
  replay(Game(record.seed), moves) is some(end) and end.is_over()
}

// The game that a save opens as, or none if the save isn't legal.
pub fn Contest.resumed(record: Record) -> Contest? {
  claim (result is none) == not is_legal(record)
  claim if result is some(contest) { contest.record == record }

  if record.first() is some(first) {
    if not (try first.replayed(first.moves.size)).is_over() { return none }
  } else if record.first_skill is not none {
    return none
  }

  Contest { record, game: try record.replayed(record.moves.size) }
}

// Whatever is saved of a game is accepted again, and gives the same game.
pub proof fn can_be_resumed(contest: Contest) {
  claim Contest.resumed(contest.record) is some(again) and identical(again, contest)
}

pub fn Contest.is_computers_turn(self) -> Bool {
  claim result == (@record.skill is not none and @record.moves.size % 2 == 1)

  @record.skill is not none and @game.mover() == :steel
}

// Makes a person's move. Returns false, and changes nothing, if it's illegal or it's the computer's
// turn.
pub fn Contest.play(edit self, tile: Tile) -> Bool {
  claim result == ((old @game).moves().has(tile) and not (old self).is_computers_turn())
  claim if result { has_gone_on(old self, tile, self) } else { identical(self, old self) }

  if @is_computers_turn() or not @game.moves().has(tile) { return false }
  @advance(tile)
  true
}

// Makes the computer's move. Returns false, and changes nothing, if it isn't its turn.
pub fn Contest.reply(edit self) -> Bool {
  claim result == (old self).is_computers_turn()
  claim result or identical(self, old self)

  // The move is the first choice of the skill that this game has now.
  claim if result and @record.skill is some(skill) {
    has_gone_on(old self, opponent.weigh(old @game, skill)[0].tile, self)
  }

  if not @is_computers_turn() { return false }
  skill = @record.skill else return false
  @advance(opponent.weigh(@game, skill)[0].tile)
  true
}

pub fn Contest.offers_skills(self) -> Bool {
  claim result == (@record.skill is not none and @record.moves.size < 40)

  @record.skill is not none and not @game.is_over()
}

// Whether a try can begin after this many moves, which is wherever a person was to move.
pub fn Contest.offers_try(self, moves_before: Size) -> Bool {
  claim result
    == (@record.moves.size == 40
      and moves_before < 40
      and (@record.skill is none or moves_before % 2 == 0))

  @game.is_over() and moves_before < move_count and @record.is_person(side_of(moves_before))
}

fn Contest.advance(edit self, tile: Tile) {
  proved require @game.moves().has(tile)
  claim has_gone_on(old self, tile, self)

  @game = @game.after(tile)
  @record.moves.push(tile)
}
