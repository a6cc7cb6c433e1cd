// The game in progress, with its record and who plays it.
import ./game { Game, Seed, is_one_move_on, turn_count }
import ./opponent { Skill }
import ./record { Record, replay, side_of }
import ./tile { Tile }

pub type Contest { pub readonly record: Record, pub readonly game: Game }
  // The record has only legal moves, and they lead to this game.
  claim identical(some(@game), replay(Game(@record.seed), @record.moves))
  claim keeps_a_whole_game(@record)
  // No method, even one that's added later, can do more than add one legal move at the end.
  claim every method {
    identical(self, old self) or any tile: Tile { has_gone_on(old self, tile, self) }
  }

pub spec fn has_gone_on(before: Contest, tile: Tile, after: Contest) -> Bool {
  after.record == Record { ..before.record, moves: before.record.moves + [tile] }
    and is_one_move_on(before.game, tile, after.game)
}

pub fn Contest.new(seed: Seed, skill: Skill?) -> Contest {
  claim result.record.seed == seed and result.record.skill == skill
  claim result.record.moves.is_empty() and result.record.first_game is none

  Contest { record: Record { seed, skill }, game: Game(seed) }
}

// A saved record may have been edited, so it's none if any move is illegal, if it's a try whose
// first game isn't finished, or if it has a first game's skill without the game.
pub fn Contest.resumed(record: Record) -> Contest? {
  claim (result is none) == not is_legal(record)
  claim if result is some(contest) { contest.record == record }

  if record.first() is some(first) {
    if not (try first.replayed(first.moves.size)).is_over() { return none }
  } else if record.first_skill is not none {
    return none
  }

  Contest { record, game: try record.replayed(record.moves.size) }
}

// Whatever is saved of a game is accepted again, and gives the same game.
pub proof fn can_be_resumed(contest: Contest) {
  claim Contest.resumed(contest.record) is some(again) and identical(again, contest)
}

pub fn Contest.is_computers_turn(self) -> Bool {
  claim result == (@record.skill is not none and @record.moves.size % 2 == 1)

  @record.skill is not none and @game.mover() == :steel
}

// Makes a person's move. Returns false, and changes nothing, if it's illegal or it's the computer's
// turn.
pub fn Contest.play(edit self, tile: Tile) -> Bool {
  claim result == ((old @game).moves().has(tile) and not (old self).is_computers_turn())
  claim if result { has_gone_on(old self, tile, self) } else { identical(self, old self) }

  if @is_computers_turn() or not @game.moves().has(tile) { return false }
  @advance(tile)
  true
}

// Makes the computer's move. Returns false, and changes nothing, if it isn't its turn.
pub fn Contest.reply(edit self) -> Bool {
  claim result == (old self).is_computers_turn()
  claim result or identical(self, old self)

  // The move is the first choice of the skill that this game has now.
  claim if result and @record.skill is some(skill) {
    has_gone_on(old self, opponent.weigh(old @game, skill)[0].tile, self)
  }

  if not @is_computers_turn() { return false }
  skill = @record.skill else return false
  @advance(opponent.weigh(@game, skill)[0].tile)
  true
}

// Writes this game over the saved one, or returns false if that would lose a move.
pub fn Contest.save_over(self, edit saved: Record?) -> Bool {
  claim saved == if result { some(@record) } else { old saved }

  // It's saved just when it's the saved game with one more move, or there's no game to lose.
  claim if old saved is some(last) and is_legal(last) {
    result == (any tile: Tile { @record == Record { ..last, moves: last.moves + [tile] } })
  } else {
    result
  }

  // However stale this game is, no turn that has been saved is lost.
  claim if old saved is some(last) and is_legal(last) {
    saved is some(now) and now.seed == last.seed and last.moves.is_prefix_of(now.moves)
  }

  // Nor does a move change or drop the first game that's saved with a try.
  claim if old saved is some(last) and is_legal(last) {
    saved is some(now) and now.first_game == last.first_game and now.first() == last.first()
  }

  // A move that was made at one skill isn't saved once another has been picked.
  claim if old saved is some(last) and is_legal(last) and last.skill != @record.skill { not result }

  if saved is some(last) and Contest.resumed(last) is not none {
    newest = @record.moves.last() else return false
    if @record != Record { ..last, moves: last.moves + [newest] } { return false }
  }

  saved = @record
  true
}

// Writes this new game over the saved one. `given_up` is the game that the player has agreed to
// lose, if they were asked. Returns false if they have to be asked, or another game is saved.
pub fn Contest.start_over(self, given_up: Record?, edit saved: Record?) -> Bool {
  claim saved == if result { some(@record) } else { old saved }

  // However stale the tab is, neither an unfinished game's moves nor a try's first game is lost,
  // unless the player gave up that very game.
  claim if old saved is some(last) and is_legal(last) and given_up != last {
    saved == last or (last.first_game is none and (last.moves.is_empty() or last.moves.size == 40))
  }

  // Nothing else holds up a new game, apart from an answer that was about some other game.
  claim if old saved is some(last) and is_legal(last) {
    result
      == if given_up is none {
        last.first_game is none and not (1 <= last.moves.size <= 39)
      } else {
        given_up == last
      }
  } else {
    result
  }

  if saved is some(last) and Contest.resumed(last) is some(kept) {
    may_go = if given_up is none { not kept.is_worth_keeping() } else { given_up == last }
    if not may_go { return false }
  }

  saved = @record
  true
}

fn Contest.is_worth_keeping(self) -> Bool {
  @record.first_game is not none or not (@record.moves.is_empty() or @game.is_over())
}

pub fn Contest.offers_skills(self) -> Bool {
  claim result == (@record.skill is not none and @record.moves.size < 40)

  @record.skill is not none and not @game.is_over()
}

// Writes this game with the skill that was picked. Returns false if it offers no choice, or another
// game is saved.
pub fn Contest.change_skill(self, skill: Skill, edit saved: Record?) -> Bool {
  claim result == (@offers_skills() and old saved == @record)
  claim result or saved == old saved

  // What's saved opens in exactly this position, against that skill.
  claim if result {
    saved is some(now)
      and now.skill == skill
      and Contest.resumed(now) is some(changed)
      and identical(changed.game, @game)
  }

  // However stale this game is, no move is made or lost, and a try's first game stays as it was.
  claim if old saved is some(last) {
    saved is some(now)
      and now.seed == last.seed
      and now.moves == last.moves
      and now.first() == last.first()
  }

  if saved != @record or not @offers_skills() { return false }
  saved = Record { ..@record, skill, first_skill: @record.first()?.skill }
  true
}

// Whether a try can begin after this many moves, which is wherever a person was to move.
pub fn Contest.offers_try(self, count: Size) -> Bool {
  claim result
    == (@record.moves.size == 40 and count < 40 and (@record.skill is none or count % 2 == 0))

  @game.is_over() and count < 2 * turn_count and @record.is_person(side_of(count))
}

// Writes a try over this game. Returns false if none is offered there, or another game is saved.
pub fn Contest.begin_try(self, count: Size, edit saved: Record?) -> Bool {
  claim result == (@offers_try(count) and old saved == @record)
  claim result or saved == old saved

  // What's saved opens exactly as the game stood, with the same opponent, and a person to move.
  claim if result {
    saved is some(now)
      and now.seed == @record.seed
      and now.skill == @record.skill
      and now.moves == @record.moves[..count]
      and Contest.resumed(now) is some(tried)
      and identical(some(tried.game), replay(Game(@record.seed), @record.moves[..count]))
      and not tried.is_computers_turn()
  }

  // It's a try, and the first game is the same one as before.
  claim if result {
    saved is some(now) and now.first() == (@record.first() else @record)
  }

  // However stale this game is, no unfinished game is written over.
  claim if old saved is some(last) and last.moves.size < 40 { saved == last }

  if saved != @record or not @offers_try(count) { return false }
  proof record.only_grows(Game(@record.seed), @record.moves, count)
  saved = Record {
    ..@record,
    moves: @record.moves[..count],
    first_game: @record.first_game else @record.moves,
  }

  true
}

// Writes the first game over this try. Returns false if it isn't a try, or another game is saved.
pub fn Contest.leave_try(self, edit saved: Record?) -> Bool {
  claim result == (@record.first_game is not none and old saved == @record)
  claim saved == if result { @record.first() } else { old saved }

  // What's saved opens as a finished game.
  claim if result {
    saved is some(now) and Contest.resumed(now) is some(first) and first.game.is_over()
  }

  if saved != @record { return false }
  saved = @record.first() else return false
  true
}

spec fn is_legal(record: Record) -> Bool {
  replay(Game(record.seed), record.moves) is not none and keeps_a_whole_game(record)
}

// A try's first game is legal too, and is finished. Any other game keeps no part of one.
pub spec fn keeps_a_whole_game(record: Record) -> Bool {
  moves = record.first_game else return record.first_skill is none
  replay(Game(record.seed), moves) is some(end) and end.is_over()
}

fn Contest.advance(edit self, tile: Tile) {
  proved require @game.moves().has(tile)
  claim has_gone_on(old self, tile, self)

  @game = @game.after(tile)
  @record.moves.push(tile)
}
