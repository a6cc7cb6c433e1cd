// What may replace the saved game. Each function is given a tab's game, which it never changes, and
// the newest save, which that tab may not have heard of. It writes over the save, or returns false.
import ./contest { Contest, is_legal }
import ./game { Game }
import ./opponent { Skill }
import ./record { Record, replay }
import ./tile { Tile }

// Writes a game in which a move has just been made, or returns false if that would lose a move.
pub fn write_move(next: Contest, edit saved: Record?) -> Bool {
  claim saved == if result { some(next.record) } else { old saved }

  // It's saved just when it's the saved game with one more move, or there's no game to lose.
  claim if old saved is some(last) and is_legal(last) {
    result == (any tile: Tile { next.record == Record { ..last, moves: last.moves + [tile] } })
  } else {
    result
  }

  // However stale this game is, no turn that has been saved is lost.
  claim if old saved is some(last) and is_legal(last) {
    saved is some(now) and now.seed == last.seed and last.moves.is_prefix_of(now.moves)
  }

  // Nor does a move change or drop the first game that's saved with a try.
  claim if old saved is some(last) and is_legal(last) {
    saved is some(now) and now.first_game == last.first_game and now.first() == last.first()
  }

  // A move that was made at one skill isn't saved once another has been picked.
  claim if old saved is some(last) and is_legal(last) and last.skill != next.record.skill {
    not result
  }

  if saved is some(last) and Contest.resumed(last) is not none {
    newest = next.record.moves.last() else return false
    if next.record != Record { ..last, moves: last.moves + [newest] } { return false }
  }

  saved = next.record
  true
}

// Writes this new game over the saved one. `given_up` is the game that the player has agreed to
// lose, if they were asked. Returns false if they have to be asked, or another game is saved.
pub fn write_new_game(fresh: Contest, given_up: Record?, edit saved: Record?) -> Bool {
  claim saved == if result { some(fresh.record) } else { old saved }

  // However stale the tab is, neither an unfinished game's moves nor a try's first game is lost,
  // unless the player gave up that very game.
  claim if old saved is some(last) and is_legal(last) and given_up != last {
    saved == last or (last.first_game is none and (last.moves.is_empty() or last.moves.size == 40))
  }

  // Nothing else holds up a new game, apart from an answer that was about some other game.
  claim if old saved is some(last) and is_legal(last) {
    result
      == if given_up is none {
        last.first_game is none and not (1 <= last.moves.size <= 39)
      } else {
        given_up == last
      }
  } else {
    result
  }

  if saved is some(last) and Contest.resumed(last) is some(kept) {
    may_go = if given_up is none { not is_worth_keeping(kept) } else { given_up == last }
    if not may_go { return false }
  }

  saved = fresh.record
  true
}

fn is_worth_keeping(kept: Contest) -> Bool {
  kept.record.first_game is not none or not (kept.record.moves.is_empty() or kept.game.is_over())
}

// Writes this game with the skill that was picked. Returns false if it offers no choice, or another
// game is saved.
pub fn write_skill(shown: Contest, skill: Skill, edit saved: Record?) -> Bool {
  claim result == (shown.offers_skills() and old saved == shown.record)
  claim result or saved == old saved

  // What's saved opens in exactly this position, against that skill.
  claim if result {
    saved is some(now)
      and now.skill == skill
      and Contest.resumed(now) is some(changed)
      and identical(changed.game, shown.game)
  }

  // However stale this game is, no move is made or lost, and a try's first game stays as it was.
  claim if old saved is some(last) {
    saved is some(now)
      and now.seed == last.seed
      and now.moves == last.moves
      and now.first() == last.first()
  }

  if saved != shown.record or not shown.offers_skills() { return false }
  saved = Record { ..shown.record, skill, first_skill: shown.record.first()?.skill }
  true
}

// Writes a try over this game. Returns false if none is offered there, or another game is saved.
pub fn write_try(shown: Contest, moves_before: Size, edit saved: Record?) -> Bool {
  claim result == (shown.offers_try(moves_before) and old saved == shown.record)
  claim result or saved == old saved

  // What's saved opens exactly as the game stood, with the same opponent, and a person to move.
  claim if result {
    saved is some(now)
      and now.seed == shown.record.seed
      and now.skill == shown.record.skill
      and now.moves == shown.record.moves[..moves_before]
      and Contest.resumed(now) is some(tried)
      and identical(
        some(tried.game),
        replay(Game(shown.record.seed), shown.record.moves[..moves_before]),
      )
      and not tried.is_computers_turn()
  }

  // It's a try, and the first game is the same one as before.
  claim if result {
    saved is some(now) and now.first() == (shown.record.first() else shown.record)
  }

  // However stale this game is, no unfinished game is written over.
  claim if old saved is some(last) and last.moves.size < 40 { saved == last }

  if saved != shown.record or not shown.offers_try(moves_before) { return false }
  proof record.only_grows(Game(shown.record.seed), shown.record.moves, moves_before)
  saved = Record {
    ..shown.record,
    moves: shown.record.moves[..moves_before],
    first_game: shown.record.first_game else shown.record.moves,
  }

  true
}

// Writes the first game over this try. Returns false if it isn't a try, or another game is saved.
pub fn write_first_game(shown: Contest, edit saved: Record?) -> Bool {
  claim result == (shown.record.first_game is not none and old saved == shown.record)
  claim saved == if result { shown.record.first() } else { old saved }

  // What's saved opens as a finished game.
  claim if result {
    saved is some(now) and Contest.resumed(now) is some(first) and first.game.is_over()
  }

  if saved != shown.record { return false }
  saved = shown.record.first() else return false
  true
}
