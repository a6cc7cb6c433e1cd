import ../games { easy_opening, first_game, long_game, record_of, try_after }
import ./game { Seed }
import ./helpers { at, finished_record, resume }

test "tries begin as the game stood, and leave the first game as it was" (
  seed: Seed,
  picks: List<u8>,
  counts: [u8; 3],
) {
  first = finished_record(seed, picks)
  var saved: Record? = copy first
  for number in counts {
    (finished, count) = (resume(saved), Int(number) % 40)
    expect write_try(finished, count, edit saved)
    var tried = resume(saved)
    expect tried.game == finished.record.game_after(count)
    while tried.game.moves().last() is some(tile) {
      expect tried.play(tile) and write_move(tried, edit saved)
    }
  }

  expect write_first_game(resume(saved), edit saved) and saved == first
  expect not write_first_game(resume(saved), edit saved) and saved == first
}

test "a game that's out of date can't begin a try, leave one or move in one" {
  first = first_game()
  finished = try_after(40)
  begun = Record { ..finished, moves: first.moves[..12] }
  retried = Record { ..first, moves: first.moves[..12] }
  games = [first, finished, begun, Record { ..finished, moves: finished.moves[..14] }, retried]
  for stale in games {
    for newer in games.filter(game => game != stale) {
      var saved: Record? = copy newer, moved = resume(stale)
      expect not write_try(moved, 12, edit saved) and not write_first_game(moved, edit saved)
      expect not (moved.play(at(-1, 2)) and write_move(moved, edit saved))
      expect saved == newer
    }
  }
}

test "the skill that was picked last makes the reply" (earlier: List<Skill>) {
  for (skill, answer) in [(Skill.hatchling, "G1"), (:forager, "E3"), (:ancient, "F1")] {
    var saved: Record? = record_of(2, :hatchling, "{easy_opening} D3")
    for picked in earlier + [skill] { expect write_skill(resume(saved), picked, edit saved) }

    var contest = resume(saved)
    expect contest.reply() and write_move(contest, edit saved)
    expect saved == record_of(2, skill, "{easy_opening} D3 {answer}")
  }
}

test "no skill can be picked in a finished game, or between two people" {
  record = each(record_of(1, :forager, long_game), record_of(2, none, easy_opening))
  var saved: Record? = copy record
  expect not write_skill(resume(record), :ancient, edit saved) and saved == record
}

test "a try's first game keeps its own skill" (picks: [Skill; 4]) {
  first = first_game()
  var saved: Record? = copy first
  for pair in picks.chunks(2) {
    expect write_try(resume(saved), 38, edit saved)
    for skill in pair { expect write_skill(resume(saved), skill, edit saved) }

    var tried = resume(saved)
    expect tried.play(first.moves[38]) and write_move(tried, edit saved)
    expect tried.reply() and write_move(tried, edit saved) and saved?.skill == pair[1]
  }

  expect write_first_game(resume(saved), edit saved) and saved == first
}
