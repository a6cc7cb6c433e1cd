import ../games { easy_opening, first_game, first_moves, long_game, record_of, try_after }
import ./helpers { at, finished_record }

test "against the computer, neither player can take the other's turn" {
  var contest = Contest(1, :forager)
  expect not contest.reply()
  expect contest.play(at(-2, 0))
  expect not contest.play(at(2, 0))
  expect contest.reply()
  expect contest.record.moves == [at(-2, 0), at(2, 0)]
}

test "the computer never moves in a game between two people" {
  var contest = Contest(1, none)
  expect contest.play(at(-2, 0))
  expect not contest.reply()
  expect contest.play(at(2, 0))
}

test "a whole game can be resumed, but not with a move after its end" (seed: Seed, extra: Tile) {
  var contest = Contest(seed, none)
  while contest.game.moves().last() is some(tile) { expect contest.play(tile) }

  record = contest.record
  expect record.moves.size == 40 and Contest.resumed(record) == contest
  expect Contest.resumed(Record { ..record, moves: record.moves + [extra] }) is none
}

fn resume(saved: Record?) -> Contest {
  Contest.resumed(saved else panic("a game is saved")) else panic("it's legal")
}

test "a try is offered in a finished game, wherever a person was to move" {
  counts = List.filled_by(42, count => count)
  offered = [
    record_of(1, :forager, long_game),
    record_of(1, none, long_game),
    record_of(1, none, first_moves(long_game, 39)),
  ].map(record => counts.filter(count => resume(record).offers_try(count)))
  expect offered[0] == List.filled_by(20, i => 2 * i)
  expect offered[1] == counts[..40] and offered[2].is_empty()
}

test "tries begin as the game stood, and leave the first game as it was" (
  seed: Seed,
  picks: List<u8>,
  counts: [u8; 3],
) {
  first = finished_record(seed, picks)
  var saved: Record? = copy first
  for number in counts {
    (finished, count) = (resume(saved), Int(number) % 40)
    expect finished.begin_try(count, edit saved)
    var tried = resume(saved)
    expect tried.game == finished.record.game_after(count)
    while tried.game.moves().last() is some(tile) {
      expect tried.play(tile) and tried.save_over(edit saved)
    }
  }

  expect resume(saved).leave_try(edit saved) and saved == first
  expect not resume(saved).leave_try(edit saved) and saved == first
}

test "a game that's out of date can't begin a try, leave one or move in one" {
  first = first_game()
  finished = try_after(40)
  begun = Record { ..finished, moves: first.moves[..12] }
  retried = Record { ..first, moves: first.moves[..12] }
  games = [first, finished, begun, Record { ..finished, moves: finished.moves[..14] }, retried]
  for stale in games {
    for newer in games.filter(game => game != stale) {
      var saved: Record? = copy newer, moved = resume(stale)
      expect not moved.begin_try(12, edit saved) and not moved.leave_try(edit saved)
      expect not (moved.play(at(-1, 2)) and moved.save_over(edit saved))
      expect saved == newer
    }
  }
}

test "a try is refused if its first game is unfinished or illegal" {
  moves = record_of(1, none, long_game).moves
  for first_game in [moves[..0], moves[..39], moves.reversed()[..]] {
    expect Contest.resumed(Record { seed: 1, skill: none, first_game: first_game }) is none
  }
}

test "the skill that was picked last makes the reply" (earlier: List<Skill>) {
  for (skill, answer) in [(Skill.hatchling, "G1"), (:forager, "E3"), (:ancient, "F1")] {
    var saved: Record? = record_of(2, :hatchling, "{easy_opening} D3")
    for picked in earlier + [skill] { expect resume(saved).change_skill(picked, edit saved) }

    var contest = resume(saved)
    expect contest.reply() and contest.save_over(edit saved)
    expect saved == record_of(2, skill, "{easy_opening} D3 {answer}")
  }
}

test "no skill can be picked in a finished game, or between two people" {
  record = each(record_of(1, :forager, long_game), record_of(2, none, easy_opening))
  var saved: Record? = copy record
  expect not resume(record).change_skill(:ancient, edit saved) and saved == record
}

test "a try's first game keeps its own skill" (picks: [Skill; 4]) {
  first = first_game()
  var saved: Record? = copy first
  for pair in picks.chunks(2) {
    expect resume(saved).begin_try(38, edit saved)
    for skill in pair { expect resume(saved).change_skill(skill, edit saved) }

    var tried = resume(saved)
    expect tried.play(first.moves[38]) and tried.save_over(edit saved)
    expect tried.reply() and tried.save_over(edit saved) and saved?.skill == pair[1]
  }

  expect resume(saved).leave_try(edit saved) and saved == first
}

test "a first game's skill is refused without the game" {
  expect Contest.resumed(Record { seed: 1, skill: :forager, first_skill: :ancient }) is none
}
