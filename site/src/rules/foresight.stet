// What the minerals in a shell are worth. A mineral has no worth of its own: it counts only on the
// turns when it's playable, from wherever the snail can be by then, and less the longer that takes.
import ./game { turn_count }
import ./mineral { Mineral }
import ./shell { first_turn_of, marked_count, whorl }
import ./snail { Snail }
import ./tile { Tile }

// Worth is measured in hundredths of a warm turn.
pub const warm_turn = 100

// The newest segment is last playable after a wait of one whorl.
type Wait = Int where 0 <= it <= whorl

// A turn that's further off is less certain, since the rival may get in the way.
fn worth_of_turn(tile: Tile, wait: Wait) -> Int {
  if tile.is_beside_vent() { warm_turn - 10 * wait } else { 0 }
}

pub proof fn sooner_is_better(tile: Tile, sooner: Wait, later: Wait) {
  require tile.is_beside_vent() and sooner < later
  claim worth_of_turn(tile, sooner) > worth_of_turn(tile, later) > 0
}

// The rule for a shell's worth, stated by turn numbers. This is the worth of the best path that
// starts from `tile` on `turn`, as it's judged on the turn `now`.
pub spec fn path_worth(segments: [Mineral], now: Int, turn: Int, tile: Tile) -> Int {
  require now <= turn
  decreases (max(21 - turn, 0), 2)
  claim 0 <= result <= 100 * max(21 - turn, 0)

  // Nothing counts after the game, or once the last segment has gone by.
  if turn < 1 or turn > 20 or turn - 1 >= segments.size { return 0 }

  // Only the three segments that are marked on this turn can be of use on it.
  best = max(
    segment_worth(segments, now, turn, tile, turn - 1),
    max(
      segment_worth(segments, now, turn, tile, turn),
      segment_worth(segments, now, turn, tile, turn + 1),
    ),
  )
  if best >= 0 { return best }

  // The snail can count on a rest only if all three have grown, and lead nowhere.
  if turn + 1 < segments.size { arrival_worth(segments, now, turn, tile) } else { 0 }
}

// The same, if the snail follows this segment first. It's -1 if the snail can't.
spec fn segment_worth(segments: [Mineral], now: Int, turn: Int, tile: Tile, index: Int) -> Int {
  require now <= turn <= 20
  decreases (max(21 - turn, 0), 1)
  claim result <= 100 * (21 - turn)

  if not (0 <= index < segments.size) { return -1 }
  next = segments[index].leads_from(tile) else return -1
  arrival_worth(segments, now, turn, next)
}

// The worth of ending a turn on this tile, and going on from there. A warm turn loses a tenth for
// each turn of waiting.
spec fn arrival_worth(segments: [Mineral], now: Int, turn: Int, tile: Tile) -> Int {
  require now <= turn <= 20
  decreases (max(21 - turn, 0), 0)
  claim 0 <= result <= 100 * (21 - turn)

  warmth = if tile.is_beside_vent() { max(100 - 10 * (turn - now), 0) } else { 0 }
  warmth + path_worth(segments, now, turn + 1, tile)
}

// What a snail has in store, if only its first `grown` segments count.
pub spec fn shell_worth(snail: Snail, grown: Int) -> Int {
  require 0 <= grown <= snail.shell.segments.size
  claim 0 <= result <= 100 * turn_count

  now = snail.trail.size + 1
  path_worth(snail.shell.segments[..grown], now, now, snail.tile)
}

// The worth of the best path that the snail's present shell allows.
pub fn outlook(snail: Snail) -> Int {
  claim result == shell_worth(snail, snail.shell.segments.size)

  // It never counts on more warm turns than the game has left, or the shell has moves for.
  claim 0 <= result <= 100 * min(max(turn_count - snail.trail.size, 0), 7)

  outlook_up_to(snail, snail.shell.lip())
}

// The same, as if the segments from `end` on hadn't grown yet.
fn outlook_up_to(snail: Snail, end: Int) -> Int {
  require snail.shell.lip() - 1 <= end <= snail.shell.lip()
  claim result == shell_worth(snail, end)
  claim 0 <= result <= 100 * min(max(turn_count - snail.trail.size, 0), 7)

  first = snail.shell.first_marked()
  turns_left = turn_count - snail.trail.size
  if turns_left <= 0 { return 0 }

  // Segments that come round after the last turn are left out.
  coming = snail.shell.segments[first..min(end, first + turns_left + marked_count - 1)]
  best_path(coming, snail.tile, 0, turns_left)
}

// `coming` starts at the first segment that's marked now, so after a wait of n turns the marked
// ones start at n.
fn best_path(coming: [Mineral], tile: Tile, wait: Int, turns_left: Int) -> Int {
  require wait >= 0 and coming.size <= whorl + 1
  claim 0 <= result <= 100 * max(min(turns_left, coming.size) - wait, 0)

  // This is the rule's worth, for any shell that `coming` could have been cut from.
  claim every segments: [Mineral] {
    now = 21 - turns_left
    if 1 <= now <= 20
        and now - 1 <= segments.size
        and coming == segments[now - 1..min(segments.size, 22)] {
      result == path_worth(segments, now, now + wait, tile)
    }
  }

  if wait >= turns_left or wait >= coming.size { return 0 }
  marked = coming[wait..min(wait + marked_count, coming.size)]

  // A segment that hasn't grown yet could lead anywhere, so the snail can't count on a rest.
  var best: Int? = if marked.size < marked_count { 0 } else { none }
  for mineral in marked {
    next = mineral.leads_from(tile) else continue
    best =
      max(best else 0, worth_of_turn(next, wait) + best_path(coming, next, wait + 1, turns_left))
  }

  best else (worth_of_turn(tile, wait) + best_path(coming, tile, wait + 1, turns_left))
}

// How much the snail's newest segment adds to its outlook.
pub fn worth_of_last_meal(snail: Snail) -> Int {
  spec grown = snail.shell.segments.size
  claim result == shell_worth(snail, grown) - shell_worth(snail, grown - 1)

  // A meal never does harm, and is never worth more than the three turns on which it's playable.
  claim 0 <= result <= 60 + 50 + 40

  // A mineral that won't be playable before the game ends is worth nothing.
  claim if first_turn_of(snail.shell.lip() - 1) > turn_count { result == 0 }

  proof newest_segment_adds(snail.shell.segments, snail.trail.size + 1, snail.tile)
  outlook(snail) - outlook_up_to(snail, snail.shell.lip() - 1)
}

// The newest segment is playable after waits of four, five and six turns, so it can add no more
// than what's left of those.
proof fn newest_segment_adds(segments: [Mineral], turn: Int, tile: Tile) {
  spec now = segments.size - 6

  require 1 <= now <= turn
  decreases max(21 - turn, 0)

  spec with_it = path_worth(segments, now, turn, tile)
  spec without_it = path_worth(segments[..segments.size - 1], now, turn, tile)
  claim 0 <= with_it - without_it <= 150
  claim if turn >= now + 4 { with_it <= 150 }
  claim if turn >= now + 5 { with_it <= 90 }
  claim if turn >= now + 6 { with_it <= 40 }
  claim if turn >= now + 7 { with_it == 0 }

  // By induction, from each tile on which this turn could end.
  if turn <= 20 and turn - 1 < segments.size {
    newest_segment_adds(segments, turn + 1, tile)
    if segments[turn - 1].leads_from(tile) is some(next) {
      newest_segment_adds(segments, turn + 1, next)
    }

    if turn < segments.size and segments[turn].leads_from(tile) is some(next) {
      newest_segment_adds(segments, turn + 1, next)
    }

    if turn + 1 < segments.size and segments[turn + 1].leads_from(tile) is some(next) {
      newest_segment_adds(segments, turn + 1, next)
    }
  }
}
