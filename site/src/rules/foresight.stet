// What the minerals in a shell are worth. A mineral has no worth of its own: it counts only on the
// turns when it's playable, from wherever the snail can be by then, and less the longer that takes.
import ./game { turn_count }
import ./mineral { Mineral }
import ./shell { first_turn_of, last_turn_of, marked_count, whorl }
import ./snail { Snail }
import ./tile { Tile }

// Worth is measured in hundredths of a warm turn.
pub const warm_turn = 100

// The newest segment is last playable after a wait of one whorl.
type Wait = Int where 0 <= it <= whorl

// A turn that's further off is less certain, since the rival may get in the way.
fn worth_of_turn(tile: Tile, wait: Wait) -> Int {
  if tile.is_beside_vent() { warm_turn - 10 * wait } else { 0 }
}

pub proof fn sooner_is_better(tile: Tile, sooner: Wait, later: Wait) {
  require tile.is_beside_vent() and sooner < later
  claim worth_of_turn(tile, sooner) > worth_of_turn(tile, later) > 0
}

// The worth of the best path that the snail's present shell allows.
pub fn outlook(snail: Snail) -> Int { outlook_up_to(snail, snail.shell.lip()) }

// The same, as if the segments from `end` on hadn't grown yet.
fn outlook_up_to(snail: Snail, end: Int) -> Int {
  first = snail.shell.first_marked()
  turns_left = turn_count - snail.trail.size
  if turns_left <= 0 { return 0 }

  // Segments that come round after the last turn are left out.
  coming = snail.shell.segments[first..min(end, first + turns_left + marked_count - 1)]
  best_path(coming, snail.tile, 0, turns_left)
}

// `coming` starts at the first segment that's marked now, so after a wait of n turns the marked
// ones start at n.
fn best_path(coming: [Mineral], tile: Tile, wait: Int, turns_left: Int) -> Int {
  if wait >= turns_left or wait >= coming.size { return 0 }
  marked = coming[wait..min(wait + marked_count, coming.size)]

  // A segment that hasn't grown yet could lead anywhere, so the snail can't count on a rest.
  var best: Int? = if marked.size < marked_count { 0 } else { none }
  for mineral in marked {
    next = mineral.leads_from(tile) else continue
    best =
      max(best else 0, worth_of_turn(next, wait) + best_path(coming, next, wait + 1, turns_left))
  }

  best else (worth_of_turn(tile, wait) + best_path(coming, tile, wait + 1, turns_left))
}

// The first and last turns on which a segment is playable, within the game.
pub data Season { first: Int, last: Int }

pub fn season_of(index: Size) -> Season? {
  claim every turn in 1..=turn_count {
    (result is some(season) and season.first <= turn <= season.last)
      == (first_turn_of(index) <= turn <= last_turn_of(index))
  }

  claim if result is some(season) { 1 <= season.first <= season.last <= turn_count }

  if first_turn_of(index) > turn_count { return none }
  Season { first: max(first_turn_of(index), 1), last: min(last_turn_of(index), turn_count) }
}

// How much the snail's newest segment adds to its outlook.
pub fn worth_of_last_meal(snail: Snail) -> Int {
  // A mineral that won't be playable before the game ends is worth nothing.
  claim if first_turn_of(snail.shell.lip() - 1) > turn_count { result == 0 }

  outlook(snail) - outlook_up_to(snail, snail.shell.lip() - 1)
}
