// A shell is the ordered record of what a snail has grazed, and the source of all its moves.
import ./game { turn_count }
import ./mineral { Mineral }

// The number of segments in one turn of the spiral.
pub const whorl = 6

// The segment that lies exactly one whorl beneath the lip is marked, and so is each neighbor.
pub const marked_count = 3

// A snail hatches with just enough shell to have all of its marked segments.
pub const hatchling_size = whorl + 1

// The oldest segment is first. Other files can't write `segments`, so `grow` is the only change
// that a shell can go through.
pub type Shell { pub readonly segments: List<Mineral> }
  claim @segments.size >= hatchling_size
  // No method, even one that's added later, can change or drop a segment that has grown.
  claim every method { (old @segments).is_prefix_of(@segments) }

pub fn Shell.new(take segments: List<Mineral>) -> Shell {
  require segments.size == hatchling_size
  claim result.segments == segments

  Shell { segments }
}

// The position at which the next segment will grow.
pub fn Shell.lip(self) -> Int { @segments.size }

pub fn Shell.grow(edit self, meal: Mineral) {
  claim @segments == old @segments + [meal]

  @segments.push(meal)
}

pub fn Shell.first_marked(self) -> Int { @lip() - whorl - 1 }

pub fn Shell.is_marked(self, index: Size) -> Bool {
  claim result == (-1 <= @lip() - whorl - index <= 1)

  @first_marked() <= index < @first_marked() + marked_count
}

// The minerals in the marked segments, oldest first.
pub fn Shell.marked(self) -> [Mineral] {
  claim result.size == marked_count
  claim every i in 0..marked_count { result[i] == @segments[@lip() - whorl - 1 + i] }

  @segments[@first_marked()..@first_marked() + marked_count]
}

// A shell grows by one segment on each turn, so each segment has three turns that are fixed from
// the start. This is the first of them, counting from 1.
pub fn first_turn_of(index: Size) -> Int { index - 1 }

pub fn last_turn_of(index: Size) -> Int { index + 1 }

// The first and last turns on which a segment is playable, within the game.
pub data Season { first: Int, last: Int }

pub fn season_of(index: Size) -> Season? {
  claim every turn in 1..=turn_count {
    (result is some(season) and season.first <= turn <= season.last)
      == (first_turn_of(index) <= turn <= last_turn_of(index))
  }

  claim if result is some(season) { 1 <= season.first <= season.last <= turn_count }

  if first_turn_of(index) > turn_count { return none }
  Season { first: max(first_turn_of(index), 1), last: min(last_turn_of(index), turn_count) }
}

// The turn that a snail with this shell takes next, counting from 1.
pub fn Shell.turn(self) -> Int { @lip() - hatchling_size + 1 }

// The positions of the segments that are marked on a turn, whether or not they've grown yet.
pub fn marked_on(turn: Size) -> [Int; marked_count] {
  require turn >= 1
  claim every index: Size {
    result.has(index) == (first_turn_of(index) <= turn <= last_turn_of(index))
  }

  [turn - 1, turn, turn + 1]
}

// The turn on which a segment is grazed. It's below 1 for those that the snail hatched with.
pub fn grazed_on(index: Size) -> Int { index - hatchling_size + 1 }

// The position of the segment that's grazed on a turn.
pub fn index_grazed_on(turn: Size) -> Int { turn + hatchling_size - 1 }

// The turns that the page promises for a segment are exactly those on which it's marked.
pub proof fn comes_round_on_time(shell: Shell, index: Size) {
  claim shell.is_marked(index) == (first_turn_of(index) <= shell.turn() <= last_turn_of(index))
  claim first_turn_of(shell.lip()) == shell.turn() + 5
  claim last_turn_of(shell.lip()) == shell.turn() + 7
}
