// The game in progress, which is saved at every change. No other file can change it, so keep this
// one small: no claim would stop it from putting an older copy back.
import storage

import ./rules/contest { Contest }
import ./rules/game { Seed, max_seed }
import ./rules/opponent { Skill }
import ./rules/record { Record }
import ./rules/tile { Tile }

// Each tab plays its own game, and the one that was played last is kept for the next visit.
live saved = storage.slot<Record?>("game", none)

pub var contest = resumed(@saved.value)

fn resumed(last: Record?) -> Contest {
  if last is some(kept) and Contest.resumed(kept) is some(found) { return found }
  Contest(random_seed(), :hatchling)
}

pub fn random_seed() -> Seed { 1 + Random.below(max_seed) }

pub fn start(seed: Seed, skill: Skill?) {
  @contest = Contest(seed, skill)
  @saved.set(@contest.record)
}

// Makes a person's move, or returns false if it's refused.
pub fn play(tile: Tile) -> Bool {
  if not @contest.play(tile) { return false }
  save(@contest)
}

// Makes the computer's move, or returns false if it isn't its turn.
pub fn reply() -> Bool {
  if not @contest.reply() { return false }
  save(@contest)
}

fn save(next: Contest) -> Bool {
  claim Contest.save_over(next) called

  @saved.change((edit last) => next.save_over(edit last))
}
