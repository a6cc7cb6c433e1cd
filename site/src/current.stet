// The game in progress. It's worked out from what's saved, and no var holds it, so every tab shows
// the same game, and the only way to change it is to save one.
import storage

import ./rules/contest { Contest }
import ./rules/game { Seed, max_seed }
import ./rules/opponent { Skill }
import ./rules/record { Record }
import ./rules/saves
import ./rules/tile { Tile }
import ./session

live saved = storage.slot<Record?>("game", none, on.outside_change: session.catch_up())

// The seafloor that's on show until a game has been saved.
var first_seed = random_seed()

pub live contest = resumed(@saved.value, @first_seed)

fn resumed(last: Record?, otherwise: Seed) -> Contest {
  if last is some(kept) and Contest.resumed(kept) is some(found) { return found }
  Contest(otherwise, :hatchling)
}

pub fn random_seed() -> Seed { 1 + Random.below(max_seed) }

// Starts a new game, or returns false if that's refused. `given_up` is the game that the player has
// agreed to lose, if they were asked.
pub fn start(seed: Seed, skill: Skill?, given_up: Record?) -> Bool {
  claim saves.write_new_game(given_up: given_up) called

  fresh = Contest(seed, skill)
  @saved.change((edit last) => saves.write_new_game(fresh, given_up, edit last))
}

// Saves the game that's on show if none has been saved, so that a plan for it outlasts a reload.
pub fn keep_unsaved_game() {
  if @saved.value != @contest.record { _ = save(@contest) }
}

// Makes a person's move, or returns false if it's refused.
pub fn play(tile: Tile) -> Bool {
  var next = copy @contest
  next.play(tile) and save(next)
}

// Makes the computer's move, or returns false if it isn't its turn.
pub fn reply() -> Bool {
  var next = copy @contest
  next.reply() and save(next)
}

// Changes the computer's skill, or returns false if that's refused.
pub fn change_skill(skill: Skill) -> Bool {
  claim saves.write_skill(skill: skill) called

  shown = copy @contest
  keep_unsaved_game()
  @saved.change((edit last) => saves.write_skill(shown, skill, edit last))
}

// Begins a try after this many moves, or returns false if it's refused.
pub fn begin_try(moves_before: Size) -> Bool {
  claim saves.write_try called

  shown = copy @contest
  @saved.change((edit last) => saves.write_try(shown, moves_before, edit last))
}

// Goes back to the first game, or returns false if that's refused.
pub fn leave_try() -> Bool {
  claim saves.write_first_game called

  shown = copy @contest
  @saved.change((edit last) => saves.write_first_game(shown, edit last))
}

// Returns false if another tab has changed the game, and this one hadn't heard yet.
fn save(next: Contest) -> Bool {
  claim saves.write_move(next) called

  @saved.change((edit last) => saves.write_move(next, edit last))
}
