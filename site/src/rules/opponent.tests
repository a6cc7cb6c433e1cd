import ./game { Outcome, Seed }
import ./helpers { at, crawl, game_after, hatchling, leap }
import ./seafloor { Seafloor }

// The same search, with nothing pruned.
fn plain_search(game: Game, depth: Int) -> Int {
  if depth == 0 or game.is_over() { return advantage(game) }
  game.moves().map(tile => -plain_search(after(game, tile), depth - 1)).max() else panic("no moves")
}

test "pruning doesn't change what the search finds" (seed: Seed, picks: [u8]) {
  position = game_after(seed, picks)
  expect search(position, 4, -unbounded, unbounded) == plain_search(position, 4)
}

test "neither snail has the advantage at the start, since their shells match" (seed: Seed) {
  expect advantage(Game(seed)) == 0
}

test "the move with the most merit is chosen" (seed: Seed, picks: [u8]) {
  weighed = weigh(game_after(seed, picks), :forager)
  expect weighed.all(other => other.merit <= weighed[0].merit)
}

test "with nothing else to choose by, it grazes the mineral that will be of use" {
  // Either move ends on the edge, where Brass is stuck until its meal comes round. Only a leap east
  // can then take it to the vent.
  useful = each(at(-3, 0), at(-3, 1))
  var floor = Seafloor.covered_in(leap(:west))
  while floor.at(useful) != leap(:east) { _ = floor.graze(useful) }

  brass = hatchling(at(-2, 0), [crawl(:south_west), crawl(:west)])
  position = Game.set_up(floor, brass, hatchling(at(3, 0), [crawl(:east)]))
  weighed = weigh(position, each(Skill.forager, Skill.ancient))
  expect weighed.size == 2 and weighed[0].tile == useful
  expect weighed[0].worth > 0 and weighed[1].worth == 0
  expect weighed[0].season == Season { first: 6, last: 8 }
}

fn duel(seed: Seed, brass: Skill, steel: Skill) -> Outcome {
  var played = Game(seed)
  loop {
    if played.outcome() is some(outcome) { return outcome }
    skill = if played.mover() == :brass { brass } else { steel }
    expect played.play(weigh(played, skill)[0].tile)
  }
}

// How many of 20 games the stronger wins, with ten on each side.
fn wins(stronger: Skill, weaker: Skill) -> Int {
  var count = 0
  for seed in 1..=10 {
    if duel(seed, stronger, weaker) == :won(:brass) { count += 1 }
    if duel(seed, weaker, stronger) == :won(:steel) { count += 1 }
  }

  count
}

test "each skill wins most of its games against the one below" {
  set_time_limit(120s)
  expect wins(:forager, :hatchling) > 10
  expect wins(:ancient, :forager) > 10
}
