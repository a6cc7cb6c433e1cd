import ./game { Seed }
import ./helpers { at, crawl, game_after, hatchling, leap }
import ./seafloor { Seafloor }

// The same search, with nothing pruned.
fn plain_search(game: Game, depth: Int) -> Int {
  if depth == 0 or game.is_over() { return advantage(game) }
  game.moves().map(tile => -plain_search(game.after(tile), depth - 1)).max() else panic("no moves")
}

test "pruning doesn't change what the search finds" (seed: Seed, picks: [u8]) {
  position = game_after(seed, picks)
  expect search(position, 4, -unbounded, unbounded) == plain_search(position, 4)
}

test "neither snail has the advantage at the start, since their shells match" (seed: Seed) {
  expect advantage(Game(seed)) == 0
}

test "the move with the most merit is chosen" (seed: Seed, picks: [u8]) {
  weighed = weigh(game_after(seed, picks), :forager)
  expect weighed.all(other => other.merit <= weighed[0].merit)
}

test "with nothing else to choose by, it grazes the mineral that will be of use" {
  // Either move ends on the edge, where Brass is stuck until its meal comes round. Only a leap east
  // can then take it to the vent.
  useful = each(at(-3, 0), at(-3, 1))
  var floor = Seafloor.covered_in(leap(:west))
  while floor.at(useful) != leap(:east) { _ = floor.graze(useful) }

  brass = hatchling(at(-2, 0), [crawl(:south_west), crawl(:west)])
  position = Game.set_up(floor, brass, hatchling(at(3, 0), [crawl(:east)]))
  weighed = weigh(position, each(Skill.forager, Skill.ancient))
  expect weighed.size == 2 and weighed[0].tile == useful
  expect weighed[0].worth > 0 and weighed[1].worth == 0
  expect weighed[0].season == Season { first: 6, last: 8 }
}

test "the Hatchling grazes a useful mineral, even when its misjudgment leans the other way" {
  // Brass is stuck at A1 or A2 until its meal comes round. A leap south-east from A1 is worth 110.
  (a1, a2) = (at(0, -3), at(1, -3))
  expect misjudgment(0, a2, :hatchling) - misjudgment(0, a1, :hatchling) == 70
  brass = hatchling(at(0, -2), [crawl(:north_east), crawl(:north_west)])
  steel = hatchling(at(3, 0), [crawl(:east)])

  var floor = Seafloor.covered_in(leap(:north_west))
  expect weigh(Game.set_up(floor, brass, steel), :hatchling)[0].tile == a2
  while floor.at(a1) != leap(:south_east) { _ = floor.graze(a1) }
  expect weigh(Game.set_up(floor, brass, steel), :hatchling)[0].tile == a1
}

// Brass has to crawl to A1, and is stuck there until the leap at `index` takes it to the vent.
// Steel is stuck too, with nothing in store.
fn with_way_in_at(index: Size) -> Game {
  var segments = List.filled(7, crawl(:north_west))
  segments[0] = crawl(:north_east)
  segments[index] = leap(:south_east)
  steel = hatchling(at(3, 0), [crawl(:east)])
  Game.set_up(Seafloor.covered_in(crawl(:north_west)), hatchling(at(-1, -2), segments), steel)
}

test "the Hatchling gives a move more merit when its way to the vent comes round sooner" {
  // Turn 2 is worth 100, and each later one 10 less. The sooner leap is warm on turns 4 and 5, and
  // leaves time to crawl back for turn 8. The later one is warm on turns 5 and 6.
  (index, merit) = each((5, 80 + 70 + 40), (6, 70 + 60))
  appraisal = weigh(with_way_in_at(index), :hatchling)[0]
  expect appraisal.tile.name() == "A1"
  expect appraisal.merit - misjudgment(0, appraisal.tile, :hatchling) == merit
}

test "the first two skills do misjudge, by up to nearly all of their haze" {
  skill = each(Skill.hatchling, Skill.forager)
  errors = tile.all_tiles.map(place => misjudgment(1, place, skill))
  expect errors.any(error => error < skill.haze / 4)
    and errors.any(error => error > skill.haze * 3 / 4)
}

test "each skill looks as far ahead as it's said to" {
  set_time_limit(120s)
  (skill, turns) = each((Skill.hatchling, 1), (Skill.forager, 2), (Skill.ancient, 8))
  position = game_after(3, List.filled(9, u8(1)))
  for appraisal in weigh(position, skill) {
    expect appraisal.merit - misjudgment(5, appraisal.tile, skill)
      == -plain_search(position.after(appraisal.tile), turns - 1)
  }

  // Here E6 is the best move only when looking exactly four turns each ahead.
  expect weigh(position, skill)[0].tile.name() == if skill == :ancient { "E6" } else { "G4" }
}

fn duel(seed: Seed, brass: Skill, steel: Skill) -> Outcome {
  var played = Game(seed)
  loop {
    if played.outcome() is some(outcome) { return outcome }
    skill = if played.mover() == :brass { brass } else { steel }
    expect played.play(weigh(played, skill)[0].tile)
  }
}

// How many of 20 games the stronger wins, with ten on each side.
fn wins(stronger: Skill, weaker: Skill) -> Int {
  var count = 0
  for seed in 1..=10 {
    if duel(seed, stronger, weaker) == :won(:brass) { count += 1 }
    if duel(seed, weaker, stronger) == :won(:steel) { count += 1 }
  }

  count
}

test "each skill wins most of its games against the one below" {
  set_time_limit(120s)
  expect wins(:forager, :hatchling) > 10
  expect wins(:ancient, :forager) > 10
}
