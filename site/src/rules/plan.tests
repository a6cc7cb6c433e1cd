import ./helpers { at, crawl, game_after, hatchling, leap }

fn facing(take brass: Snail, steel: Tile) -> Game {
  Game.set_up(Seafloor.covered_in(crawl(:east)), brass, hatchling(steel, [crawl(:east)]))
}

test "a planned meal becomes a planned move five steps later" {
  // The snail is stuck on the edge, and what it grazes there is its only way out.
  position = facing(hatchling(at(-3, 0), [crawl(:west)]), at(3, 0))
  rests = List.filled(5, at(-3, 0))
  expect Plan.along(position, :brass, rests[..4]).moves() == [at(-3, 0)]
  expect Plan.along(position, :brass, rests).moves() == [at(-2, 0)]
}

test "grazing a tile twice gives what has regrown there" {
  position = facing(hatchling(at(-3, 0), [crawl(:west)]), at(3, 0))
  plan = Plan.along(position, :brass, [at(-3, 0), at(-3, 0)])
  expect plan.steps.map(step => step.meal) == [crawl(:east), crawl(:south_east)]
}

test "the rival blocks the first step, and no later one" {
  position = facing(hatchling(at(-3, 0), [crawl(:east), leap(:east), crawl(:east)]), at(-1, 0))
  expect Plan(position, :brass).moves() == [at(-2, 0)]
  expect Plan.along(position, :brass, [at(-2, 0)]).moves() == [at(-1, 0)]
}

test "a route is cut at its first step that can't be taken" {
  position = facing(hatchling(at(-3, 0), [crawl(:east)]), at(3, 0))
  expect Plan.along(position, :brass, [at(-2, 0), at(1, 1), at(-1, 0)]).route() == [at(-2, 0)]
}

test "a plan stops at the end of the game" {
  expect Plan(game_after(7, List.filled(34, u8(0))), :brass).completed().steps.size == 3
}

// Tries all 6,561 ways to pick one of three moves at each step. Returns the most warm steps, and
// the best outlook that a route with so many leaves.
fn best_of_all_routes(start: Plan) -> (Int, Int) {
  var best = (0, 0)
  for code in 0..3.pow(horizon) {
    var plan = copy start, rest = code
    while not plan.is_full() {
      expect plan.extend(plan.moves()[rest % 3 % plan.moves().size])
      rest /= 3
    }

    best = max(best, (plan.warm_steps(), foresight.outlook(plan.snail)))
  }

  best
}

test "no route is warmer than the suggested one, or as warm with a better shell" {
  (seed, turns) = each((1, 0), (2, 6), (3, 12), (4, 20), (5, 30))
  start = Plan(game_after(seed, List.filled(turns, u8(1))), :brass)
  suggested = start.completed()
  expect (suggested.warm_steps(), foresight.outlook(suggested.snail)) == best_of_all_routes(start)
}

test "a suggestion keeps the steps that were already planned" {
  plan = Plan.along(Game(1), :brass, [at(-2, 0), at(-1, 0)]).completed()
  expect plan.route()[..2] == [at(-2, 0), at(-1, 0)] and plan.steps.size == horizon
}

test "a mover that can leave its tile doesn't block the side that's waiting" {
  // Brass is to move, so it may have left D5 by the time that Steel gets there.
  position = Game.set_up(
    Seafloor.covered_in(crawl(:east)),
    hatchling(at(1, 0), [crawl(:south_east)]),
    hatchling(at(2, 0), [crawl(:west)]),
  )
  expect Plan(position, :steel).moves() == [at(1, 0)]
}
