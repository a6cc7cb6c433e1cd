import ./helpers { at, crawl, game_after, hatchling, leap }

// Steel waits in a corner, where every one of its segments points off the edge.
fn with_steel_cornered(take brass: Snail, floor: Mineral) -> Game {
  Game.set_up(Seafloor.covered_in(floor), brass, hatchling(at(3, 0), [crawl(:east)]))
}

test "the moves are where the three marked segments lead, and not the fourth" {
  segments = [crawl(:north_east), crawl(:east), leap(:east), crawl(:west)]
  game = with_steel_cornered(hatchling(at(-1, 0), segments), crawl(:east))
  expect game.moves() == [at(0, -1), at(1, 0)]
}

test "segments that are alike give one move" {
  game = with_steel_cornered(hatchling(at(-3, 0), [crawl(:east)]), crawl(:east))
  expect game.moves() == [at(-2, 0)]
}

test "a snail that can move can't rest" {
  var game = with_steel_cornered(hatchling(at(-1, 0), [crawl(:west)]), crawl(:east))
  expect not game.play(at(-1, 0))
}

test "a snail that's blocked by the vent and its rival rests, grazes and scores" {
  brass = hatchling(at(-1, 0), [crawl(:east), leap(:east), crawl(:east)])
  steel = hatchling(at(1, 0), [crawl(:east)])
  var game = Game.set_up(Seafloor.covered_in(crawl(:west)), brass, steel)
  expect game.moves() == [at(-1, 0)]
  expect game.play(at(-1, 0))
  expect game.brass.warmth() == 1
  expect game.brass.shell.segments.last() == crawl(:west)
  expect game.floor.at(at(-1, 0)) == crawl(:north_west)
}

test "a seafloor has four crawls and two leaps for each heading" (seed: Seed, heading: Heading) {
  minerals = tile.all_tiles.map(place => Game(seed).floor.at(place))
  expect minerals.count(mineral => mineral == crawl(heading)) == 4
  expect minerals.count(mineral => mineral == leap(heading)) == 2
}

test "a seafloor's number always gives the same start" {
  // Saved games have only the number and the moves, so another way to deal would lose them.
  game = Game(9999)
  minerals = tile.all_tiles.map(place => game.floor.at(place))
  expect minerals.map(it => "{if it.gait == :leap { "L" } else { "" }}{Int(it.heading)}").join(" ")
    == "5 2 L5 L3 4 L3 4 L2 3 L2 4 5 3 L5 5 0 2 L0 4 L1 2 1 0 L4 L4 1 0 1 L0 5 0 3 L1 2 1 3"
  expect game.brass.shell.segments.map(it => it.heading.name).join(" ")
    == "north_west north_east east east west south_west south_east"
}

test "both snails can be beside the vent on their second turn" (seed: Seed) {
  var game = Game(seed)
  for place in [at(-2, 0), at(2, 0), at(-1, 0), at(1, 0)] { expect game.play(place) }
  expect (game.brass.warmth(), game.steel.warmth()) == (1, 1)
}

test "a game ends after twenty turns each, and takes no more moves" (seed: Seed, place: Tile) {
  expect game_after(seed, List.filled(39, u8(1))).outcome() is none

  var game = game_after(seed, List.filled(40, u8(1)))
  expect game.outcome() is not none
  expect game.brass.shell.segments.size == 27
  expect not game.play(place)
}

test "a move never lists a tile twice" (seed: Seed, picks: [u8]) {
  moves = game_after(seed, picks).moves()
  expect Set.of(moves).size == moves.size
}
