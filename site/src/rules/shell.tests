const filler = Mineral { heading: :east }

test "a meal is marked five, six and seven turns after it's grazed" {
  meal = Mineral { heading: :west, gait: :leap }
  var shell = Shell(List.filled(hatchling_size, filler))
  shell.grow(meal)

  var turns = List<Int>()
  for _ in 0..20 {
    if shell.marked().has(meal) { turns.push(shell.turn()) }
    shell.grow(filler)
  }

  expect turns == [6, 7, 8]
}

expect season_of(0) == Season { first: 1, last: 1 }
expect season_of(7) == Season { first: 6, last: 8 }
expect season_of(21) == Season { first: 20, last: 20 }
expect season_of(22) is none
