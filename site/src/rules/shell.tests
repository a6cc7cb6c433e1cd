const filler = Mineral { heading: :east }

test "a meal is marked five, six and seven turns after it's grazed" {
  meal = Mineral { heading: :west, gait: :leap }
  var shell = Shell(List.filled(hatchling_size, filler))
  shell.grow(meal)

  var turns = List<Int>()
  for _ in 0..20 {
    if shell.marked().has(meal) { turns.push(shell.turn()) }
    shell.grow(filler)
  }

  expect turns == [6, 7, 8]
}
