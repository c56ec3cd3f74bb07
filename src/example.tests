test "an example has the ends of picture A's mirror, smaller first, and a dot to look from" {
  expect Example.of(Puzzle.new(455, :easy)) == Example { from: 2, to: 6, look_from: 4 }
  expect Example.of(Puzzle.new(455, :medium)) == Example { from: 5, to: 10, look_from: 1 }
  expect Example.of(Puzzle.new(31, :hard)) == Example { from: 1, to: 8, look_from: 12 }
}

test "there's no example if picture A is the impostor" {
  for puzzle in [Puzzle.new(2, :easy), Puzzle.new(9, :medium), Puzzle.new(2, :hard)] {
    expect puzzle.targets[0].answer is :impostor(_) and Example.of(puzzle) is none
  }
}
