test "each real target has the key's mirror as its only answer" (seed: u32, level: Level) {
  puzzle = Puzzle.new(seed, level)
  expect puzzle.targets.size == 6
  for i, target in puzzle.targets {
    expect target.picture.is_presentable() and stands_out(target.picture, puzzle.targets[i + 1..])
    match target.answer {
      :real(mirror) => expect puzzle.master.answers(target.picture) == [mirror]
    }
  }
}
