test "five targets have one answer each, and the impostor has none" (seed: u32, level: Level) {
  set_time_limit(120s)
  puzzle = Puzzle.new(seed, level)
  expect puzzle.targets.size == 6
  expect puzzle.targets.count(target => target.answer is :impostor(_)) == 1
  for i, target in puzzle.targets {
    expect target.picture.is_presentable() and stands_out(target.picture, puzzle.targets[i + 1..])
    match target.answer {
      :real(mirror) => expect puzzle.master.answers(target.picture) == [mirror]
      :impostor(_) => expect puzzle.master.answers(target.picture) == []
    }
  }
}

test "the impostor turns up on every card, and is made by either trick" {
  set_time_limit(120s)
  var slots = Set<Int>(), changed_piece_counts = Set<Int>()
  for seed in 0..24 {
    for slot, target in Puzzle.new(u32(seed), :medium).targets {
      if target.answer is :impostor(change) {
        slots.add(slot)
        changed_piece_counts.add(change.colors().size)
      }
    }
  }

  expect slots == Set.of([0, 1, 2, 3, 4, 5]) and changed_piece_counts == Set.of([1, 2])
}

test "an impostor with its colors put back has no real target's build" (seed: u32, level: Level) {
  set_time_limit(120s)
  targets = Puzzle.new(seed, level).targets
  var builds = Set<List<Role>>()
  for target in targets {
    var build = target.picture.build()
    if target.answer is :impostor(:swapped(one, other)) { build.swap(Int(one), Int(other)) }
    builds.add(build)
  }

  expect builds.size == targets.size
}
