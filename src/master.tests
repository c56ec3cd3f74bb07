import random
import ./blocks { block, seen_at }

fn sample() -> Master {
  var rng = random.new(1)
  Master.new(Figure.random(4, edit rng), Border { mark_count: 8 })
}

test "each mirror is an answer to its own view" {
  master = sample()
  for mirror in master.border.mirrors() {
    expect master.answers(view(master.figure, master.border, mirror)).has(mirror)
  }
}

test "a blank picture has many answers, and a foreign one has none" {
  blank_answers = sample().answers(seen_at(0.0, []))
  for from in 1..9 { expect blank_answers.has(Mirror { from, to: from % 8 + 1 }) }
  expect sample().answers(seen_at(0.0, [block(:red, 0.0, 0.0, 30.0, 40.0)])) == []
}
