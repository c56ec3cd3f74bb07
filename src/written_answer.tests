const clock: Border = Border { mark_count: 12 }

test "a line's two sides are written with the same ends, and other marks to look from" {
  ends = Ends { from: 2, to: 8 }
  expect WrittenAnswer.of(clock, Mirror { from: 2, to: 8 })
    == WrittenAnswer { ends, look_from: 5, run: Run { first: 3, last: 7 } }
  expect WrittenAnswer.of(clock, Mirror { from: 8, to: 2 })
    == WrittenAnswer { ends, look_from: 11, run: Run { first: 9, last: 1 } }
}
