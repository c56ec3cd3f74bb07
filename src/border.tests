const clock: Border = Border { mark_count: 12 }

expect clock.mirrors().size == 132
expect clock.position(3).minus(Point { x: 30.0, y: 0.0 }).length() < 1e-9
expect clock.viewpoint(Mirror { from: 12, to: 6 }) == 3
expect clock.viewpoint(Mirror { from: 6, to: 12 }) == 9
expect clock.viewpoint(Mirror { from: 10, to: 2 }) == 12
expect clock.viewpoint(Mirror { from: 12, to: 1 }) is none

test "every mirror stands on its two marks, and faces its viewpoint" {
  border = Border { mark_count: each(4..17) }
  for mirror in border.mirrors() {
    stand = border.stand(mirror)
    expect stand.locate(border.position(mirror.from)).x.abs() < 1e-9
    expect stand.locate(border.position(mirror.to)).x.abs() < 1e-9
    if border.viewpoint(mirror) is some(mark) { expect stand.locate(border.position(mark)).x > 1.0 }
  }
}

expect clock.run_in_front(Mirror { from: 12, to: 6 }) == Run { first: 1, last: 5 }
expect clock.run_in_front(Mirror { from: 6, to: 1 }) == Run { first: 7, last: 12 }
expect clock.run_in_front(Mirror { from: 10, to: 3 }) == Run { first: 11, last: 2 }
expect clock.run_in_front(Mirror { from: 12, to: 1 }) is none

test "a mirror's run has just the marks that are in front of its glass" {
  border = Border { mark_count: each(4..17) }
  for mirror in border.mirrors() {
    var walked = Set<Int>()
    if border.run_in_front(mirror) is some(run) {
      var mark = run.first
      while walked.add(mark) and mark != run.last { mark = mark % border.mark_count + 1 }
    }

    for mark in 1..=border.mark_count {
      expect walked.has(mark) == (border.stand(mirror).locate(border.position(mark)).x > 1e-9)
    }
  }
}
