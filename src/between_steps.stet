// Why no slide by a fraction of a step does better than the whole steps on either side of it.
part of likeness

proof fn length_between_steps(a: Span, b: Span, steps: Int, extra: Int, parts: Int) {
  require 0 <= extra < parts
  claim common_length(a, b, parts * steps + extra, parts)
    == (parts - extra) * common_length(a, b, steps, 1) + extra * common_length(a, b, steps + 1, 1)
}

// Spans end on whole steps, so the common area changes evenly from one step to the next.
proof fn area_between_steps(a: [Span], b: [Span], steps: Int, extra: Int, parts: Int) {
  require 0 <= extra < parts
  claim fine_area(a, b, parts * steps + extra, parts)
    == (parts - extra) * common_area(a, b, steps) + extra * common_area(a, b, steps + 1)

  if a.last() is some(last) {
    area_between_steps(a[..a.size - 1], b, steps, extra, parts)
    if b.get(a.size - 1) is some(below) { length_between_steps(last, below, steps, extra, parts) }
  }
}

proof fn whole_steps_are_enough(a: [Span], b: [Span], shift: Int, parts: Int, goal: Int) {
  require parts > 0

  spec steps = shift.floor_div(parts)
  claim if 100 * fine_area(a, b, shift, parts) >= goal * parts {
    100 * max(common_area(a, b, steps), common_area(a, b, steps + 1)) >= goal
  }

  extra = shift - parts * steps
  area_between_steps(a, b, steps, extra, parts)
}
