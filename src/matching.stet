// The steps that lead to the claims on `look_alike`.
part of likeness

// It's enough to slide `a` over `b` by whole steps, which is all that `look_alike` does.
proof fn whole_steps_decide(a: Scan, b: Scan, percent: Percent) {
  claim can_match(a, b, percent) == any shift: Int { match_at(a, b, percent, shift, 1) }

  spec goal = percent * max(a.area, b.area)
  spec is_found = any shift: Int { match_at(a, b, percent, shift, 1) }

  // No match is missed between two steps, at any fraction of the way.
  prove every shift: Int, parts: Int {
    if parts > 0 and match_at(a, b, percent, shift, parts) { is_found }
  } by {
    whole_steps_are_enough(a.spans, b.spans, shift, parts, goal)
    whole_steps_are_enough(a.spans, upside_down(b.spans), shift, parts, goal)
  }

  // Nor does it matter which of the two lies on top.
  prove every shift: Int, parts: Int {
    if parts > 0 and match_at(b, a, percent, shift, parts) { is_found }
  } by {
    either_can_slide(a.spans, b.spans, shift, parts)
    whole_steps_are_enough(a.spans, b.spans, -shift, parts, goal)
    whole_steps_are_enough(a.spans, upside_down(b.spans), shift, parts, goal)
  }
}

proof fn covers_itself(spans: [Span], count: Int) {
  require 0 <= count <= spans.size
  claim common_area(spans[..count], spans, 0) == spans[..count].sum(span => span.length())

  if count > 0 { covers_itself(spans, count - 1) }
}
