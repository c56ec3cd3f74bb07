// Decides whether two pictures look alike, by laying one on the other.
//
// Both are symmetric, so they're laid with their mirror lines together, and comparing right halves
// is enough. That leaves sliding one along the line, either way up. The tests try other angles too.
//
// A scan covers a little more than its picture, and never less. So a match may be overrated, by
// about a point, but it's never missed.
//
// Other modules rely on one claim, that `look_alike` gives `can_match`. The claims on `Scan.of`,
// whose terms are in covering.stet, tie a scan to its picture. The claims on private functions, and
// all of the other parts, are steps toward those.
part between_steps, covering, either_order, matching

import ./figure { Color, Piece, total_area }
import ./geometry { Point, Polygon }
import ./picture { Picture }

// A picture is cut into columns that run along the mirror, and they're measured in steps.
const columns_per_mm = 10.0
const steps_per_mm = 100.0

// No piece is farther from its mirror, or along it from the middle, than the border's width of
// 60 mm. These are that width in columns and in steps.
const max_column = 600
const max_step = 6000

// A place along the mirror, in steps.
type Step = Int where -max_step <= it <= max_step

// The stretch of a column that one color reaches. A color has one convex piece, so it has one
// stretch. It's empty unless the top is above the bottom.
data Span { top: Step = max_step, bottom: Step = -max_step }

// A picture's right half. It has a span for each Color in each column, from the mirror outward.
// The area is the picture's own, in steps of one column, and not that of the spans.
pub type Scan { spans: List<Span>, area: Size } where area <= spans.sum(span => span.length())

fn Span.length(self) -> Int { max(@bottom - @top, 0) }

// Whether the span has the step that runs from `step` to the next.
spec fn Span.has(self, step: Int) -> Bool { @top <= step < @bottom }

fn to_step(whole: F64) -> Step {
  whole.to_int(-max_step, max_step) else panic("a piece is inside the border")
}

fn to_column(whole: F64) -> Size {
  whole.to_int(0, max_column) else panic("a piece is inside the border")
}

fn Span.stretch(edit self, one: F64, other: F64) {
  claim @encloses(one) and @encloses(other)
  claim @top <= old @top and old @bottom <= @bottom

  @top = min(@top, to_step(min(one, other).floor()))
  @bottom = max(@bottom, to_step(max(one, other).ceil()))
}

// Stretches the color's spans over an edge, in each column that it crosses.
fn cover(edit spans: List<Span>, color: Color, left: Point, right: Point) {
  claim every x: F64, y: F64 {
    if is_on_edge(left, right, x, y) { has_color_at(spans, color, x, y) }
  }

  claim has_only_grown(old spans, spans)

  end = to_column(right.x.ceil())
  spans.grow_to(end * Color.all.size, Span {})
  slope = (right.y - left.y) / (right.x - left.x)
  var enters = left.y
  for column in to_column(left.x.floor())..end {
    invariant has_only_grown(old spans, spans)
    invariant every x: F64, y: F64 {
      if is_on_edge(left, right, x, y) and x < F64(column) { has_color_at(spans, color, x, y) }
    }

    invariant column >= end
      or identical(enters, left.y)
      or identical(enters, height_at(left, right, F64(column)))

    spec before = spans
    leaves = if column + 1 == end { right.y } else { left.y + slope * (F64(column + 1) - left.x) }
    spans[column * Color.all.size + Int(color)].stretch(enters, leaves)
    prove has_only_grown(before, spans)
    proof growing_keeps_colors(before, spans)
    prove every x: F64, y: F64 {
      if is_on_edge(left, right, x, y) and is_in_column(x, column) {
        has_color_at(spans, color, x, y)
      }
    } by {
      ends_are_enough(spans[spans_per_column * column + Int(color)], left, right, column, x, y)
    }

    enters = leaves
  }
}

fn area_in_steps(picture: Picture) -> Size {
  claim F64(result) <= columns_per_mm * steps_per_mm * total_area(picture.half)

  area = columns_per_mm * steps_per_mm * total_area(picture.half)
  area.floor().to_int() else panic("a piece is inside the border")
}

pub fn Scan.of(picture: Picture) -> Scan {
  // The scan covers the picture: each point of a piece is in a span of that piece's color.
  claim every piece in picture.half {
    every x: F64, y: F64 {
      if is_inside(piece.shape, x, y) { has_color_at(result.spans, piece.color, x, y) }
    }
  }

  // A match is measured over no more than the picture's own area.
  claim F64(result.area) <= columns_per_mm * steps_per_mm * total_area(picture.half)

  var spans = List<Span>()
  for at, piece in picture.half {
    corners = piece.shape.corners.map(p => Point { x: columns_per_mm * p.x, y: steps_per_mm * p.y })
    for i, from in corners {
      invariant every done in picture.half[..at] { has_sides(spans, done, done.shape.corners.size) }
      invariant has_sides(spans, piece, i)

      spec before = spans
      to = corners[(i + 1) % corners.size]
      if from.x < to.x { cover(edit spans, piece.color, from, to) }
      if to.x < from.x { cover(edit spans, piece.color, to, from) }
      proof growing_keeps_colors(before, spans)
    }
  }

  prove every piece in picture.half {
    every x: F64, y: F64 {
      if is_inside(piece.shape, x, y) { has_color_at(spans, piece.color, x, y) }
    }
  } by {
    sides_are_enough(spans, piece, x, y)
  }

  Scan { spans, area: area_in_steps(picture) }
}

fn upside_down(spans: [Span]) -> List<Span> {
  // Each color stays in its column, and reaches just the places opposite to those that it did.
  claim result.size == spans.size
  claim every i, span in spans {
    every step: Int { result[i].has(step) == span.has(-step - 1) }
  }

  spans.map(span => Span { top: -span.bottom, bottom: -span.top })
}

// The length that's in both, when this one has slid down by `shift` steps.
fn Span.shared_with(self, other: Span, shift: Int) -> Int {
  max(min(@bottom + shift, other.bottom) - max(@top + shift, other.top), 0)
}

spec fn common_length(a: Span, b: Span, shift: Int, parts: Int) -> Int {
  max(
    min(parts * a.bottom + shift, parts * b.bottom) - max(parts * a.top + shift, parts * b.top),
    0,
  )
}

// The area that has the same color in both, when `a` has slid down by `shift`. To slide by a
// fraction of a step, cut each step into `parts`. The shift and the area are then counted in those.
spec fn fine_area(a: [Span], b: [Span], shift: Int, parts: Int) -> Int {
  last = a.last() else return 0
  below = b.get(a.size - 1)
  fine_area(a[..a.size - 1], b, shift, parts)
    + if below is some(span) { common_length(last, span, shift, parts) } else { 0 }
}

spec fn common_area(a: [Span], b: [Span], shift: Int) -> Int { fine_area(a, b, shift, 1) }

fn shared_area(a: [Span], b: [Span], shift: Int) -> Int {
  claim result == common_area(a, b, shift)

  var shared = 0
  for i, span in a {
    if b.get(i) is some(below) { shared += span.shared_with(below, shift) }
  }

  shared
}

// The most that two scans could share if each span could slide by itself, and the most that one
// step of a slide can add to what they do share.
data Prospect { at_best: Size, gain_per_step: Size }

fn Prospect.of(a: [Span], b: [Span]) -> Prospect {
  claim every shift: Int { common_area(a, b, shift) <= result.at_best }
  claim every from: Int, to: Int {
    if from <= to {
      common_area(a, b, to) <= common_area(a, b, from) + result.gain_per_step * (to - from)
    }
  }

  var at_best = 0, gain_per_step = 0
  for i, span in a {
    below = b.get(i) else continue
    shorter = min(span.length(), below.length())
    at_best += shorter
    if shorter > 0 { gain_per_step += 1 }
  }

  Prospect { at_best, gain_per_step }
}

fn can_slide_to_share(a: [Span], b: [Span], wanted: Size) -> Bool {
  // No slide is missed, however far it goes.
  claim result == any shift: Int { common_area(a, b, shift) >= wanted }

  prospect = Prospect.of(a, b)
  if prospect.at_best < wanted { return false }

  var shift = -2 * max_step
  while shift < 2 * max_step {
    invariant every tried in -2 * max_step..shift { common_area(a, b, tried) < wanted }

    missing = wanted - shared_area(a, b, shift)
    if missing <= 0 { return true }

    // No shorter slide could make up what's missing.
    shift += missing.ceil_div(prospect.gain_per_step)
  }

  false
}

pub type Percent = Int where 1 <= it <= 100

spec fn match_at(a: Scan, b: Scan, percent: Int, shift: Int, parts: Int) -> Bool {
  upright = fine_area(a.spans, b.spans, shift, parts)
  turned = fine_area(a.spans, upside_down(b.spans), shift, parts)
  100 * max(upright, turned) >= percent * max(a.area, b.area) * parts
}

// Whether this much of the larger can have the same color in both, with either one on top, either
// way up, and after any slide at all.
pub spec fn can_match(a: Scan, b: Scan, percent: Int) -> Bool {
  opaque
  any shift: Int, parts: Int {
    parts > 0 and (match_at(a, b, percent, shift, parts) or match_at(b, a, percent, shift, parts))
  }
}

// Whether the two can be laid so that this much of the larger one has the same color in both.
pub fn look_alike(a: Scan, b: Scan, percent: Percent) -> Bool {
  // Callers rely on this. No match is missed, at any slide, either way up or with either on top.
  claim result == can_match(a, b, percent)

  // This checks `can_match` itself: the same picture twice always matches, even upside down.
  claim if a.area == b.area and (a.spans == b.spans or a.spans == upside_down(b.spans)) { result }

  proof whole_steps_decide(a, b, percent)
  proof covers_itself(a.spans, a.spans.size)
  wanted = (percent * max(a.area, b.area)).ceil_div(100)
  can_slide_to_share(a.spans, b.spans, wanted)
    or can_slide_to_share(a.spans, upside_down(b.spans), wanted)
}
