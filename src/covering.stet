// What it means for a scan to cover its picture, and why it does, though it only looks at where
// edges enter and leave its columns.
part of likeness

// This file has numbers of its own, so that a slip in the code's can't change what's claimed.
// A column has a span for each of the six colors.
const spans_per_column = 6

// A scan covers 60 mm, the border's width: out from the mirror, and each way along it.
const reach_in_columns = 600
const reach_x = 600.0
const reach_y = 6000.0

// In this file, a point's x is in columns of 0.1 mm, and its y is in steps of 0.01 mm.
spec fn on_scan(corner: Point) -> Point { Point { x: 10.0 * corner.x, y: 100.0 * corner.y } }

// Whether the edge runs over this x. That leaves out one that's upright but for rounding, and one
// that's more than a border's width away.
spec fn runs_over(left: Point, right: Point, x: F64) -> Bool {
  0.0 <= left.x <= x < right.x <= reach_x
    and right.x - left.x >= 1e-12
    and left.y.abs() <= reach_y
    and right.y.abs() <= reach_y
}

spec fn height_at(left: Point, right: Point, x: F64) -> F64 {
  left.y + (right.y - left.y) / (right.x - left.x) * (x - left.x)
}

spec fn is_on_edge(left: Point, right: Point, x: F64, y: F64) -> Bool {
  runs_over(left, right, x) and y == height_at(left, right, x)
}

spec fn is_on_side(shape: Polygon, i: Int, x: F64, y: F64) -> Bool {
  require 0 <= i < shape.corners.size

  from = on_scan(shape.corners[i])
  to = on_scan(shape.corners[(i + 1) % shape.corners.size])
  is_on_edge(from, to, x, y) or is_on_edge(to, from, x, y)
}

spec fn is_on_outline(shape: Polygon, x: F64, y: F64) -> Bool {
  any i in 0..shape.corners.size { is_on_side(shape, i, x, y) }
}

// A point is inside a convex shape if the outline passes both above it and below it.
spec fn is_inside(shape: Polygon, x: F64, y: F64) -> Bool {
  any above: F64, below: F64 {
    above <= y <= below and is_on_outline(shape, x, above) and is_on_outline(shape, x, below)
  }
}

spec fn is_in_column(x: F64, column: Int) -> Bool {
  0 <= column < reach_in_columns and F64(column) <= x < F64(column + 1)
}

// A millionth of a step is allowed for the rounding of floats.
spec fn Span.reaches(self, y: F64) -> Bool { F64(@top) - 1e-6 <= y <= F64(@bottom) + 1e-6 }

spec fn has_color_at(spans: [Span], color: Color, x: F64, y: F64) -> Bool {
  any column in 0..reach_in_columns {
    is_in_column(x, column)
      and spans.get(spans_per_column * column + Int(color)) is some(span)
      and span.reaches(y)
  }
}

spec fn has_only_grown(before: [Span], after: [Span]) -> Bool {
  before.size <= after.size
    and every i, span in before { after[i].top <= span.top and span.bottom <= after[i].bottom }
}

// The spans cover this many of the piece's sides.
spec fn has_sides(spans: [Span], piece: Piece, count: Int) -> Bool {
  every i in 0..min(count, piece.shape.corners.size) {
    every x: F64, y: F64 {
      if is_on_side(piece.shape, i, x, y) { has_color_at(spans, piece.color, x, y) }
    }
  }
}

proof fn longer_span_reaches(short: Span, long: Span, y: F64) {
  claim if long.top <= short.top and short.bottom <= long.bottom and short.reaches(y) {
    long.reaches(y)
  }
}

proof fn growing_keeps_colors(before: [Span], after: [Span]) {
  require has_only_grown(before, after)
  claim every color: Color, x: F64, y: F64 {
    if has_color_at(before, color, x, y) { has_color_at(after, color, x, y) }
  }

  prove every i, span in before {
    every y: F64 {
      if span.reaches(y) { after[i].reaches(y) }
    }
  } by {
    longer_span_reaches(span, after[i], y)
  }
}

proof fn edge_meets_its_ends(left: Point, right: Point, x: F64) {
  require runs_over(left, right, x)
  claim (height_at(left, right, left.x) - left.y).abs() <= 1e-9
  claim (height_at(left, right, right.x) - right.y).abs() <= 1e-9
}

spec fn is_between(one: F64, y: F64, other: F64) -> Bool { one <= y <= other or other <= y <= one }

// No edge that `runs_over` allows is as steep as 1e17: it rises 12,000 at most, in 1e-12 or more.
proof fn line_keeps_order(left: Point, slope: F64, a: F64, b: F64) {
  require 0.0 <= left.x <= reach_x, left.y.abs() <= reach_y, slope.abs() <= 1e17
  require 0.0 <= a <= b <= reach_x
  claim if slope >= 0.0 {
    left.y + slope * (a - left.x) <= left.y + slope * (b - left.x)
  }

  claim if slope <= 0.0 {
    left.y + slope * (a - left.x) >= left.y + slope * (b - left.x)
  }
}

proof fn edge_never_turns_back(left: Point, right: Point, from: F64, x: F64, to: F64) {
  require runs_over(left, right, x), 0.0 <= from <= x <= to <= reach_x
  claim is_between(
    height_at(left, right, from),
    height_at(left, right, x),
    height_at(left, right, to),
  )

  slope = (right.y - left.y) / (right.x - left.x)
  line_keeps_order(left, slope, from, x)
  line_keeps_order(left, slope, x, to)
}

spec fn Span.encloses(self, y: F64) -> Bool { F64(@top) <= y <= F64(@bottom) }

proof fn reaches_nearby(span: Span, enclosed: F64, y: F64) {
  require span.encloses(enclosed), (y - enclosed).abs() <= 1e-9
  claim span.reaches(y)
}

// An edge enters a column at its own left end or at the column's, and leaves it likewise.
proof fn ends_are_enough(span: Span, left: Point, right: Point, column: Int, x: F64, y: F64) {
  require is_on_edge(left, right, x, y), is_in_column(x, column)
  require span.encloses(left.y) or span.encloses(height_at(left, right, F64(column)))
  require span.encloses(right.y) or span.encloses(height_at(left, right, F64(column + 1)))
  claim span.reaches(y)

  edge_meets_its_ends(left, right, x)
  if span.encloses(left.y) { reaches_nearby(span, left.y, height_at(left, right, left.x)) }
  if span.encloses(right.y) {
    reaches_nearby(span, right.y, height_at(left, right, right.x))
  }

  from = if span.encloses(left.y) { left.x } else { F64(column) }
  to = if span.encloses(right.y) { right.x } else { F64(column + 1) }
  prove span.reaches(height_at(left, right, from))
  prove span.reaches(height_at(left, right, to))
  edge_never_turns_back(left, right, from, x, to)
}

// A span has no gaps, so it covers all that's between two sides.
proof fn sides_are_enough(spans: [Span], piece: Piece, x: F64, y: F64) {
  require has_sides(spans, piece, piece.shape.corners.size)
  claim if is_inside(piece.shape, x, y) { has_color_at(spans, piece.color, x, y) }
}

// The claim on Scan.of would say nothing if `is_inside` were never true.
pub proof fn a_block_has_an_inside() {
  spec block = Polygon {
    corners: [
      Point { x: 0.0, y: 0.0 },
      Point { x: 2.0, y: 0.0 },
      Point { x: 2.0, y: 1.0 },
      Point { x: 0.0, y: 1.0 },
    ],
  }

  claim is_inside(block, 10.0, 50.0)

  prove is_on_side(block, 0, 10.0, 0.0) and is_on_side(block, 2, 10.0, 100.0)
}
