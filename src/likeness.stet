// Decides whether two pictures look alike, by laying one on the other.
//
// Both are symmetric, so they're laid with their mirror lines together, and comparing right halves
// is enough. That leaves sliding one along the line, either way up. The tests try other angles too.
import ./geometry { Polygon }
import ./picture { Picture }

// A distance from the mirror, in tenths of a millimeter. No mirror is a border's width from a
// piece.
type Depth = Int where 0 <= it <= 600

// The stretch of a row that one color covers. A color has one convex piece, so it has one stretch.
data Span { near: Depth = 0, far: Depth = 0 } where near <= far

// A strip across the picture, one millimeter tall, with a span for each Color.
data Row { spans: [Span; 6] }

// A picture's right half, from top to bottom.
pub type Scan { rows: List<Row> }

fn span_across(shape: Polygon, y: F64) -> Span {
  var crossings = List<Depth>()
  for i, from in shape.corners {
    to = shape.corner_after(i)
    if (from.y <= y) != (to.y <= y) {
      x = from.toward(to, (y - from.y) / (to.y - from.y)).x
      crossings.push((10.0 * x).round().to_int(0, 600) else panic("a piece is inside the border"))
    }
  }

  [one, other, ..] = crossings else return Span {}
  Span { near: min(one, other), far: max(one, other) }
}

pub fn Scan.of(picture: Picture) -> Scan {
  (top, bottom) = picture.extent() else return Scan { rows: [] }
  var rows = List<Row>(), y = top + 0.5
  while y < bottom {
    var spans = [Span {}; 6]
    for piece in picture.half { spans[Int(piece.color)] = span_across(piece.shape, y) }
    rows.push(Row { spans })
    y += 1.0
  }

  Scan { rows }
}

fn Row.covered(self) -> Int { @spans.sum(span => span.far - span.near) }

fn Row.shared_with(self, other: Row) -> Int {
  var shared = 0
  for color, span in @spans {
    shared += max(
      min(span.far, other.spans[color].far) - max(span.near, other.spans[color].near),
      0,
    )
  }

  shared
}

// The area that has the same color in both, when row i of `a` lies on row i + shift of `b`.
spec fn common_area(a: [Row], b: [Row], shift: Int) -> Int {
  last = a.last() else return 0
  below = b.get(a.size - 1 + shift)
  common_area(a[..a.size - 1], b, shift)
    + if below is some(row) { last.shared_with(row) } else { 0 }
}

fn shared_area(a: [Row], b: [Row], shift: Int) -> Int {
  claim result == common_area(a, b, shift)

  var shared = 0
  for i, row in a {
    if b.get(i + shift) is some(below) { shared += row.shared_with(below) }
  }

  shared
}

pub type Percent = Int where 1 <= it <= 100

spec fn area(rows: [Row]) -> Int { rows.sum(row => row.covered()) }

spec fn match_at(a: [Row], b: [Row], shift: Int, percent: Int) -> Bool {
  100 * common_area(a, b, shift) >= percent * max(area(a), area(b))
}

fn can_slide_to_match(a: [Row], b: [Row], percent: Percent) -> Bool {
  // No slide is missed, however far it goes.
  claim result == any shift: Int { match_at(a, b, shift, percent) }

  larger = max(a.sum(row => row.covered()), b.sum(row => row.covered()))
  for shift in -a.size..b.size + 1 {
    invariant every tried in -a.size..shift { not match_at(a, b, tried, percent) }

    if 100 * shared_area(a, b, shift) >= percent * larger { return true }
  }

  false
}

proof fn covers_itself(rows: [Row], count: Int) {
  require 0 <= count <= rows.size
  claim common_area(rows[..count], rows, 0) == area(rows[..count]) and area(rows[..count]) >= 0

  if count > 0 { covers_itself(rows, count - 1) }
}

// Whether the two can be laid so that this much of the larger one has the same color in both.
pub fn look_alike(a: Scan, b: Scan, percent: Percent) -> Bool {
  claim result == any shift: Int {
    match_at(a.rows, b.rows, shift, percent) or match_at(a.rows, b.rows.reversed(), shift, percent)
  }

  // Whatever the measure, the same picture twice is never let through, even upside down.
  claim if a.rows == b.rows or a.rows == b.rows.reversed() { result }

  proof covers_itself(a.rows, a.rows.size)
  can_slide_to_match(a.rows, b.rows, percent)
    or can_slide_to_match(a.rows, b.rows.reversed(), percent)
}
