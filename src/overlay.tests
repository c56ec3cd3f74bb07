// Measures the match between two symmetric pictures exactly, by intersecting their polygons. Like
// the solver, it uses none of the program's code. A picture is given as its right half.
import ./layout { Shape }
import ./pocket_mirror { PocketMirror }
import ./printer { Spot }

// Twice the area of the triangle, in square millimeters. It's positive if the spot is on one side
// of the line, and negative on the other.
fn cross_product(from: Spot, to: Spot, spot: Spot) -> F64 {
  (to.x - from.x) * (spot.y - from.y) - (to.y - from.y) * (spot.x - from.x)
}

// Positive if the inside is on the positive side of each edge.
fn signed_area(corners: [Spot]) -> F64 {
  var doubled = 0.0
  for i in 2..corners.size {
    doubled += cross_product(corners[0], corners[i - 1], corners[i])
  }

  doubled / 2.0
}

pub fn area(shapes: [Shape]) -> F64 { shapes.sum(shape => signed_area(shape.corners).abs()) }

// The part of a polygon that's on the positive side of a line.
pub fn clipped(corners: [Spot], from: Spot, to: Spot) -> List<Spot> {
  var kept = List<Spot>(), a = corners.last() else return []
  var a_side = cross_product(from, to, a)
  for b in corners {
    b_side = cross_product(from, to, b)
    if a_side * b_side < 0.0 {
      share = a_side / (a_side - b_side)
      kept.push(Spot { x: a.x + share * (b.x - a.x), y: a.y + share * (b.y - a.y) })
    }

    if b_side >= 0.0 { kept.push(b) }
    a = b
    a_side = b_side
  }

  kept
}

// What's on one side of a line, turned so that it's to the right of x = 0.
pub fn in_front(shapes: [Shape], from: Spot, to: Spot) -> List<Shape> {
  length = (to.x - from.x).hypot(to.y - from.y)
  square_to = Spot { x: from.x + to.y - from.y, y: from.y - to.x + from.x }
  shapes
    .map(shape => Shape {
      ink: shape.ink,
      corners: clipped(shape.corners, from, to).map(spot => Spot {
        x: cross_product(from, to, spot) / length,
        y: cross_product(from, square_to, spot) / length,
      }),
    })
    .filter(shape => shape.corners.size >= 3)
}

// The half of its picture that's in front of the mirror.
pub fn seen_in(mirror: PocketMirror, shapes: [Shape]) -> List<Shape> {
  in_front(shapes, mirror.from.spot, mirror.to.spot)
}

pub fn right_half(card: [Shape]) -> List<Shape> {
  in_front(card, Spot { x: 0.0, y: 0.0 }, Spot { x: 0.0, y: -1.0 })
}

// The area in both polygons, once `moving` has slid down. `fixed` has to be convex.
pub fn intersection(fixed: [Spot], moving: [Spot], slide: F64 = 0.0) -> F64 {
  is_positive = signed_area(fixed) > 0.0
  var left = moving.map(spot => Spot { x: spot.x, y: spot.y + slide }), a = fixed[fixed.size - 1]
  for b in fixed {
    left = if is_positive { clipped(left, a, b) } else { clipped(left, b, a) }
    a = b
  }

  signed_area(left).abs()
}

// How far each corner has to slide down to meet each edge that's in its way. An edge counts as a
// hair longer than it is, so that rounding lets no corner past its end.
fn meetings(corners: [Spot], outline: [Spot]) -> List<F64> {
  var slides = List<F64>(), a = outline[outline.size - 1]
  for b in outline {
    for corner in corners {
      share = (corner.x - a.x) / (b.x - a.x)
      if -1e-9 <= share <= 1.0 + 1e-9 { slides.push(a.y + share * (b.y - a.y) - corner.y) }
    }

    a = b
  }

  slides
}

// Until the next corner meets an edge, the common area is a parabola in the slide. So it's greatest
// at one of those meetings, or at the top of a parabola between two of them.
fn most_in_common(fixed: [Shape], moving: [Shape]) -> F64 {
  var pairs = List<(List<Spot>, List<Spot>)>(), slides = List<F64>()
  for one in fixed {
    for other in moving.filter(shape => shape.ink == one.ink) {
      pairs.push((one.corners, other.corners))
      slides.append(meetings(other.corners, one.corners))
      slides.append(meetings(one.corners, other.corners).map(slide => -slide))
    }
  }

  slides.sort_by(slide => slide)
  var most = 0.0, start = 0.0
  for i in 1..slides.size {
    middle = common_area(pairs, (slides[i - 1] + slides[i]) / 2.0)
    end = common_area(pairs, slides[i])
    most = max(most, parabola_top(start, middle, end))
    start = end
  }

  most
}

fn common_area(pairs: [(List<Spot>, List<Spot>)], slide: F64) -> F64 {
  pairs.sum(pair => intersection(pair.0, pair.1, slide))
}

// The highest point of the arc through three evenly spaced heights.
fn parabola_top(start: F64, middle: F64, end: F64) -> F64 {
  slope = (end - start) / 2.0
  bend = 2.0 * middle - start - end
  if slope.abs() < bend { middle + slope * slope / (2.0 * bend) } else { max(start, end) }
}

// The area that has the same color in both, as a percentage of the larger, with their mirror lines
// together, either way up, and at the best slide.
pub fn match_percent(a: [Shape], b: [Shape]) -> F64 {
  upside_down = b.map(shape => Shape {
    ink: shape.ink,
    corners: shape.corners.map(spot => Spot { x: spot.x, y: -spot.y }),
  })

  100.0 * max(most_in_common(a, b), most_in_common(a, upside_down)) / max(area(a), area(b))
}

// Most pairs don't have enough of the same inks to be worth sliding.
pub fn reaches(a: [Shape], b: [Shape], percent: F64) -> Bool {
  same_ink = a.sum(one => min(area([one]), area(b.filter(other => other.ink == one.ink))))
  100.0 * same_ink >= percent * max(area(a), area(b)) and match_percent(a, b) >= percent
}

fn polygon(ink: Str, corners: [(F64, F64)]) -> Shape {
  Shape { ink, corners: corners.map(((x, y)) => Spot { x, y }) }
}

test "the best slide is found, even where no corner meets an edge" {
  // Two wedges that point at each other have a diamond in common, which is half of either.
  outward = polygon("red", [(0.0, 0.0), (8.0, 4.0), (0.0, 8.0)])
  inward = polygon("red", [(8.0, 20.3), (0.0, 24.3), (8.0, 28.3)])
  expect match_percent([outward], [inward]).is_near(50.0, 1e-9)
  expect reaches([outward], [inward], 49.99) and not reaches([outward], [inward], 50.01)

  // Sliding up by s, these share a strip 2 mm tall less corners of s² / 2 and (2 - s)² / 2.
  slanted = polygon("red", [(0.0, 0.0), (4.0, 4.0), (4.0, 6.0), (0.0, 2.0)])
  box = polygon("red", [(0.0, 0.0), (4.0, 0.0), (4.0, 4.0), (0.0, 4.0)])
  expect match_percent([slanted], [box]).is_near(100.0 * 7.0 / 16.0, 1e-9)
}

test "a picture matches itself upside down, and nothing of another ink" {
  wedge = polygon("red", [(0.0, 0.0), (8.0, 0.0), (0.0, 6.0)])
  turned = polygon("red", [(0.0, 9.1), (8.0, 9.1), (0.0, 3.1)])
  expect match_percent([wedge], [turned]).is_near(100.0, 1e-9)
  expect match_percent([wedge], [Shape { ..wedge, ink: "green" }]) == 0.0
}
