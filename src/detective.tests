// Finds out whether what a key says of its impostor is true, from the printed shapes alone.
import ./layout { Shape }
import ./overlay
import ./pocket_mirror
import ./printer { Spot }
import ./reader { Sheet }

// What a person would call each ink. This is kept apart from the program's own table on purpose.
const color_names: [(Str, Str)] = [
  ("#ffe45c", "yellow"),
  ("#93d2f5", "light blue"),
  ("#f58f32", "orange"),
  ("#12967a", "green"),
  ("#c22538", "red"),
  ("#27388a", "dark blue"),
]

fn name(ink: Str) -> Str {
  color_names.first_where(pair => pair.0 == ink)?.1 else panic("{ink} has no name")
}

// Outlines this near to each other are the same, but for the rounding of printed coordinates.
const slack = 0.1

// Each edge, in both directions.
fn edges(corners: [Spot]) -> List<(Spot, Spot)> {
  forward = List.filled_by(corners.size, i => (corners[i], corners[(i + 1) % corners.size]))
  forward + forward.map(((from, to)) => (to, from))
}

fn is_on_edge(spot: Spot, from: Spot, to: Spot) -> Bool {
  spot.distance(from) < slack
    or (max(spot.distance(from), spot.distance(to)) < from.distance(to)
      and spot.distance_to_right(from, to).abs() < slack)
}

// The corners needn't be the outline's own. Where a mirror runs along an edge, rounding can make it
// cross that edge, which leaves a corner partway along.
fn lie_on(corners: [Spot], outline: [Spot]) -> Bool {
  corners.all(corner => edges(outline).any(((from, to)) => is_on_edge(corner, from, to)))
}

fn has(shapes: [Shape], wanted: Shape) -> Bool {
  shapes.any(
    shape => shape.ink == wanted.ink
      and lie_on(shape.corners, wanted.corners)
      and lie_on(wanted.corners, shape.corners)
  )
}

fn coincide(a: [Shape], b: [Shape]) -> Bool { a.size == b.size and a.all(shape => has(b, shape)) }

// Rounding leaves a hair of a piece in front of a mirror that only touches it.
fn without_hairs(shapes: [Shape]) -> List<Shape> {
  shapes.filter(shape => overlay.area([shape]) > 1.0)
}

// Each way to lay a view on a picture's half, either way up, so that one piece's tops are level.
fn layings(view: [Shape], half: [Shape]) -> List<List<Shape>> {
  var found = List<List<Shape>>()
  for shape in half {
    twin = view.first_where(other => other.ink == shape.ink) else continue
    for way_up in [1.0, -1.0] {
      slide = top(shape, 1.0) - top(twin, way_up)
      found.push(view.map(piece => Shape {
        ink: piece.ink,
        corners: piece.corners.map(spot => Spot { x: spot.x, y: way_up * spot.y + slide }),
      }))
    }
  }

  found
}

fn top(shape: Shape, way_up: F64) -> F64 {
  shape.corners.map(spot => way_up * spot.y).min() else panic("a shape has corners")
}

// What each marked mirror makes of a figure, laid on the half in each way.
fn laid_views(marks: [Spot], figure: [Shape], half: [Shape]) -> List<List<Shape>> {
  pocket_mirror.all(marks).flat_map(mirror => {
    layings(without_hairs(overlay.seen_in(mirror, figure)), half)
  })
}

fn have_swapped(paper: Sheet, half: [Shape], one: Str, other: Str) -> Bool {
  forged = paper.master.map(piece => Shape {
    ..piece,
    ink: if piece.ink == one { other } else if piece.ink == other { one } else { piece.ink },
  })

  [one, other].all(ink => half.any(shape => shape.ink == ink))
    and laid_views(paper.marks, forged, half).any(view => coincide(view, half))
}

fn bearing(from: Spot, to: Spot) -> F64 { (to.y - from.y).atan2(to.x - from.x) }

// Whether the piece can be put down, face up or face down, so that the mirror shows just this part.
fn can_show_as(piece: Shape, part: Shape) -> Bool {
  for (from, to) in edges(piece.corners) {
    for (start, end) in edges(part.corners) {
      for face in [1.0, -1.0] {
        corners = piece.corners.map(corner => {
          angle = bearing(start, end) + face * (bearing(from, corner) - bearing(from, to))
          printer.around(start, from.distance(corner), angle)
        })

        seen = overlay.clipped(corners, Spot { x: 0.0, y: 0.0 }, Spot { x: 0.0, y: -1.0 })
        if has([part], Shape { ink: piece.ink, corners: seen }) { return true }
      }
    }
  }

  false
}

// Every other piece is as a marked mirror shows it. This one has kept its shape, lies on none of
// them, and isn't where that mirror shows it.
fn has_moved(paper: Sheet, half: [Shape], piece: Shape) -> Bool {
  moved = half.first_where(shape => shape.ink == piece.ink) else return false
  rest = half.filter(shape => shape.ink != piece.ink)
  can_show_as(piece, moved)
    and rest.all(shape => overlay.intersection(shape.corners, moved.corners) < 1.0)
    and laid_views(paper.marks, paper.master, rest).any(view => {
      coincide(view.filter(shape => shape.ink != piece.ink), rest) and not has(view, moved)
    })
}

// All that a key could truly say of how this card differs from a marked mirror's view.
pub fn true_explanations(paper: Sheet, card: [Shape]) -> List<Text> {
  half = overlay.right_half(card)
  var found = List<Text>()
  for piece in paper.master {
    if has_moved(paper, half, piece) { found.push("The {name(piece.ink)} piece has moved.") }
    for other in paper.master {
      if other.ink != piece.ink and have_swapped(paper, half, piece.ink, other.ink) {
        found.push("The {name(piece.ink)} and the {name(other.ink)} have swapped.")
      }
    }
  }

  found
}
