// What a mirror makes of a figure.
import ./border { Stand }
import ./figure { Color, Piece, total_area }
import ./geometry { Point, Polygon }

// A picture is stored as its right half, with the mirror along x = 0, so it's always symmetric.
pub type Picture { pub readonly half: List<Piece> }

// A corner this near to the mirror is on it, and only rounding says otherwise.
const rounding_error = 1e-6

fn snapped(point: Point) -> Point {
  if point.x.abs() < rounding_error { Point { x: 0.0, y: point.y } } else { point }
}

fn visible_part(shape: Polygon) -> Polygon? {
  if not shape.corners.any(corner => corner.x > 0.0) { return none }

  var corners = List<Point>()
  for i, from in shape.corners {
    to = shape.corner_after(i)
    if from.x >= 0.0 { corners.push(from) }
    if from.x * to.x < 0.0 {
      corners.push(snapped(from.toward(to, from.x / (from.x - to.x))))
    }
  }

  Polygon { corners }
}

pub fn Picture.of(pieces: [Piece], stand: Stand) -> Picture {
  Picture {
    half: pieces.filter_map(piece => {
      located = Polygon { corners: piece.shape.corners.map(point => snapped(stand.locate(point))) }
      Piece { color: piece.color, shape: try visible_part(located) }
    }),
  }
}

pub fn Picture.shows(self, color: Color) -> Bool { @half.any(piece => piece.color == color) }

// The y of the top and of the bottom, or none if the picture is blank.
pub fn Picture.extent(self) -> (F64, F64)? {
  heights = @half.flat_map(piece => piece.shape.corners.map(corner => corner.y))
  (try heights.min(), try heights.max())
}

fn reflected(points: [Point]) -> List<Point> {
  points.map(p => Point { x: -p.x, y: p.y }).reversed()
}

// The index of the corner where an edge along the mirror begins.
fn find_seam(shape: Polygon) -> Size? {
  for i, corner in shape.corners {
    if corner.x == 0.0 and shape.corner_after(i).x == 0.0 { return i }
  }

  none
}

// How a color shows in a picture: not at all, once across the middle, or once on each side.
pub type Role = hidden | cut | doubled

// Each color's role. Pictures with the same build look like one creature in two poses, even if
// little of their area matches.
pub fn Picture.build(self) -> List<Role> {
  Color.all.map(color => match @half.first_where(piece => piece.color == color) {
    none => Role.hidden
    some(piece) => if find_seam(piece.shape) is none { Role.doubled } else { Role.cut }
  })
}

// Both halves. A piece that meets its reflection is joined to it, since no outline shows there.
pub fn Picture.whole(self) -> List<Piece> {
  var pieces = List<Piece>()
  for piece in @half {
    corners = piece.shape.corners
    if find_seam(piece.shape) is some(seam) {
      outer = corners[seam + 1..] + corners[..seam + 1]
      joined = outer + reflected(outer[1..outer.size - 1])
      pieces.push(Piece { color: piece.color, shape: Polygon { corners: joined } })
    } else {
      pieces.push(piece)
      pieces.push(Piece { color: piece.color, shape: Polygon { corners: reflected(corners) } })
    }
  }

  pieces
}

// A picture is printed at full size, and its card has room for this much.
pub const max_picture_width = 72.0

const min_color_count = 3
const min_half_area = 220.0
const min_piece_area = 14.0

// A gap or a neck that's narrower than this comes and goes as a child's hand shakes.
const min_detail = 2.5

fn is_easy_to_see(shape: Polygon) -> Bool {
  if find_seam(shape) is some(i) {
    if shape.corner_after(i).minus(shape.corners[i]).length() < min_detail { return false }
  }

  shape.area() >= min_piece_area and shape.corners.all(p => p.x == 0.0 or 2.0 * p.x >= min_detail)
}

// Whether this would make a good target: it's cut by the mirror, has enough in it and no slivers,
// and fits its card.
pub fn Picture.is_presentable(self) -> Bool {
  @half.size >= min_color_count
    and total_area(@half) >= min_half_area
    and @half.any(piece => find_seam(piece.shape) is not none)
    and @half.all(piece => is_easy_to_see(piece.shape))
    and @half.all(piece => piece.shape.corners.all(corner => 2.0 * corner.x <= max_picture_width))
}
