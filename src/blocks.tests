// Pictures of plain rectangles, for tests whose answers are worked out by hand.
import ./border { Stand }
import ./figure { Color, Piece }
import ./geometry { Point, Polygon }
import ./picture { Picture }

pub fn block(color: Color, left: F64, top: F64, right: F64, bottom: F64) -> Piece {
  corners = [(left, top), (right, top), (right, bottom), (left, bottom)]
  Piece { color, shape: Polygon { corners: corners.map(((x, y)) => Point { x, y }) } }
}

// What a mirror shows that stands upright along x = offset and faces right.
pub fn seen_at(offset: F64, pieces: [Piece]) -> Picture {
  Picture.of(pieces, Stand { degrees: 0.0, offset })
}

// As wide as a picture may be, as tall as a whole figure, and far from the middle of its mirror.
pub fn largest_picture() -> Picture { seen_at(0.0, [block(:red, 0.0, 5.0, 36.0, 53.0)]) }
