// Pictures of plain rectangles, for tests whose answers are worked out by hand.
import ./border { Stand }
import ./figure { Color, Piece }
import ./geometry { Point, Polygon }
import ./picture { Picture }

pub fn block(color: Color, left: F64, top: F64, right: F64, bottom: F64) -> Piece {
  corners = [(left, top), (right, top), (right, bottom), (left, bottom)]
  Piece { color, shape: Polygon { corners: corners.map(((x, y)) => Point { x, y }) } }
}

// What a mirror shows that stands upright along x = offset and faces right.
pub fn seen_at(offset: F64, pieces: [Piece]) -> Picture {
  Picture.of(pieces, Stand { degrees: 0.0, offset })
}
