// Points and convex polygons on paper. Lengths are in millimeters, and y points down, as in SVG.

pub data Point { x: F64, y: F64 }

pub fn Point.plus(self, other: Point) -> Point { Point { x: @x + other.x, y: @y + other.y } }

pub fn Point.minus(self, other: Point) -> Point { Point { x: @x - other.x, y: @y - other.y } }

pub fn Point.times(self, factor: F64) -> Point { Point { x: @x * factor, y: @y * factor } }

pub fn Point.length(self) -> F64 { @x.hypot(@y) }

// Turns the point clockwise around the origin.
pub fn Point.turned(self, degrees: F64) -> Point {
  sin = degrees.to_radians().sin()
  cos = degrees.to_radians().cos()
  Point { x: @x * cos - @y * sin, y: @x * sin + @y * cos }
}

// The point that's this fraction of the way to the other one.
pub fn Point.toward(self, other: Point, fraction: F64) -> Point {
  @plus(other.minus(self).times(fraction))
}

pub data Polygon { corners: List<Point> }

pub fn Polygon.corner_after(self, index: Size) -> Point { @corners[(index + 1) % @corners.size] }

pub fn Polygon.area(self) -> F64 {
  var doubled = 0.0
  for i, from in @corners {
    to = @corner_after(i)
    doubled += from.x * to.y - to.x * from.y
  }

  doubled.abs() / 2.0
}

// The center of nearly the smallest circle around the points. It takes ever shorter steps toward
// whichever point is farthest away.
pub fn enclosing_center(points: [Point]) -> Point {
  var center = points[0]
  for step in 2..200 {
    farthest = points.max_by(point => point.minus(center).length()) else panic("there are points")
    center = center.toward(farthest, 1.0 / F64(step))
  }

  center
}
