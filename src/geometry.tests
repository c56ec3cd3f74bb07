const triangle: Polygon = Polygon {
  corners: [Point { x: 0.0, y: 0.0 }, Point { x: 8.0, y: 0.0 }, Point { x: 0.0, y: 6.0 }],
}

test "an area doesn't depend on the corners' direction" {
  expect triangle.area() == 24.0
  expect Polygon { corners: triangle.corners.reversed() }.area() == 24.0
}

test "a quarter turn takes up to right" {
  expect Point { x: 0.0, y: -1.0 }.turned(90.0).minus(Point { x: 1.0, y: 0.0 }).length() < 1e-9
}

test "the circle around a right triangle is centered on its long side" {
  expect enclosing_center(triangle.corners).minus(Point { x: 4.0, y: 3.0 }).length() < 0.5
}
