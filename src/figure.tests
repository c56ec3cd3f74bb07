import random

test "a figure fills its circle, and no two pieces share a color" (seed: u32, count: TileCount) {
  var rng = random.new(seed)
  pieces = Figure.random(count, edit rng).pieces()
  expect pieces.size == count and Set.of(pieces.map(piece => piece.color)).size == count

  reach = pieces.flat_map(piece => piece.shape.corners.map(corner => corner.length())).max()
  expect reach is some(distance) and distance.is_near(24.0, 1e-9)
}
