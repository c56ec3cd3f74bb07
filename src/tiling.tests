import random

const square: Tile = tile([(0, 0), (2, 0), (2, 2), (0, 2)])

test "tiles join along two units of an edge, and not along one, at a corner or across a gap" {
  expect square.joins(square.moved(2, 0))
  expect not square.joins(square.moved(2, 1))
  expect not square.joins(square.moved(2, 2))
  expect not square.joins(square.moved(3, 0))
  expect not square.joins(square)
}

test "tiles that only touch don't overlap" {
  expect square.overlaps(square) and square.overlaps(square.moved(1, 1))
  expect not square.overlaps(square.moved(2, 0)) and not square.overlaps(square.moved(2, 2))
}

test "every shape is convex and clockwise, however it's turned" {
  for shape in lopsided_shapes + regular_shapes {
    for turned in shape.orientations() {
      expect not turned.any_edge(edge => turned.corners.any(corner => edge.inward(corner) < 0))
    }
  }
}

// The corners, in a form that doesn't depend on where the tile is or which corner comes first.
fn Tile.outline(self) -> List<(Int, Int)> {
  sorted = @corners.map(c => (c.x, c.y)).sorted()
  sorted.map(((x, y)) => (x - sorted[0].0, y - sorted[0].1))
}

test "a lopsided shape looks different in all eight orientations, or in four if a half turn fits" {
  counts = lopsided_shapes.map(shape => Set.of(shape.orientations().map(t => t.outline())).size)
  expect counts == [4, 8, 8]
}

test "no two of a figure's tiles have the same shape and size" (seed: u32, count: TileCount) {
  var rng = random.new(seed)
  tiles = random_tiles(count, edit rng)
  for i, one in tiles {
    poses = one.orientations().map(turned => turned.outline())
    expect not tiles[..i].any(earlier => poses.has(earlier.outline()))
  }
}

// Tests a point that's a little off the grid, so that it's never on an edge.
fn Tile.covers(self, x: Int, y: Int) -> Bool {
  point = Corner { x: 25 * x + 2, y: 25 * y + 9 }
  scaled = Tile { corners: @corners.map(c => Corner { x: 100 * c.x, y: 100 * c.y }) }
  not scaled.any_edge(edge => edge.inward(point) < 0)
}

test "random tiles hang together, and no point is under two" (seed: u32, count: TileCount) {
  var rng = random.new(seed)
  tiles = random_tiles(count, edit rng)
  expect tiles.size == count and lopsided_shapes.has(tiles[0])
  for i in 1..count { expect tiles[..i].any(earlier => earlier.joins(tiles[i])) }
  for x in -48..48 {
    for y in -48..48 { expect tiles.count(each => each.covers(x, y)) <= 1 }
  }
}

test "a tile at the end of a row can move, and one in the middle can't" {
  row = [square, square.moved(2, 0), square.moved(4, 0)]
  expect other_places(row, 1) == []

  top_lefts =
    Set.of(other_places(row, 0).map(placed => placed.corners.map(c => (c.x, c.y)).sorted()[0]))
  expect top_lefts == Set.of([(2, -2), (4, -2), (6, 0), (2, 2), (4, 2)])
}
