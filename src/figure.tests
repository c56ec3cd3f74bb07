import random

test "a figure fills its circle, and no two pieces share a color" (seed: u32, count: TileCount) {
  var rng = random.new(seed)
  pieces = Figure.random(count, edit rng).pieces()
  expect pieces.size == count and Set.of(pieces.map(piece => piece.color)).size == count

  reach = pieces.flat_map(piece => piece.shape.corners.map(corner => corner.length())).max()
  expect reach is some(distance) and distance.is_near(24.0, 1e-9)
}

test "a forgery changes just the pieces that it names" (seed: u32, count: TileCount, trick: Trick) {
  var rng = random.new(seed)
  figure = Figure.random(count, edit rng)
  originals = figure.pieces()
  forgeries = figure.forgeries(trick)
  if trick is :swap_colors { expect forgeries.size == count * (count - 1) / 2 }
  for forgery in forgeries {
    pieces = forgery.figure.pieces()
    changed = pieces.filter(piece => not originals.has(piece)).map(piece => piece.color)
    expect Set.of(changed) == Set.of(forgery.change.colors())
    expect pieces.size == count and total_area(pieces).is_near(total_area(originals), 1e-6)
  }
}
