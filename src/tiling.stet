// Lays tangram-like tiles edge to edge on a square grid. Corners are whole numbers here, so whether
// two tiles touch or overlap is decided exactly.
import random { Rng }

pub data Corner { x: Int, y: Int }

// A convex polygon, with its corners in clockwise order when y points down.
pub data Tile { corners: List<Corner> }

// These have no line of symmetry. Every tiling starts with one, so no figure is symmetric.
const lopsided_shapes: List<Tile> = [
  tile([(0, 0), (2, 0), (4, 2), (2, 2)]),  // parallelogram
  tile([(0, 0), (2, 0), (4, 2), (0, 2)]),  // right trapezoid
  tile([(0, 0), (4, 2), (0, 2)]),          // long triangle
]

const regular_shapes: List<Tile> = [
  tile([(0, 0), (2, 0), (2, 2), (0, 2)]),          // square
  tile([(0, 0), (3, 3), (0, 3)]),                  // large triangle
  tile([(2, 0), (4, 2), (0, 2)]),                  // roof
  tile([(0, 0), (4, 0), (4, 1), (0, 1)]),          // plank
  tile([(1, 0), (2, 1), (2, 3), (0, 3), (0, 1)]),  // house
  tile([(0, 0), (2, 1), (3, 3), (1, 2)]),          // diamond
]

// Tiles that share less than this much of an edge look as if they had come apart.
const min_joint_length = 2

fn tile(corners: [(Int, Int)]) -> Tile {
  Tile { corners: corners.map(((x, y)) => Corner { x, y }) }
}

data Edge { from: Corner, to: Corner }

fn Tile.any_edge(self, is_wanted: fn(Edge) -> Bool) -> Bool {
  for i, from in @corners {
    if is_wanted(Edge { from, to: @corners[(i + 1) % @corners.size] }) { return true }
  }

  false
}

// The corner's distance from the edge's line, times the edge's length. It's positive on the side
// that the edge's tile is on.
fn Edge.inward(self, corner: Corner) -> Int {
  (@to.x - @from.x) * (corner.y - @from.y) - (@to.y - @from.y) * (corner.x - @from.x)
}

// How far along the edge the corner is, times the edge's length.
fn Edge.along(self, corner: Corner) -> Int {
  (@to.x - @from.x) * (corner.x - @from.x) + (@to.y - @from.y) * (corner.y - @from.y)
}

// Two tiles that lie side by side run along their joint in opposite directions.
fn Edge.joins(self, other: Edge) -> Bool {
  if @inward(other.from) != 0 or @inward(other.to) != 0 { return false }
  length_squared = @along(@to)
  joint = min(@along(other.from), length_squared) - max(@along(other.to), 0)
  joint > 0 and joint * joint >= min_joint_length.pow(2) * length_squared
}

fn Tile.joins(self, other: Tile) -> Bool {
  @any_edge(edge => other.any_edge(other_edge => edge.joins(other_edge)))
}

fn Tile.has_edge_that_shuts_out(self, other: Tile) -> Bool {
  @any_edge(edge => other.corners.all(corner => edge.inward(corner) <= 0))
}

fn Tile.overlaps(self, other: Tile) -> Bool {
  not @has_edge_that_shuts_out(other) and not other.has_edge_that_shuts_out(self)
}

// The four quarter turns, each of them face up and face down.
fn Tile.orientations(self) -> List<Tile> {
  var found = List<Tile>(), corners = copy @corners
  for _ in 0..4 {
    corners = corners.map(c => Corner { x: -c.y, y: c.x })
    found.push(Tile { corners })
    found.push(Tile { corners: corners.map(c => Corner { x: -c.x, y: c.y }).reversed() })
  }

  found
}

fn Tile.moved(self, right: Int, down: Int) -> Tile {
  Tile { corners: @corners.map(c => Corner { x: c.x + right, y: c.y + down }) }
}

// Every way to turn the shape and put it against the tiles, corner to corner and along an edge.
fn placements(shape: Tile, tiles: [Tile]) -> List<Tile> {
  var found = List<Tile>()
  for turned in shape.orientations() {
    for neighbor in tiles {
      for from in turned.corners {
        for to in neighbor.corners {
          placed = turned.moved(to.x - from.x, to.y - from.y)
          if placed.joins(neighbor) and not tiles.any(other => placed.overlaps(other)) {
            found.push_unique(placed)
          }
        }
      }
    }
  }

  found
}

fn hang_together(tiles: [Tile]) -> Bool {
  var reached = copy tiles[..1]
  while tiles.first_where(tile => not reached.has(tile) and reached.any(r => r.joins(tile)))
      is some(next) {
    reached.push(next)
  }

  reached.size == tiles.size
}

// The places where one tile could lie instead. There are none for a tile that holds others
// together.
pub fn other_places(tiles: [Tile], index: Size) -> List<Tile> {
  rest = tiles[..index] + tiles[index + 1..]
  if not hang_together(rest) { return [] }
  placements(tiles[index], rest)
    .filter(placed => not placed.corners.all(c => tiles[index].corners.has(c)))
}

pub type TileCount = Int where 2 <= it <= 6

// Returns tiles that differ in shape or size, hang together and don't overlap.
pub fn random_tiles(count: TileCount, edit rng: Rng) -> List<Tile> {
  loop {
    var shapes = copy lopsided_shapes
    var tiles: List<Tile> = [shapes.remove(rng.below(shapes.size))]
    shapes.extend(regular_shapes)
    rng.shuffle(edit shapes)
    for shape in shapes {
      tiles.push(rng.choice(placements(shape, tiles)) else continue)
      if tiles.size == count { return tiles }
    }
  }
}
