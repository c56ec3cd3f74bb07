// The master drawing: tiles of different colors, sized to fill a circle around the origin.
import math { pi }
import random { Rng }
import ./geometry { Point, Polygon, enclosing_center }
import ./tiling { Tile, TileCount }

// Each color is darker than the one above it, so they stay apart in a gray print too.
pub table Color | word: Str    | ink: Str {
  yellow        | "yellow"     | "#ffe45c"
  light_blue    | "light blue" | "#93d2f5"
  orange        | "orange"     | "#f58f32"
  green         | "green"      | "#12967a"
  red           | "red"        | "#c22538"
  dark_blue     | "dark blue"  | "#27388a"
}

pub data Piece { color: Color, shape: Polygon }

// Every figure fits in a circle of this radius, so that a pocket mirror reaches across it.
pub const figure_radius = 24.0

// A figure that covers less of its circle than this is spindly, and has small pieces.
const min_coverage = 0.4

// Where the tiles' grid lies on the paper.
data Grid { center: Point, unit: F64, degrees: F64 }

fn on_grid(tile: Tile) -> List<Point> { tile.corners.map(c => Point { x: F64(c.x), y: F64(c.y) }) }

fn Grid.around(tiles: [Tile], degrees: F64) -> Grid {
  corners = tiles.flat_map(tile => on_grid(tile))
  center = enclosing_center(corners)
  reach = corners.map(corner => corner.minus(center).length()).max() else panic("there are tiles")
  Grid { center, unit: figure_radius / reach, degrees }
}

fn Grid.place(self, tile: Tile) -> Polygon {
  Polygon { corners: on_grid(tile).map(p => p.minus(@center).times(@unit).turned(@degrees)) }
}

// The tiles and the colors go together by position.
pub type Figure { tiles: List<Tile>, colors: List<Color>, grid: Grid }

pub fn Figure.pieces(self) -> List<Piece> {
  List.filled_by(@tiles.size, i => Piece { color: @colors[i], shape: @grid.place(@tiles[i]) })
}

pub fn total_area(pieces: [Piece]) -> F64 { pieces.sum(piece => piece.shape.area()) }

pub fn Figure.random(piece_count: TileCount, edit rng: Rng) -> Figure {
  loop {
    tiles = tiling.random_tiles(piece_count, edit rng)
    grid = Grid.around(tiles, degrees: F64(15 * rng.below(24)))
    figure = Figure { tiles, colors: rng.sample(Color.all, piece_count), grid }
    if total_area(figure.pieces()) >= min_coverage * pi * figure_radius.powi(2) { return figure }
  }
}

// The small changes to a figure that an impostor is made from.
pub type Trick = swap_colors | move_piece

pub type Change = swapped(Color, Color) | moved(Color)

pub fn Change.colors(self) -> List<Color> {
  match self {
    :swapped(one, other) => [one, other]
    :moved(color) => [color]
  }
}

pub data Forgery { figure: Figure, change: Change }

fn Figure.color_swaps(self) -> List<Forgery> {
  var found = List<Forgery>()
  for i, color in @colors {
    for j in 0..i {
      var colors = copy @colors
      colors.swap(i, j)
      found.push(Forgery { figure: Figure { ..self, colors }, change: :swapped(@colors[j], color) })
    }
  }

  found
}

// The piece stays inside the figure's circle, or the size of a picture could give it away.
fn Figure.piece_moves(self) -> List<Forgery> {
  var found = List<Forgery>()
  for i, color in @colors {
    for place in tiling.other_places(@tiles, i) {
      if @grid.place(place).corners.any(corner => corner.length() > figure_radius) { continue }
      var tiles = copy @tiles
      tiles[i] = place
      found.push(Forgery { figure: Figure { ..self, tiles }, change: :moved(color) })
    }
  }

  found
}

pub fn Figure.forgeries(self, trick: Trick) -> List<Forgery> {
  match trick {
    :swap_colors => @color_swaps()
    :move_piece => @piece_moves()
  }
}
