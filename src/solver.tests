// Solves a printed sheet the slow way, as a cloud of colored specks. It reads only the SVG, and
// uses none of the program's code. It also turns pictures every way, which the program doesn't.
import math { tau }
import ./layout { Layout, Region, Shape }
import ./printer { Bounds, Spot }

pub data Speck { ink: Int, spot: Spot }

// Inks are numbered by their place in the master drawing. The marks are in numerical order.
pub data Sheet { marks: List<Spot>, master: List<Shape>, cards: List<List<Shape>> }

pub fn read_sheet(svg: Str) -> Sheet {
  page = Layout.of(svg)
  drawing = page.rest.drawing()
  Sheet {
    marks: drawing.marks,
    master: drawing.pieces,
    cards: page.cards.map(card => card.picture()),
  }
}

// A mirror between two marks, and a mark on the side to look from.
pub data Move { from: Int, to: Int, eye: Int }

fn mark_number(text: Str) -> Int { text.to_int() else panic("{text} isn't a mark") }

// The answer in a card's caption, which is none for an impostor.
pub fn read_caption(card: Region) -> Move? {
  texts = card.texts()
  lines = texts.filter_map(text => text.strip_prefix("Mirror from "))
  eyes = texts.filter_map(text => text.strip_prefix("Look from "))
  expect lines.size == eyes.size and lines.size + texts.count(text => text == "Impostor") == 1

  (from, some(to)) = (try lines.first()).cut_text(" to ") else panic("a mirror has two marks")
  Move { from: mark_number(from), to: mark_number(to), eye: mark_number(eyes[0].trim_suffix(".")) }
}

pub fn read_key(svg: Str) -> List<Move?> { Layout.of(svg).cards.map(card => read_caption(card)) }

// Counts the edges that a ray to the right crosses.
pub fn covers(outline: [Spot], spot: Spot) -> Bool {
  var is_inside = false, a = outline[outline.size - 1]
  for b in outline {
    if (a.y > spot.y) != (b.y > spot.y)
        and spot.x < a.x + (spot.y - a.y) * (b.x - a.x) / (b.y - a.y) {
      is_inside = not is_inside
    }

    a = b
  }

  is_inside
}

fn Sheet.ink_at(self, shapes: [Shape], spot: Spot) -> Int? {
  shape = try shapes.first_where(each => covers(each.corners, spot))
  @master.find_where(piece => piece.ink == shape.ink) else panic("{shape.ink} isn't in the master")
}

// Four specks for each square millimeter. Figures are turned in steps of 15°, so the grid is
// slanted by half of that, to line up with no edge.
pub fn Sheet.specks(self, shapes: [Shape]) -> List<Speck> {
  bounds = Bounds.of(shapes.flat_map(shape => shape.corners))
  along = 0.5 * (tau / 48.0).cos()
  aside = 0.5 * (tau / 48.0).sin()
  var specks = List<Speck>()
  for i in -100..100 {
    for j in -100..100 {
      spot = Spot {
        x: along * F64(i) - aside * F64(j) + 0.013,
        y: aside * F64(i) + along * F64(j) + 0.017,
      }

      if not (bounds.left < spot.x < bounds.right and bounds.top < spot.y < bounds.bottom) {
        continue
      }

      if @ink_at(shapes, spot) is some(ink) { specks.push(Speck { ink, spot }) }
    }
  }

  specks
}

// How far the spot is to one side of the line.
pub fn side(from: Spot, to: Spot, spot: Spot) -> F64 {
  ((to.x - from.x) * (spot.y - from.y) - (to.y - from.y) * (spot.x - from.x))
    / (to.x - from.x).hypot(to.y - from.y)
}

// The key's answer as two marks, in the order that `mirrored` takes them.
pub fn Sheet.facing(self, move: Move) -> (Int, Int) {
  eye_side = side(@marks[move.from - 1], @marks[move.to - 1], @marks[move.eye - 1])
  expect eye_side.abs() > 1.0
  if eye_side > 0.0 { (move.from, move.to) } else { (move.to, move.from) }
}

// The specks on one side of a line, and their reflections, turned so that the line is upright.
pub fn mirrored(specks: [Speck], from: Spot, to: Spot) -> List<Speck> {
  square_to = Spot { x: from.x + to.y - from.y, y: from.y - to.x + from.x }
  var seen = List<Speck>()
  for speck in specks {
    x = side(from, to, speck.spot)
    if x <= 0.0 { continue }
    y = side(from, square_to, speck.spot)
    seen.push(Speck { ink: speck.ink, spot: Spot { x, y } })
    seen.push(Speck { ink: speck.ink, spot: Spot { x: -x, y } })
  }

  seen
}

fn middle(specks: [Speck]) -> Spot {
  count = F64(specks.size)
  Spot { x: specks.sum(s => s.spot.x) / count, y: specks.sum(s => s.spot.y) / count }
}

// A card's inks on a grid of 0.4 mm, for 40 mm on each side of the middle of its specks.
pub type Tracing { area: Int, inks: List<Int?> }

pub fn Sheet.tracing(self, card: [Shape]) -> Tracing {
  specks = @specks(card)
  center = middle(specks)
  inks = List.filled_by(200 * 200, i => @ink_at(card, Spot {
    x: center.x + 0.4 * (F64(i % 200) - 99.5),
    y: center.y + 0.4 * (F64(i / 200) - 99.5),
  }))

  Tracing { area: specks.size, inks }
}

fn Tracing.ink_at(self, x: F64, y: F64) -> Int? {
  column = try (x / 0.4 + 100.0).floor().to_int(0, 199)
  row = try (y / 0.4 + 100.0).floor().to_int(0, 199)
  @inks[200 * row + column]
}

// Pins the two together at their middles and spins one, to see if this share of the larger matches.
pub fn Tracing.matches(self, specks: [Speck], share: F64, angle_count: Int = 24) -> Bool {
  spare = F64(specks.size) - share * F64(max(@area, specks.size))
  if spare < 0.0 { return false }

  center = middle(specks)
  for step in 0..angle_count {
    sin = (tau * F64(step) / F64(angle_count)).sin()
    cos = (tau * F64(step) / F64(angle_count)).cos()
    var misses = 0.0
    for speck in specks {
      x = speck.spot.x - center.x
      y = speck.spot.y - center.y
      if @ink_at(x * cos - y * sin, x * sin + y * cos) != speck.ink { misses += 1.0 }
      if misses > spare { break }
    }

    if misses <= spare { return true }
  }

  false
}
