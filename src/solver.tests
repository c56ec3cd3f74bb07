// Solves a printed sheet the slow way, as a cloud of colored specks. It reads only the SVG, and
// uses none of the program's code. It also turns pictures every way, which the program doesn't.
import math { tau }
import ./layout { Shape }
import ./pocket_mirror { PocketMirror }
import ./printer { Bounds, Spot, covers }
import ./reader { Sheet }

// Inks are numbered by their place in the master drawing.
pub data Speck { ink: Int, spot: Spot }

fn ink_at(paper: Sheet, shapes: [Shape], spot: Spot) -> Int? {
  shape = try shapes.first_where(each => covers(each.corners, spot))
  paper.master.find_where(piece => piece.ink == shape.ink)
    else panic("{shape.ink} isn't in the master")
}

// Four specks for each square millimeter. Figures are turned in steps of 15°, so the grid is
// slanted by half of that, to line up with no edge.
pub fn specks_of(paper: Sheet, shapes: [Shape]) -> List<Speck> {
  bounds = Bounds.of(shapes.flat_map(shape => shape.corners))
  along = 0.5 * (tau / 48.0).cos()
  aside = 0.5 * (tau / 48.0).sin()
  var specks = List<Speck>()
  for i in -100..100 {
    for j in -100..100 {
      spot = Spot {
        x: along * F64(i) - aside * F64(j) + 0.013,
        y: aside * F64(i) + along * F64(j) + 0.017,
      }

      if not (bounds.left < spot.x < bounds.right and bounds.top < spot.y < bounds.bottom) {
        continue
      }

      if ink_at(paper, shapes, spot) is some(ink) { specks.push(Speck { ink, spot }) }
    }
  }

  specks
}

// The specks in front of a mirror, and their reflections, turned so that the mirror is upright.
pub fn mirrored(specks: [Speck], mirror: PocketMirror) -> List<Speck> {
  (from, to) = (mirror.from.spot, mirror.to.spot)
  square_to = Spot { x: from.x + to.y - from.y, y: from.y - to.x + from.x }
  var seen = List<Speck>()
  for speck in specks {
    x = mirror.distance_in_front(speck.spot)
    if x <= 0.0 { continue }
    y = speck.spot.distance_to_right(from, square_to)
    seen.push(Speck { ink: speck.ink, spot: Spot { x, y } })
    seen.push(Speck { ink: speck.ink, spot: Spot { x: -x, y } })
  }

  seen
}

fn middle(specks: [Speck]) -> Spot {
  count = F64(specks.size)
  Spot { x: specks.sum(s => s.spot.x) / count, y: specks.sum(s => s.spot.y) / count }
}

// A card's inks on a grid of 0.4 mm, for 40 mm on each side of the middle of its specks.
pub type Tracing { area: Int, inks: List<Int?> }

pub fn Tracing.of(paper: Sheet, card: [Shape]) -> Tracing {
  specks = specks_of(paper, card)
  center = middle(specks)
  inks = List.filled_by(200 * 200, i => ink_at(paper, card, Spot {
    x: center.x + 0.4 * (F64(i % 200) - 99.5),
    y: center.y + 0.4 * (F64(i / 200) - 99.5),
  }))

  Tracing { area: specks.size, inks }
}

fn Tracing.ink_at(self, x: F64, y: F64) -> Int? {
  column = try (x / 0.4 + 100.0).floor().to_int(0, 199)
  row = try (y / 0.4 + 100.0).floor().to_int(0, 199)
  @inks[200 * row + column]
}

// Pins the two together at their middles and spins one, to see if this share of the larger matches.
pub fn Tracing.matches(self, specks: [Speck], share: F64, angle_count: Int = 24) -> Bool {
  spare = F64(specks.size) - share * F64(max(@area, specks.size))
  if spare < 0.0 { return false }

  center = middle(specks)
  for step in 0..angle_count {
    sin = (tau * F64(step) / F64(angle_count)).sin()
    cos = (tau * F64(step) / F64(angle_count)).cos()
    var misses = 0.0
    for speck in specks {
      x = speck.spot.x - center.x
      y = speck.spot.y - center.y
      if @ink_at(x * cos - y * sin, x * sin + y * cos) != speck.ink { misses += 1.0 }
      if misses > spare { break }
    }

    if misses <= spare { return true }
  }

  false
}
