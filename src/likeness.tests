import random
import ./blocks { block, seen_at }
import ./border { Border }
import ./figure { Color, Figure, Piece }
import ./overlay
import ./layout { Shape }
import ./printer { Spot }

fn scan(pieces: [Piece]) -> Scan { Scan.of(seen_at(0.0, pieces)) }

// The highest percentage at which the two look alike, or 0 if there's none.
fn likeness(a: [Piece], b: [Piece]) -> Int {
  var highest = 0
  for percent in 1..101 {
    if look_alike(scan(a), scan(b), percent) { highest = percent }
  }

  highest
}

// A red block that's 30 mm tall, on a green one that's 10 mm tall.
const tower: List<Piece> = [block(:red, 0.0, 0.0, 10.0, 30.0), block(:green, 0.0, 30.0, 10.0, 40.0)]

expect Color.all.size == spans_per_column

test "sliding a picture or turning it upside down doesn't disguise it" {
  expect likeness(tower, [block(:red, 0.0, -20.3, 10.0, 9.7), block(:green, 0.0, 9.7, 10.0, 19.7)])
    == 100
  expect likeness(tower, [block(:green, 0.0, 0.0, 10.0, 10.0), block(:red, 0.0, 10.0, 10.0, 40.0)])
    == 100
}

test "a missing piece, another color and a wider gap each count by their area" {
  expect likeness(tower, tower[..1]) == 75 and likeness(tower[..1], tower) == 75
  expect likeness(tower, tower[1..]) == 25
  expect likeness(tower, [tower[0], block(:yellow, 0.0, 30.0, 10.0, 40.0)]) == 75
  expect likeness(tower, [tower[0], block(:green, 4.0, 30.0, 14.0, 40.0)]) == 90
  expect likeness(tower[..1], tower[1..]) == 0
}

test "a blank picture is only like another blank one" {
  expect likeness([], tower) == 0 and likeness(tower, []) == 0 and likeness([], []) == 100
}

test "it doesn't matter which picture lies on top" (seed: u32, percent: Percent) {
  var rng = random.new(seed)
  pieces = Figure.random(5, edit rng).pieces()
  clock = Border { mark_count: 12 }
  scans = rng.sample(clock.mirrors(), 4).map(m => Scan.of(Picture.of(pieces, clock.stand(m))))
  for a in scans {
    for b in scans {
      expect look_alike(a, b, percent) == look_alike(b, a, percent)
    }
  }
}

fn shapes(picture: Picture) -> List<Shape> {
  picture.half.map(piece => Shape {
    ink: piece.color.ink,
    corners: piece.shape.corners.map(corner => Spot { x: corner.x, y: corner.y }),
  })
}

test "a match is never missed, and is overrated by less than two points" (seed: u32) {
  set_time_limit(120s)
  var rng = random.new(seed)
  pieces = Figure.random(4 + rng.below(3), edit rng).pieces()
  clock = Border { mark_count: 16 }
  views = rng.sample(clock.mirrors(), 10).map(mirror => Picture.of(pieces, clock.stand(mirror)))
  for a in views.filter(view => not view.half.is_empty()) {
    for b in views {
      exact = overlay.match_percent(shapes(a), shapes(b))
      if exact.floor().to_int(1, 100) is some(reached) {
        expect look_alike(Scan.of(a), Scan.of(b), reached)
      }

      // A sliver can be overrated by more, but it's only ever compared with a target.
      if a.is_presentable() and (exact + 2.0).ceil().to_int(1, 100) is some(too_high) {
        expect not look_alike(Scan.of(a), Scan.of(b), too_high)
      }
    }
  }
}
