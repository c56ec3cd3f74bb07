// Stands a mirror on a printed ring, as a child does. It uses none of the program's code.
import ./printer { Spot }
import ./reader { Move }

// Dots are numbered from 1, as they are on paper.
pub data Dot { number: Int, spot: Spot }

// The glass faces right, going from `from` to `to`, so swapping the two gives the other side.
pub data PocketMirror { from: Dot, to: Dot }

// This is negative for a spot that's behind the mirror.
pub fn PocketMirror.distance_in_front(self, spot: Spot) -> F64 {
  spot.distance_to_right(@from.spot, @to.spot)
}

pub fn dots(marks: [Spot]) -> List<Dot> {
  List.filled_by(marks.size, i => Dot { number: i + 1, spot: marks[i] })
}

// A mirror on every two dots, facing each way.
pub fn all(marks: [Spot]) -> List<PocketMirror> {
  ring = dots(marks)
  ring.flat_map(from => ring.filter(to => to != from).map(to => PocketMirror { from, to }))
}

// The mirror that stands on the move's two dots, and faces its eye.
pub fn following(move: Move, marks: [Spot]) -> PocketMirror {
  ring = dots(marks)
  mirror = PocketMirror { from: ring[move.from - 1], to: ring[move.to - 1] }
  eye_distance = mirror.distance_in_front(ring[move.eye - 1].spot)
  expect eye_distance.abs() > 1.0
  if eye_distance > 0.0 { mirror } else { PocketMirror { from: mirror.to, to: mirror.from } }
}

test "every line is tried from both sides, and a move gives the side that faces its eye" {
  marks = [Spot { x: 9.0, y: 0.0 }, Spot { x: 0.0, y: 9.0 }, Spot { x: 0.0, y: -9.0 }]
  expect all(marks).map(mirror => (mirror.from.number, mirror.to.number))
    == [(1, 2), (1, 3), (2, 1), (2, 3), (3, 1), (3, 2)]

  for (from, to) in [(2, 3), (3, 2)] {
    mirror = following(Move { from, to, eye: 1 }, marks)
    expect mirror.from.number == 2 and mirror.distance_in_front(marks[0]) == 9.0
  }
}
