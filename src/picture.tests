import random
import ./blocks { block, seen_at }
import ./border { Border }
import ./figure { Figure }

fn Picture.outlines(self) -> List<Text> {
  @whole().map(piece => piece.shape.corners.map(p => "{p.x + 0.0},{p.y}").join(" "))
}

const red_block: Piece = block(:red, 0.0, 0.0, 10.0, 4.0)

test "a piece is hidden, cut and joined to its reflection, or shown twice" {
  expect seen_at(12.0, [red_block]).outlines() == []
  expect seen_at(10.0, [red_block]).outlines() == []
  expect seen_at(5.0, [red_block]).outlines() == ["0,0 5,0 5,4 0,4 -5,4 -5,0"]
  expect seen_at(0.0, [red_block]).outlines() == ["0,0 10,0 10,4 0,4 -10,4 -10,0"]
  expect seen_at(-2.0, [red_block]).outlines() == ["2,0 12,0 12,4 2,4", "-2,4 -12,4 -12,0 -2,0"]
}

test "the two sides of a line show the whole figure between them" (seed: u32) {
  var rng = random.new(seed)
  pieces = Figure.random(5, edit rng).pieces()
  clock = Border { mark_count: 12 }
  for mirror in clock.mirrors() {
    front = Picture.of(pieces, clock.stand(mirror))
    back = Picture.of(pieces, clock.stand(border.Mirror { from: mirror.to, to: mirror.from }))
    expect total_area(front.whole() + back.whole()).is_near(2.0 * total_area(pieces), 1e-6)
  }
}

const flag: List<Piece> = [
  block(:red, 0.0, 0.0, 10.0, 15.0),
  block(:green, 10.0, 0.0, 20.0, 15.0),
  block(:yellow, 20.0, 0.0, 30.0, 15.0),
]

test "a presentable picture is cut, colorful, large enough, free of slivers and not too wide" {
  expect seen_at(5.0, flag).is_presentable()
  expect not seen_at(-3.0, flag).is_presentable()
  expect not seen_at(5.0, flag[..2]).is_presentable()
  expect not seen_at(9.0, flag).is_presentable()
  expect not seen_at(5.0, flag + [block(:orange, 30.0, 0.0, 42.0, 15.0)]).is_presentable()
  expect not seen_at(5.0, flag + [block(:orange, 0.0, 15.0, 30.0, 17.0)]).is_presentable()
  expect not seen_at(5.0, flag + [block(:orange, 10.0, 15.0, 13.0, 18.0)]).is_presentable()

  small = [Color.red, :green, :yellow].map(
    c => block(c, 0.0, 5.0 * F64(Int(c)), 10.0, 5.0 * F64(Int(c) + 1))
  )
  expect not seen_at(0.0, small).is_presentable()
}

test "a picture's build changes when the mirror moves to another piece, and not before" {
  expect seen_at(12.0, flag).build() == [:doubled, :hidden, :hidden, :cut, :hidden, :hidden]
  expect seen_at(18.0, flag).build() == seen_at(12.0, flag).build()
  expect seen_at(8.0, flag).build() == [:doubled, :hidden, :hidden, :doubled, :cut, :hidden]
}
