// The circle around the figure, whose marks are numbered like a clock's, and the mirrors that can
// stand between two of them.
import ./geometry { Point }

pub const border_radius = 30.0

pub type MarkCount = Int where 4 <= it <= 16
pub type Mark = Int where 1 <= it <= 16

// A line and a side to look from. The mirror faces the arc that runs clockwise from `from` to `to`,
// so swapping the two gives the other side of the same line.
pub data Mirror { from: Mark, to: Mark }

pub data Border { mark_count: MarkCount }

pub spec fn Border.is_marked(self, mirror: Mirror) -> Bool {
  mirror.from != mirror.to and mirror.from <= @mark_count and mirror.to <= @mark_count
}

pub fn Border.mirrors(self) -> List<Mirror> {
  // No line or side is left out.
  claim every mirror: Mirror { result.has(mirror) == @is_marked(mirror) }

  var all = List<Mirror>()
  for from in 1..@mark_count + 1 {
    for to in 1..@mark_count + 1 {
      invariant every m: Mirror {
        all.has(m) == (@is_marked(m) and (m.from < from or (m.from == from and m.to < to)))
      }

      if from != to { all.push(Mirror { from, to }) }
    }
  }

  all
}

// How far the mark is from the top, clockwise.
pub fn Border.degrees(self, mark: Mark) -> F64 { F64(360 * mark) / F64(@mark_count) }

pub fn Border.position(self, mark: Mark, radius: F64 = border_radius) -> Point {
  Point { x: 0.0, y: -radius }.turned(@degrees(mark))
}

fn Border.steps_in_front(self, mirror: Mirror) -> Int {
  (mirror.to - mirror.from).floor_mod(@mark_count)
}

// The mark to look from. There's none in front of a mirror that stands between neighbors.
pub fn Border.viewpoint(self, mirror: Mirror) -> Mark? {
  claim if @is_marked(mirror) and result is some(mark) {
    mark <= @mark_count and mirror.faces(mark)
  }

  steps = @steps_in_front(mirror)
  if steps < 2 { none } else { (mirror.from + steps / 2 - 1) % @mark_count + 1 }
}

// The marks from `first` clockwise to `last`, with both of those.
pub data Run { first: Mark, last: Mark }

spec fn Run.includes(self, mark: Mark) -> Bool {
  if @first <= @last { @first <= mark <= @last } else { mark >= @first or mark <= @last }
}

// Going clockwise from the mirror's start, the mark comes before its end.
pub spec fn Mirror.faces(self, mark: Mark) -> Bool {
  @from < mark < @to or mark < @to < @from or @to < @from < mark
}

// Every mark that's right to look from. There's none if the mirror stands between neighbors.
pub fn Border.run_in_front(self, mirror: Mirror) -> Run? {
  claim every mark: Mark {
    if @is_marked(mirror) and mark <= @mark_count {
      (result is some(run) and run.includes(mark)) == mirror.faces(mark)
    }
  }

  claim if result is some(run) { run.first <= @mark_count and run.last <= @mark_count }

  if @steps_in_front(mirror) < 2 { return none }
  Run { first: mirror.from % @mark_count + 1, last: (mirror.to - 2).floor_mod(@mark_count) + 1 }
}

// Where a mirror stands: turning the paper by `degrees` makes it face right, along x = `offset`.
pub data Stand { degrees: F64, offset: F64 }

pub fn Border.stand(self, mirror: Mirror) -> Stand {
  half_arc = F64(180 * @steps_in_front(mirror)) / F64(@mark_count)
  Stand {
    degrees: 90.0 - @degrees(mirror.from) - half_arc,
    offset: border_radius * half_arc.to_radians().cos(),
  }
}

// Gives the point as the mirror sees it: x is the distance in front, and y runs along the glass.
pub fn Stand.locate(self, point: Point) -> Point {
  point.turned(@degrees).minus(Point { x: @offset, y: 0.0 })
}
