// Finds the cards, the drawings and the pictures on a printed page. It goes by where things are on
// the paper, as a child does, and not by their order or their groups in the file.
import ./printer { Bounds, Element, Kind, Spot }

pub data Shape { ink: Text, corners: List<Spot> }

// A card with what's on it, or a page with what's on none of its cards.
pub data Region { bounds: Bounds, elements: List<Element> }

// The cards are in reading order.
pub data Layout { cards: List<Region>, rest: Region }

pub fn Layout.of(svg: Str) -> Layout {
  page = printer.print(svg)
  boxes = page.elements.filter(element => element.kind is :rect).map(element => element.bounds)
  frames = boxes.filter(box => not boxes.any(other => other.holds(box)))
  var cards = frames
    .sorted_by(frame => (frame.top, frame.left))
    .map(frame => Region { bounds: frame, elements: [] })
  var rest = Region { bounds: page.bounds, elements: [] }
  for element in page.elements {
    if frames.has(element.bounds) and element.paint.fill == "none" { continue }
    match cards.find_where(card => card.bounds.meets(element.bounds)) {
      some(i) => cards[i].elements.push(element)
      none => rest.elements.push(element)
    }
  }

  Layout { cards, rest }
}

pub fn Region.all(self, kind: Kind) -> List<Element> {
  @elements.filter(element => element.kind == kind)
}

pub fn Region.texts(self) -> List<Text> { @all(:text).map(text => text.words) }

// Rounding takes out the error of moving a corner onto the page and back.
fn measured_from(origin: Spot, spot: Spot) -> Spot {
  Spot { x: (spot.x - origin.x).round_to(6), y: (spot.y - origin.y).round_to(6) }
}

fn shapes(polygons: [Element], origin: Spot) -> List<Shape> {
  expect polygons.all(polygon => polygon.paint.opacity == 1.0)
  polygons.map(polygon => Shape {
    ink: polygon.paint.fill,
    corners: polygon.outline.map(corner => measured_from(origin, corner)),
  })
}

fn Region.ring(self) -> Bounds? {
  @elements.first_where(each => each.kind is :circle and each.paint.fill == "none")?.bounds
}

// A figure in its ring. The marks are in numerical order, and they and the pieces are measured from
// the ring's center.
pub data Drawing { ring: Bounds, marks: List<Spot>, pieces: List<Shape> }

// A number belongs to the dot that's nearest to it.
pub fn Region.drawing(self) -> Drawing {
  ring = @ring() else panic("a drawing has a ring")
  dots = @all(:circle).filter(circle => circle.paint.fill != "none").map(dot => dot.bounds.center())
  var marks = List<Spot>()
  while @elements.first_where(each => each.words == "{marks.size + 1}") is some(number) {
    dot = dots.min_by(spot => spot.distance(number.bounds.center())) else panic("there are dots")
    marks.push(measured_from(ring.center(), dot))
  }

  pieces = @all(:polygon).filter(polygon => ring.meets(polygon.bounds))
  Drawing { ring, marks, pieces: shapes(pieces, ring.center()) }
}

fn Region.picture_polygons(self) -> List<Element> {
  @all(:polygon).filter(polygon => not (@ring() is some(ring) and ring.meets(polygon.bounds)))
}

pub fn Region.picture_bounds(self) -> Bounds {
  Bounds.of(@picture_polygons().flat_map(polygon => polygon.outline))
}

// The shapes that aren't in a ring, measured from their middle.
pub fn Region.picture(self) -> List<Shape> {
  shapes(@picture_polygons(), @picture_bounds().center())
}
