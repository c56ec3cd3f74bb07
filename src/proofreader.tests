// The checks of a page's layout that the sheet, the key and the marking table share.
import math { tau }
import ./layout { Layout, Region }
import ./overlay
import ./printer { Bounds, Element, Spot }

// A line's outline has no area, so this gives it its width.
fn inked(element: Element) -> List<Spot> {
  [from, to] = element.outline else return element.outline
  share = element.paint.width / 2.0 / from.distance(to)
  [(from, share), (to, share), (to, -share), (from, -share)].map(((end, aside)) => Spot {
    x: end.x + aside * (to.y - from.y),
    y: end.y - aside * (to.x - from.x),
  })
}

// A text or a box has to have its patch of paper to itself.
fn is_drawn_over(patch: Element, other: Element) -> Bool {
  patch.bounds.meets(other.bounds) and overlay.intersection(patch.outline, inked(other)) > 0.0
}

// Lists what's too near the region's edge, and each text or box that something is drawn over.
fn crowding(region: Region, margin: F64) -> List<Text> {
  var found = List<Text>()
  for i, element in region.elements {
    name = "the {element.kind} {element.words} at {element.bounds}"
    if not region.bounds.holds(element.bounds, margin) { found.push("{name} sticks out") }
    if element.kind is not :text | :rect { continue }
    for j, other in region.elements {
      if i != j and is_drawn_over(element, other) { found.push("a {other.kind} is over {name}") }
    }
  }

  found
}

// The page fits A4 and US Letter, with room for a printer's margins.
pub fn check_paper(page: Layout) {
  expect page.rest.bounds == Bounds { left: 0.0, top: 0.0, right: 210.0, bottom: 279.0 }
  expect crowding(page.rest, margin: 6.0) == []
}

// The page fits its paper, and has six lettered cards.
pub fn check_page(page: Layout) {
  check_paper(page)
  expect page.cards.size == 6
  for i, card in page.cards {
    expect card.texts().has("ABCDEF"[i..i + 1])
    expect page.rest.bounds.holds(card.bounds, margin: 6.0)
    expect not page.cards[..i].any(earlier => earlier.bounds.meets(card.bounds))
    expect crowding(card, margin: 1.0) == []

    picture = card.picture_bounds()
    expect card.elements.all(each => each.kind is :polygon or not each.bounds.meets(picture))
  }
}

// The dots are on the ring like a clock's numbers, and the figure fills the middle four fifths.
pub fn check_drawing(region: Region, radius: F64) {
  drawing = region.drawing()
  expect drawing.ring.width().is_near(2.0 * radius, 1e-6)
  for i, mark in drawing.marks {
    angle = tau * F64(i + 1) / F64(drawing.marks.size)
    expect mark.distance(Spot { x: radius * angle.sin(), y: -radius * angle.cos() }) < 0.01
  }

  reach = drawing.pieces.flat_map(piece => piece.corners.map(c => c.x.hypot(c.y))).max()
  expect reach is some(distance) and (distance - 0.8 * radius).abs() < 0.01
}
