import ./blocks
import ./detective
import ./layout { Layout, Region, Shape }
import ./printer { Spot }
import ./proofreader
import ./puzzle { Level }
import ./reader { Move }
import ./sheet

const clock: Border = Border { mark_count: 12 }

test "a caption gives the line's marks in order, and the side to look from" {
  front = caption(clock, :real(Mirror { from: 2, to: 8 })).xml()
  back = caption(clock, :real(Mirror { from: 8, to: 2 })).xml()
  expect front.contains(">Mirror from 2 to 8<") and front.contains(">Look from 5.<")
  expect back.contains(">Mirror from 2 to 8<") and back.contains(">Look from 11.<")
}

test "the shade runs clockwise from the mirror's end back to its start" {
  expect shade(clock, Mirror { from: 12, to: 3 })
    .xml()
    .contains("M 30 0 A 30 30 0 0 1 -21.21 21.21 A 30 30 0 0 1 0 -30 Z")
  expect shade(clock, Mirror { from: 3, to: 12 })
    .xml()
    .contains("M 0 -30 A 30 30 0 0 1 21.21 -21.21 A 30 30 0 0 1 30 0 Z")
}

test "the shade behind a slanted mirror through the center stays on the ring" {
  puzzle = Puzzle.new(0, :easy)
  for printed in Layout.of(draw(puzzle)).cards {
    center = printed.drawing().ring.center()
    for shading in printed.all(:path).filter(path => path.paint.opacity < 1.0) {
      expect shading.outline.all(spot => spot.distance(center).is_near(15.0, 0.02))
    }
  }
}

expect explanation(:swapped(:red, :light_blue)) == "The red and the light blue have swapped."
expect explanation(:moved(:green)) == "The green piece has moved."

test "a diagram has the mirror on its marks, and the eye on the side that's seen" {
  master = Puzzle.new(1, :medium).master
  from_right = diagram(master, :real(Mirror { from: 12, to: 6 })).xml()
  expect from_right.contains(`<line x1="0" y1="-30" x2="0" y2="30"`)
  expect from_right.contains("translate(45 0)")
  expect diagram(master, :real(Mirror { from: 6, to: 12 })).xml().contains("translate(-45 0)")
  expect not diagram(master, :impostor(:moved(:red))).xml().contains("<line")
}

fn is_half_of(small: [Spot], full: [Spot]) -> Bool {
  small.size == full.size and every i, spot in small {
    full[i].distance(Spot { x: 2.0 * spot.x, y: 2.0 * spot.y }) < 0.02
  }
}

fn is_half_size_copy(small: [Shape], full: [Shape]) -> Bool {
  small.size == full.size and every i, shape in small {
    shape.ink == full[i].ink and is_half_of(shape.corners, full[i].corners)
  }
}

// Where a card's dot is on the page.
fn dot(card: Region, mark: Int) -> Spot {
  found = card.drawing()
  center = found.ring.center()
  Spot { x: center.x + found.marks[mark - 1].x, y: center.y + found.marks[mark - 1].y }
}

fn check_line(card: Region, move: Move) {
  [line] = card.all(:line) else panic("a card has one line")
  expect line.paint.width >= 0.5 and line.paint.stroke == highlight
  for mark in [move.from, move.to] {
    expect line.outline.any(end => end.distance(dot(card, mark)) < 0.01)
  }
}

// The shade covers just what's behind the mirror, but for the rounding of printed coordinates.
fn check_shade(card: Region, move: Move) {
  [shading] =
    card.all(:path).filter(path => path.paint.opacity < 1.0) else panic("a card has one shade")
  ring = card.drawing().ring
  expect shading.paint.opacity >= 0.5 and shading.paint.fill != "none"
  expect shading.outline.all(spot => spot.distance(ring.center()).is_near(15.0, 0.02))

  (from, to) = (dot(card, move.from), dot(card, move.to))
  is_eye_positive = dot(card, move.eye).distance_to_right(from, to) > 0.0
  for i in 0..30 * 30 {
    spot = Spot { x: ring.left + F64(i % 30), y: ring.top + F64(i / 30) }
    side = spot.distance_to_right(from, to)
    if spot.distance(ring.center()) < 14.95 and side.abs() > 0.01 {
      expect printer.covers(shading.outline, spot) == ((side > 0.0) != is_eye_positive)
    }
  }
}

// The eye is outside the ring, straight out from the dot that the caption names.
fn check_eye(card: Region, move: Move) {
  [lids] =
    card.all(:path).filter(path => path.paint.opacity == 1.0) else panic("a card has one eye")
  center = card.drawing().ring.center()
  middle = lids.bounds.center()
  expect lids.outline.all(spot => spot.distance(center) > 16.0)
  expect middle.distance(center).is_near(15.0 + middle.distance(dot(card, move.eye)), 0.01)
  expect card.all(:circle).count(pupil => lids.bounds.holds(pupil.bounds)) == 1
}

// The drawing on a card has to say what its caption does.
fn check_against_caption(card: Region) {
  proofreader.check_drawing(card, radius: 15.0)
  move = reader.read_caption(card) else {
    expect card.all(:line).is_empty() and card.all(:path).is_empty()
    return
  }

  check_line(card, move)
  check_shade(card, move)
  check_eye(card, move)

  // The shade is painted over the pieces, and the line over both.
  ring = card.drawing().ring
  var layers = card.elements
    .filter(
      each => each.kind is :polygon | :path | :line
        and each.bounds.center().distance(ring.center()) < 15.0
    )
    .map(each => each.kind)
  layers.dedup()
  expect layers == [:polygon, :path, :line]
}

test "each card of a key agrees with the sheet and with its own caption" (seed: u32, level: Level) {
  set_time_limit(120s)
  puzzle = Puzzle.new(seed, level)
  questions = Layout.of(sheet.draw(puzzle))
  answers = Layout.of(draw(puzzle))
  proofreader.check_page(answers)
  expect answers.rest.texts().has("Seed {seed}, level {level.name}")

  full = questions.rest.drawing()
  for i, card in answers.cards {
    expect is_half_of(card.drawing().marks, full.marks)
    expect is_half_size_copy(card.drawing().pieces, full.pieces)
    expect is_half_size_copy(card.picture(), questions.cards[i].picture())
    check_against_caption(card)
  }
}

test "every answer that a card could have is drawn right, and leaves room for the largest picture" {
  set_time_limit(120s)
  puzzle = Puzzle.new(1, each(Level.all))
  border = puzzle.master.border
  mirrors = border.mirrors().filter(mirror => border.viewpoint(mirror) is not none)
  wordiest = Answer.impostor(:swapped(:light_blue, :dark_blue))
  for batch in mirrors.chunks(5) {
    var answers = batch.map(mirror => Answer.real(mirror))
    answers.grow_to(6, wordiest)
    cards = answers.map(answer => card(puzzle.master, Target {
      picture: blocks.largest_picture(),
      answer,
    }))

    grid = drawing.card_grid(cards, cards_top, card_height)
    paper = Layout.of(drawing.page("Test", drawing.foot(puzzle), grid).xml())
    proofreader.check_page(paper)
    for printed in paper.cards { check_against_caption(printed) }
  }
}

fn check_explanation(puzzle: Puzzle) {
  paper = reader.read_sheet(sheet.draw(puzzle))
  cards = Layout.of(draw(puzzle)).cards
  slot = cards.find_where(each => each.texts().has("Impostor")) else panic("there's an impostor")
  truths = detective.true_explanations(paper, paper.cards[slot])
  [sentence] = cards[slot].texts().filter(text => text.ends_with(".")) else panic("it's explained")
  expect truths.has(sentence)
}

test "what a key says of its impostor is true of the printed sheet" (seed: u32, level: Level) {
  set_time_limit(120s)
  check_explanation(Puzzle.new(seed, level))
}

test "an impostor is explained truly where its mirror runs along the edge of a piece" {
  check_explanation(Puzzle.new(each(1403, 2322, 2709, 2883, 2940), :medium))
}

test "an impostor has no other true explanation, and a real picture has none" {
  (level, truths) = each(
    (
      Level.easy,
      "The light blue and the red have swapped. The red and the light blue have swapped.",
    ),
    (Level.medium, "The orange piece has moved."),
  )

  paper = reader.read_sheet(sheet.draw(Puzzle.new(7, level)))
  expect paper.cards.map(card => detective.true_explanations(paper, card).join(" "))
    == ["", "", "", "", truths, ""]
}
