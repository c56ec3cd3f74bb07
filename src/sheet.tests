import math { tau }
import ./blocks
import ./layout { Layout, Region }
import ./overlay
import ./printer { Paint, Spot }
import ./proofreader
import ./puzzle { Level }
import ./solver

// How each thing on a card is painted, and where its middle is, to a tenth of a millimeter. The
// picture counts as one thing, without its colors.
fn trimmings(card: Region) -> Set<Text> {
  Set.of(card.elements.map(element => {
    (bounds, paint) = if element.kind is :polygon {
      (card.picture_bounds(), Paint { ..element.paint, fill: "" })
    } else {
      (element.bounds, element.paint)
    }

    across = (bounds.center().x - card.bounds.left).round_to(6).round_to(1)
    down = (bounds.center().y - card.bounds.top).round_to(6).round_to(1)
    "{element.kind} at {across}, {down} in {paint}"
  }))
}

test "a sheet is laid out at full size, and its cards differ only in their pictures" (
  seed: u32,
  level: Level,
) {
  set_time_limit(120s)
  page = Layout.of(draw(Puzzle.new(seed, level)))
  proofreader.check_page(page)
  proofreader.check_drawing(page.rest, radius: 30.0)
  expect page.rest.texts().has("Seed {seed}, level {level.name}")

  counts = (page.rest.all(:polygon).size, page.rest.drawing().marks.size)
  expect counts == match level {
    :easy => (4, 8)
    :medium => (5, 12)
    :hard => (6, 16)
  }

  for i, card in page.cards {
    expect card.texts() == ["ABCDEF"[i..i + 1], "from", "to", "look from"]
    expect card.all(:rect).size == 3
    expect trimmings(card) == trimmings(page.cards[0])
  }
}

test "the largest picture stays on its card, and off the answer boxes" {
  cards = drawing.card_grid(List.filled(6, card(blocks.largest_picture())), 92.0, card_height)
  foot = drawing.foot(Puzzle.new(1, :easy))
  proofreader.check_page(Layout.of(drawing.page("Test", foot, cards).xml()))
}

test "a sheet whose impostor can be made between the dots doesn't say that no mirror can make it" {
  puzzle = Puzzle.new(7664, :easy)
  svg = draw(puzzle)
  paper = solver.read_sheet(svg)
  expect puzzle.targets[1].answer is :impostor(_)

  // This mirror runs from between dots 5 and 6 to between dots 1 and 2.
  seen = overlay.in_front(paper.master, Spot { x: -24.3, y: 17.6 }, Spot { x: 27.39, y: -12.24 })
  expect overlay.reaches(overlay.right_half(paper.cards[1]), seen, 99.0)
  expect not Layout.of(svg).rest.texts().join(" ").contains("no mirror can make it")
}

// Where the ends of a mirror may be, going by the words of the sheet's warning. Unless that keeps
// to the dots, it speaks for the whole ring.
fn ends_in_warning(page: Layout) -> List<Spot> {
  words = page.rest.texts().join(" ")
  (_, some(rest)) = words.cut_text("is an impostor") else panic("a sheet warns of its impostor")
  if rest.cut('.').0.contains("from dot to dot") { return page.rest.drawing().marks }
  List.filled_by(96, i => printer.around(Spot { x: 0.0, y: 0.0 }, 30.0, tau * F64(i) / 96.0))
}

test "no mirror that a sheet's warning speaks of makes its impostor" (seed: u32, level: Level) {
  set_time_limit(120s)
  puzzle = Puzzle.new(seed, level)
  page = Layout.of(draw(puzzle))
  slot =
    puzzle.targets.find_where(target => target.answer is :impostor(_)) else panic("there's one")
  impostor = overlay.right_half(page.cards[slot].picture())
  pieces = page.rest.drawing().pieces
  ends = ends_in_warning(page)
  for from in ends {
    for to in ends.filter(end => end != from) {
      expect not overlay.reaches(impostor, overlay.in_front(pieces, from, to), 75.1)
    }
  }
}
