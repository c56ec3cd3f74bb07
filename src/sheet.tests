import math { tau }
import ./blocks
import ./key
import ./layout { Layout, Region }
import ./overlay
import ./pocket_mirror
import ./printer { Element, Paint, Spot }
import ./proofreader
import ./puzzle { Level }
import ./reader { Move }

// How each thing on a card is painted, and where its middle is, to a tenth of a millimeter. The
// picture counts as one thing, without its colors.
fn trimmings(card: Region) -> Set<Text> {
  Set.of(card.elements.map(element => {
    (bounds, paint) = if element.kind is :polygon {
      (card.picture_bounds(), Paint { ..element.paint, fill: "" })
    } else {
      (element.bounds, element.paint)
    }

    across = (bounds.center().x - card.bounds.left).round_to(6).round_to(1)
    down = (bounds.center().y - card.bounds.top).round_to(6).round_to(1)
    "{element.kind} at {across}, {down} in {paint}"
  }))
}

test "a sheet is laid out at full size, and its cards differ only in their pictures" (
  seed: u32,
  level: Level,
) {
  set_time_limit(120s)
  page = Layout.of(draw(Puzzle.new(seed, level)))
  proofreader.check_page(page)
  proofreader.check_drawing(page.rest, radius: 30.0)
  expect page.rest.texts().has("Seed {seed}, level {level.name}")

  counts = (page.rest.all(:polygon).size, page.rest.drawing().marks.size)
  expect counts == match level {
    :easy => (4, 8)
    :medium => (5, 12)
    :hard => (6, 16)
  }

  for i, card in page.cards {
    expect card.texts() == ["ABCDEF"[i..i + 1], "from", "to", "look from"]
    expect card.all(:rect).size == 3
    expect trimmings(card) == trimmings(page.cards[0])
  }
}

test "the largest picture stays on its card, and off the answer boxes" {
  cards = drawing.card_grid(List.filled(6, card(blocks.largest_picture())), cards_top, card_height)
  foot = drawing.foot(Puzzle.new(1, :easy))
  proofreader.check_page(Layout.of(drawing.page("Test", foot, cards).xml()))
}

test "a sheet whose impostor can be made between the dots doesn't say that no mirror can make it" {
  puzzle = Puzzle.new(7664, :easy)
  svg = draw(puzzle)
  paper = reader.read_sheet(svg)
  expect puzzle.targets[1].answer is :impostor(_)

  // This mirror runs from between dots 5 and 6 to between dots 1 and 2.
  seen = overlay.in_front(paper.master, Spot { x: -24.3, y: 17.6 }, Spot { x: 27.39, y: -12.24 })
  expect overlay.reaches(overlay.right_half(paper.cards[1]), seen, 99.0)
  expect not Layout.of(svg).rest.texts().join(" ").contains("no mirror can make it")
}

// Where the ends of a mirror may be, going by the words of the sheet's warning. Unless that keeps
// to the dots, it speaks for the whole ring.
fn ends_in_warning(page: Layout) -> List<Spot> {
  words = page.rest.texts().join(" ")
  (_, some(rest)) = words.cut_text("is an impostor") else panic("a sheet warns of its impostor")
  if rest.cut('.').0.contains("from dot to dot") { return page.rest.drawing().marks }
  List.filled_by(96, i => printer.around(Spot { x: 0.0, y: 0.0 }, 30.0, tau * F64(i) / 96.0))
}

test "no mirror that a sheet's warning speaks of makes its impostor" (seed: u32, level: Level) {
  set_time_limit(120s)
  puzzle = Puzzle.new(seed, level)
  page = Layout.of(draw(puzzle))
  slot =
    puzzle.targets.find_where(target => target.answer is :impostor(_)) else panic("there's one")
  impostor = overlay.right_half(page.cards[slot].picture())
  pieces = page.rest.drawing().pieces
  for mirror in pocket_mirror.all(ends_in_warning(page)) {
    expect not overlay.reaches(impostor, overlay.seen_in(mirror, pieces), 75.1)
  }
}

// The one text in each of a card's boxes, from the top down. A box has its label just above it.
fn written_in_boxes(card: Region) -> List<Element> {
  texts = card.all(:text)
  ["from", "to", "look from"].map(words => {
    label = texts.first_where(text => text.words == words) else panic("a box has a label")
    [box] = card.all(:rect).filter(rect => 0.0 < rect.bounds.top - label.bounds.bottom < 2.0)
      else panic("a label has one box")
    [written] = texts.filter(text => box.bounds.holds(text.bounds, margin: 1.0))
      else panic("a box has one number")
    written
  })
}

fn read_example(card: Region) -> Move {
  [from, to, eye] = written_in_boxes(card).filter_map(text => text.words.to_int())
    else panic("each box has a number")
  Move { from, to, eye }
}

// The proofreader wants every box empty. A number has room if it's inside a box that has.
fn without_numbers(take page: Layout) -> Layout {
  numbers = written_in_boxes(page.cards[0])
  page.cards[0].elements.retain(element => not numbers.has(element))
  page
}

fn type_size(text: Element) -> F64 { text.bounds.bottom - text.bounds.top }

fn check_example(puzzle: Puzzle, example: Example) {
  svg = draw(puzzle, example)
  page = Layout.of(svg)

  // The boxes say what the key does, and a mirror that's stood there makes the picture.
  move = read_example(page.cards[0])
  expect move == reader.read_key(key.draw(puzzle))[0]
  paper = reader.read_sheet(svg)
  seen = overlay.seen_in(pocket_mirror.following(move, paper.marks), paper.master)
  expect overlay.reaches(overlay.right_half(paper.cards[0]), seen, 99.0)

  instruction = page.rest.all(:text).first_where(text => text.words.starts_with("Stand your"))
    else panic("a sheet has instructions")
  for number in written_in_boxes(page.cards[0]) {
    expect number.paint == instruction.paint and type_size(number) >= type_size(instruction)
  }

  // The word has room too. Without it and the numbers, this is the plain sheet.
  var rubbed_out = without_numbers(page)
  proofreader.check_page(rubbed_out)
  expect rubbed_out.cards[0].texts().count(text => text == "Example") == 1
  rubbed_out.cards[0].elements.retain(element => element.words != "Example")
  expect rubbed_out == Layout.of(draw(puzzle))
}

test "an example's numbers are the key's and make picture A, and the rest is the plain sheet" (
  seed: u32,
  level: Level,
) {
  set_time_limit(120s)
  puzzle = Puzzle.new(seed, level)
  match Example.of(puzzle) {
    some(example) => check_example(puzzle, example)
    none => expect reader.read_key(key.draw(puzzle))[0] is none
  }
}

test "an example's numbers are printed in their own boxes, at each level" {
  (seed, level, move): (u32, Level, Move) = each(
    (455, :easy, Move { from: 2, to: 6, eye: 4 }),
    (455, :medium, Move { from: 5, to: 10, eye: 1 }),
    (31, :hard, Move { from: 1, to: 8, eye: 12 }),
  )

  puzzle = Puzzle.new(seed, level)
  example = Example.of(puzzle) else panic("picture A is real")
  expect read_example(Layout.of(draw(puzzle, example)).cards[0]) == move
  check_example(puzzle, example)
}

test "an example's word and its widest numbers have room beside the largest picture" {
  var cards = List.filled(6, card(blocks.largest_picture()))
  cards[0] = card(blocks.largest_picture(), Example { from: 10, to: 16, look_from: 13 })
  page =
    Layout.of(drawing.page("Test", "Test", drawing.card_grid(cards, cards_top, card_height)).xml())
  proofreader.check_page(without_numbers(page))
  expect read_example(page.cards[0]) == Move { from: 10, to: 16, eye: 13 }
}
