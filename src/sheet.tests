import ./blocks
import ./layout { Layout, Region }
import ./printer { Paint }
import ./proofreader
import ./puzzle { Level }

// How each thing on a card is painted, and where its middle is, to a tenth of a millimeter. The
// picture counts as one thing, without its colors.
fn trimmings(card: Region) -> Set<Text> {
  Set.of(card.elements.map(element => {
    (bounds, paint) = if element.kind is :polygon {
      (card.picture_bounds(), Paint { ..element.paint, fill: "" })
    } else {
      (element.bounds, element.paint)
    }

    across = (bounds.center().x - card.bounds.left).round_to(6).round_to(1)
    down = (bounds.center().y - card.bounds.top).round_to(6).round_to(1)
    "{element.kind} at {across}, {down} in {paint}"
  }))
}

test "a sheet is laid out at full size, and its cards differ only in their pictures" (
  seed: u32,
  level: Level,
) {
  set_time_limit(120s)
  page = Layout.of(draw(Puzzle.new(seed, level)))
  proofreader.check_page(page)
  proofreader.check_drawing(page.rest, radius: 30.0)
  expect page.rest.texts().has("Seed {seed}, level {level.name}")

  counts = (page.rest.all(:polygon).size, page.rest.drawing().marks.size)
  expect counts == match level {
    :easy => (4, 8)
    :medium => (5, 12)
    :hard => (6, 16)
  }

  for i, card in page.cards {
    expect card.texts() == ["ABCDEF"[i..i + 1], "from", "to", "look from"]
    expect card.all(:rect).size == 3
    expect trimmings(card) == trimmings(page.cards[0])
  }
}

test "the largest picture stays on its card, and off the answer boxes" {
  cards = drawing.card_grid(List.filled(6, card(blocks.largest_picture())), 92.0, card_height)
  proofreader.check_page(Layout.of(drawing.page("Test", Puzzle.new(1, :easy), cards)))
}
