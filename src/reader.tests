// Reads what a printed sheet shows and what a printed key says. It solves nothing.
import ./layout { Layout, Region, Shape }
import ./printer { Spot }

// The marks are in numerical order.
pub data Sheet { marks: List<Spot>, master: List<Shape>, cards: List<List<Shape>> }

pub fn read_sheet(svg: Str) -> Sheet {
  page = Layout.of(svg)
  drawing = page.rest.drawing()
  Sheet {
    marks: drawing.marks,
    master: drawing.pieces,
    cards: page.cards.map(card => card.picture()),
  }
}

// A mirror between two marks, and a mark on the side to look from.
pub data Move { from: Int, to: Int, eye: Int }

fn mark_number(text: Str) -> Int { text.to_int() else panic("{text} isn't a mark") }

// The answer in a card's caption, which is none for an impostor.
pub fn read_caption(card: Region) -> Move? {
  texts = card.texts()
  lines = texts.filter_map(text => text.strip_prefix("Mirror from "))
  eyes = texts.filter_map(text => text.strip_prefix("Look from "))
  expect lines.size == eyes.size and lines.size + texts.count(text => text == "Impostor") == 1

  (from, some(to)) = (try lines.first()).cut_text(" to ") else panic("a mirror has two marks")
  Move { from: mark_number(from), to: mark_number(to), eye: mark_number(eyes[0].trim_suffix(".")) }
}

pub fn read_key(svg: Str) -> List<Move?> { Layout.of(svg).cards.map(card => read_caption(card)) }
