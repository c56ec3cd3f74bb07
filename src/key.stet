// The page that the club's leader keeps. It has the sheet's cards in the same order.
import markup
import ./border { Border, Mirror, border_radius }
import ./drawing { TextStyle, dark, highlight, margin, number }
import ./figure { Change }
import ./geometry { Point }
import ./master { Master }
import ./puzzle { Answer, Puzzle, Target }
import ./written_answer { WrittenAnswer }

// Where things are on the page, in millimeters from its top left corner.
const sheet_label_x = 172.0
const cards_top = 44.0

// A card has the diagram and the picture side by side. Their centers are from the card's corner.
const card_height = 73.0
const diagram_center: Point = Point { x: 27.0, y: 44.0 }
const picture_center: Point = Point { x: 72.0, y: diagram_center.y }
const scale = 0.5

const legend: [Str] = [
  "The thick line is the mirror, and the shaded part is hidden behind it. Look from the eye.",
  "The two dots may be written in either order, and any dot on the eye's side is right.",
]

fn arc_to(end: Point) -> Text {
  "A {number(border_radius)} {number(border_radius)} 0 0 1 {number(end.x)} {number(end.y)}"
}

// Covers the part of the circle that's behind the mirror. That takes two arcs, since the ends of a
// half circle, once they're rounded, say too little about where its center is.
fn shade(border: Border, mirror: Mirror) -> Html {
  from = border.position(mirror.from)
  to = border.position(mirror.to)
  behind = Point { x: -border_radius, y: 0.0 }.turned(-border.stand(mirror).degrees)
  """
    <path d="M {number(to.x)} {number(to.y)} {arc_to(behind)} {arc_to(from)} Z" fill="#e4e7ec" fill-opacity="0.82"/>

    """
}

fn eye(center: Point) -> Html {
  lids: Html = """
    <path d="M -5.5 0 Q 0 -6 5.5 0 Q 0 6 -5.5 0 Z" fill="white" stroke="{highlight}" stroke-width="0.8" stroke-linejoin="round"/>

    """

  drawing.placed(center.x, center.y, Html.join([
    lids,
    drawing.dot(Point { x: 0.0, y: 0.0 }, 2.0, highlight),
  ]))
}

fn diagram(master: Master, answer: Answer) -> Html {
  border = master.border
  var svg = drawing.pieces(master.figure.pieces())
  if answer is :real(mirror) {
    svg.add(shade(border, mirror))
    svg.add(drawing.line(border.position(mirror.from), border.position(mirror.to), 1.5, highlight))
    look_from = WrittenAnswer.of(border, mirror).look_from
    svg.add(eye(border.position(look_from, border_radius + 15.0)))
  }

  svg.add(drawing.marked_border(border, font_size: 5.0))
  svg
}

fn explanation(change: Change) -> Text {
  match change {
    :swapped(one, other) => "The {one.word} and the {other.word} have swapped."
    :moved(color) => "The {color.word} piece has moved."
  }
}

fn caption(border: Border, answer: Answer) -> Html {
  (verdict, detail, ink) = match answer {
    :real(mirror) => {
      written = WrittenAnswer.of(border, mirror)
      (
        "Mirror from {written.ends.from} to {written.ends.to}",
        "Look from {written.look_from}.",
        dark,
      )
    }
    :impostor(change) => ("Impostor", explanation(change), highlight)
  }

  Html.join([
    drawing.text(12.0, 7.4, verdict, TextStyle { size: 4.0, is_bold: true, ink }),
    drawing.text(12.0, 12.6, detail, TextStyle { size: 3.1, ink }),
  ])
}

fn scaled(content: Html) -> Html { "<g transform=\"scale({number(scale)})\">\n{content}</g>\n" }

fn card(master: Master, target: Target) -> Html {
  Html.join([
    caption(master.border, target.answer),
    drawing.placed(diagram_center.x, diagram_center.y, scaled(diagram(master, target.answer))),
    drawing.placed(picture_center.x, picture_center.y, scaled(drawing.centered(target.picture))),
  ])
}

pub fn page(puzzle: Puzzle, sheet_number: Int?) -> Html uses markup.any_html {
  cards = puzzle.targets.map(target => card(puzzle.master, target))
  content = Html.join([
    drawing.sheet_label(sheet_label_x, drawing.heading_y, sheet_number),
    drawing.paragraph(margin, drawing.intro_y, legend, TextStyle { size: 3.6 }),
    drawing.card_grid(cards, cards_top, card_height),
  ])

  drawing.page("Where does the mirror go? The key", drawing.foot(puzzle), content)
}

// The key as an SVG file of its own.
pub fn draw(puzzle: Puzzle) -> Text uses markup.any_html { page(puzzle, none).xml() }
