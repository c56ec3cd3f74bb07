// The page that each child gets. The figure and the pictures are all at full size.
import markup
import ./drawing { TextStyle, card_width, gray, margin }
import ./example { Example, example_slot }
import ./geometry { Point }
import ./picture { Picture, max_picture_width }
import ./puzzle { Puzzle }

// Where things are on the page, in millimeters from its top left corner.
const ring_center: Point = Point { x: 158.0, y: 50.0 }
const warning_y = 72.0
const name_y = 87.0
const cards_top = 92.0

const card_height = 57.0

const instructions: [Str] = [
  "Stand your mirror on the drawing, so that it",
  "runs from one numbered dot to another.",
  "Look at the drawing and the mirror together.",
  "",
  "Can you make each picture? You may need",
  "to turn the page. Write down the two dots,",
  "and a dot on the side that you look from.",
]

// An impostor is only checked against the marked lines, and a mirror between the dots may make it.
const warning: [Str] = [
  "One picture is an impostor: no mirror from",
  "dot to dot can make it. Cross it out!",
]

fn answer_box(y: F64, label: Str, written: Int?) -> Html {
  caption = drawing.text(0.0, -1.0, label, TextStyle { size: 2.5, ink: gray })
  var svg = Html.join([caption, drawing.frame(12.0, 8.0)])
  if written is some(mark) {
    svg.add(drawing.text(6.0, 5.8, "{mark}", TextStyle { size: 5.0, anchor: :middle }))
  }

  drawing.placed(3.0, y, svg)
}

// It's below the card's letter and narrow, since a picture may take all the room to its right.
fn example_label() -> Html { drawing.text(3.0, 12.0, "Example", TextStyle { size: 3.0 }) }

// This isn't given the picture's answer, so that only an example's card can depend on it.
fn card(picture: Picture, example: Example? = none) -> Html {
  center_x = card_width - 2.5 - max_picture_width / 2.0
  Html.join([
    if example is none { "" } else { example_label() },
    answer_box(17.0, "from", example?.from),
    answer_box(31.0, "to", example?.to),
    answer_box(45.0, "look from", example?.look_from),
    drawing.placed(center_x, card_height / 2.0, drawing.centered(picture)),
  ])
}

fn name_line(y: F64) -> Html {
  Html.join([
    drawing.text(margin, y, "Name", TextStyle { size: 3.8, ink: gray }),
    drawing.line(Point { x: margin + 13.0, y }, Point { x: margin + card_width, y }, 0.2, gray),
  ])
}

pub fn page(puzzle: Puzzle, sheet_number: Int?, example: Example? = none) -> Html
    uses markup.any_html {
  master = Html.join([
    drawing.marked_border(puzzle.master.border, font_size: 4.0),
    drawing.pieces(puzzle.master.figure.pieces()),
  ])

  cards = List.filled_by(puzzle.targets.size, i => {
    card(puzzle.targets[i].picture, if i == example_slot { example } else { none })
  })

  content = Html.join([
    drawing.paragraph(margin, drawing.intro_y, instructions, TextStyle { size: 3.8 }),
    drawing.paragraph(margin, warning_y, warning, TextStyle { size: 3.8, is_bold: true }),
    name_line(name_y),
    drawing.sheet_label(margin + card_width + 3.0, name_y, sheet_number),
    drawing.placed(ring_center.x, ring_center.y, master),
    drawing.card_grid(cards, cards_top, card_height),
  ])

  drawing.page("Where does the mirror go?", drawing.foot(puzzle), content)
}

// The sheet as an SVG file of its own.
pub fn draw(puzzle: Puzzle, example: Example? = none) -> Text uses markup.any_html {
  page(puzzle, none, example).xml()
}
