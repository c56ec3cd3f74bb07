// The SVG that every page is drawn with. One unit is a millimeter.
import markup
import ./border { Border, border_radius }
import ./figure { Piece }
import ./geometry { Point }
import ./picture { Picture }
import ./puzzle { Puzzle }

// As wide as A4 and as tall as US Letter, so that it prints at full size on either.
const page_width = 210.0
const page_height = 279.0
pub const margin = 12.0

// The baselines of a page's heading, and of the first line of the words below it.
pub const heading_y = 20.0
pub const intro_y = 29.5

pub const dark = "#22252b"
pub const gray = "#6b7280"
pub const pale = "#c5cad3"
pub const highlight = "#b5179e"

pub fn number(value: F64) -> Text { "{value.round_to(2) + 0.0}" }  // Adding 0 turns -0 into 0.

fn point_list(points: [Point]) -> Text {
  points.map(point => "{number(point.x)},{number(point.y)}").join(" ")
}

// Draws content that was laid out around the origin around another point.
pub fn placed(x: F64, y: F64, content: Html) -> Html {
  "<g transform=\"translate({number(x)} {number(y)})\">\n{content}</g>\n"
}

pub type Anchor = start | middle | end

pub data TextStyle { size: F64, anchor: Anchor = :start, ink: Str = dark, is_bold: Bool = false }

pub fn text(x: F64, y: F64, words: Str, style: TextStyle) -> Html {
  weight = if style.is_bold { "bold" } else { "normal" }
  """
    <text x="{number(x)}" y="{number(y)}" font-size="{number(style.size)}" font-weight="{weight}" text-anchor="{style.anchor.name}" fill="{style.ink}">{words}</text>

    """
}

// Lines of text, one below the other.
pub fn paragraph(x: F64, y: F64, lines: [Str], style: TextStyle) -> Html {
  Html.join(
    List.filled_by(lines.size, i => text(x, y + 1.45 * style.size * F64(i), lines[i], style))
  )
}

pub fn dot(center: Point, radius: F64, ink: Str) -> Html {
  """
    <circle cx="{number(center.x)}" cy="{number(center.y)}" r="{number(radius)}" fill="{ink}"/>

    """
}

pub fn line(from: Point, to: Point, width: F64, ink: Str) -> Html {
  """
    <line x1="{number(from.x)}" y1="{number(from.y)}" x2="{number(to.x)}" y2="{number(to.y)}" stroke="{ink}" stroke-width="{number(width)}" stroke-linecap="round"/>

    """
}

pub fn frame(width: F64, height: F64) -> Html {
  """
    <rect width="{number(width)}" height="{number(height)}" rx="2" fill="none" stroke="{pale}" stroke-width="0.35"/>

    """
}

pub fn pieces(all: [Piece]) -> Html {
  var polygons = List<Html>()
  for piece in all {
    polygons.push(
      "<polygon fill=\"{piece.color.ink}\" points=\"{point_list(piece.shape.corners)}\"/>\n"
    )
  }

  "<g stroke=\"{dark}\" stroke-width=\"0.3\" stroke-linejoin=\"round\">\n{polygons}</g>\n"
}

// Draws both halves, centered on the origin. Its position on the mirror would be a clue.
pub fn centered(picture: Picture) -> Html {
  (top, bottom) = picture.extent() else panic("a target isn't blank")
  placed(0.0, -(top + bottom) / 2.0, pieces(picture.whole()))
}

pub fn marked_border(border: Border, font_size: F64) -> Html {
  var svg: Html = """
    <circle r="{number(border_radius)}" fill="none" stroke="{pale}" stroke-width="0.35"/>

    """

  for mark in 1..border.mark_count + 1 {
    label = border.position(mark, border_radius + 1.1 * font_size)
    svg.add(dot(border.position(mark), 0.8, dark))
    svg.add(text(label.x, label.y + 0.36 * font_size, "{mark}", TextStyle {
      size: font_size,
      anchor: :middle,
    }))
  }

  svg
}

pub const card_width = 92.0
const card_gap = 2.0

pub fn card_letter(index: Int) -> Text { "{Char(u8('A' + index))}" }

// Frames and letters the cards, two to a row, from `top` down. Each is drawn from
// its own top left corner.
pub fn card_grid(cards: [Html], top: F64, card_height: F64) -> Html {
  var svg: Html = ""
  for i, card in cards {
    letter = text(3.0, 8.0, card_letter(i), TextStyle { size: 6.0, is_bold: true })
    svg.add(
      placed(
        margin + F64(i % 2) * (card_width + card_gap),
        top + F64(i / 2) * (card_height + card_gap),
        Html.join([frame(card_width, card_height), letter, card]),
      )
    )
  }

  svg
}

// What a page's foot says of the puzzle that it's for.
pub fn foot(puzzle: Puzzle) -> Text { "Seed {puzzle.seed}, level {puzzle.level.name}" }

// Says which of a set's sheets a page is for. A page that's in no set has nothing here.
pub fn sheet_label(x: F64, y: F64, sheet_number: Int?) -> Html {
  n = sheet_number else return ""
  text(x, y, "Sheet {n}", TextStyle { size: 5.0, is_bold: true })
}

// A whole SVG image. It has its own margins, and a browser that added more would print it on two
// pages.
pub fn page(title: Str, foot_words: Str, content: Html) -> Html {
  heading = text(margin, heading_y, title, TextStyle { size: 6.6, is_bold: true })
  footer = text(page_width - margin, page_height - 7.5, foot_words, TextStyle {
    size: 2.8,
    anchor: :end,
    ink: gray,
  })

  // An Html literal can't have a style inside an svg. This one is fixed text, with no data in it.
  print_style = markup.any_html(`<style>@page { margin: 0 }</style>`)
  """
    <svg xmlns="http://www.w3.org/2000/svg" width="{number(page_width)}mm" height="{number(page_height)}mm" viewBox="0 0 {number(page_width)} {number(page_height)}" font-family="Verdana, 'DejaVu Sans', sans-serif">
    <title>{title}</title>
    {print_style}
    <rect width="100%" height="100%" fill="white"/>
    {heading}{content}{footer}</svg>

    """
}

expect [-0.001, 2.0, 1.256].map(value => number(value)).join(" ") == "0 2 1.26"
