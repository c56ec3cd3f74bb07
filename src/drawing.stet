// The SVG that the sheet and the key are both drawn with. One unit is a millimeter.
import markup
import ./figure { Piece }
import ./geometry { Point }

// As wide as A4 and as tall as US Letter, so that it prints at full size on either.
pub const page_width = 210.0
pub const page_height = 279.0

pub const dark = "#22252b"

pub fn number(value: F64) -> Text { "{value.round_to(2) + 0.0}" }  // Adding 0 turns -0 into 0.

fn point_list(points: [Point]) -> Text {
  points.map(point => "{number(point.x)},{number(point.y)}").join(" ")
}

// Draws content that was laid out around the origin around another point.
pub fn placed(x: F64, y: F64, content: Html) -> Html {
  "<g transform=\"translate({number(x)} {number(y)})\">\n{content}</g>\n"
}

pub fn pieces(all: [Piece]) -> Html {
  var polygons = List<Html>()
  for piece in all {
    polygons.push(
      "<polygon fill=\"{piece.color.ink}\" points=\"{point_list(piece.shape.corners)}\"/>\n"
    )
  }

  "<g stroke=\"{dark}\" stroke-width=\"0.3\" stroke-linejoin=\"round\">\n{polygons}</g>\n"
}

pub fn page(title: Str, content: Html) -> Text {
  svg: Html = """
    <svg xmlns="http://www.w3.org/2000/svg" width="{number(page_width)}mm" height="{number(page_height)}mm" viewBox="0 0 {number(page_width)} {number(page_height)}" font-family="Verdana, 'DejaVu Sans', sans-serif">
    <title>{title}</title>
    <rect width="100%" height="100%" fill="white"/>
    {content}</svg>

    """

  svg.xml()
}

expect [-0.001, 2.0, 1.256].map(value => number(value)).join(" ") == "0 2 1.26"
