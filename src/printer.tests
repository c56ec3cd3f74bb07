// Reads an SVG file as a printer would, and gives each thing's place on the paper in millimeters,
// after all of its transforms. It uses none of the program's code. It panics at any tag, attribute
// or transform that it doesn't know, so that nothing can move or hide a shape unnoticed.
import math { tau }

pub data Spot { x: F64, y: F64 }

pub fn Spot.distance(self, other: Spot) -> F64 { (@x - other.x).hypot(@y - other.y) }

// How far the spot is from the line, in millimeters. It's positive on the right, going from `from`
// to `to`, and negative on the left.
pub fn Spot.distance_to_right(self, from: Spot, to: Spot) -> F64 {
  ((to.x - from.x) * (@y - from.y) - (to.y - from.y) * (@x - from.x)) / from.distance(to)
}

// Counts the edges that a ray to the right crosses.
pub fn covers(outline: [Spot], spot: Spot) -> Bool {
  var is_inside = false, a = outline[outline.size - 1]
  for b in outline {
    if (a.y > spot.y) != (b.y > spot.y)
        and spot.x < a.x + (spot.y - a.y) * (b.x - a.x) / (b.y - a.y) {
      is_inside = not is_inside
    }

    a = b
  }

  is_inside
}

pub data Bounds { left: F64, top: F64, right: F64, bottom: F64 }

pub fn Bounds.of(spots: [Spot]) -> Bounds {
  xs = spots.map(spot => spot.x).sorted_by(x => x)
  ys = spots.map(spot => spot.y).sorted_by(y => y)
  Bounds { left: xs[0], top: ys[0], right: xs[xs.size - 1], bottom: ys[ys.size - 1] }
}

pub fn Bounds.width(self) -> F64 { @right - @left }

pub fn Bounds.center(self) -> Spot {
  Spot { x: (@left + @right) / 2.0, y: (@top + @bottom) / 2.0 }
}

pub fn Bounds.holds(self, other: Bounds, margin: F64 = 0.0) -> Bool {
  min(other.left - @left, @right - other.right) > margin
    and min(other.top - @top, @bottom - other.bottom) > margin
}

pub fn Bounds.meets(self, other: Bounds) -> Bool {
  @left <= other.right and other.left <= @right and @top <= other.bottom and other.top <= @bottom
}

// Each kind's own attributes. Any of them may have a Pen's too.
pub table Kind | attributes: Str {
  svg          | "xmlns width height viewBox font-family"
  g            | ""
  rect         | "width height rx"
  circle       | "cx cy r"
  line         | "x1 y1 x2 y2"
  polygon      | "points"
  path         | "d"
  text         | "x y font-size font-weight text-anchor"
}

const pen_attributes =
  "transform fill fill-opacity stroke stroke-width stroke-linecap stroke-linejoin"

pub data Paint { fill: Text = "black", opacity: F64 = 1.0, stroke: Text = "none", width: F64 = 1.0 }

// Something that's drawn. Only a text has words.
pub data Element { kind: Kind, outline: List<Spot>, bounds: Bounds, paint: Paint, words: Text }

// The elements are in the order that they're painted.
pub data Page { bounds: Bounds, elements: List<Element> }

data Tag { kind: Kind, attributes: Map<Text, Text>, words: Text }

fn Tag.parse(source: Str) -> Tag {
  (inside, some(words)) = source.cut('>') else panic("{source} isn't closed")
  (name, rest) = inside.trim_suffix("/").cut(' ')
  kind = Kind.from_name(name) else panic("unknown tag {name}")
  known = "{kind.attributes} {pen_attributes}"
  parts = (rest else "").split('"').list()
  var attributes = Map<Text, Text>()
  for i in 1..parts.size by 2 {
    key = parts[i - 1].trim().trim_suffix("=")
    if not known.words().has(key) { panic("unknown attribute {key} of {name}") }
    attributes[key] = parts[i]
  }

  Tag { kind, attributes, words: words.trim() }
}

fn Tag.text(self, key: Str, default: Str = "") -> Text { "{@attributes.get(key) else default}" }

fn float(text: Str) -> F64 { text.to_float() else panic("{text} isn't a number") }

fn floats(text: Str) -> List<F64> { text.replace(",", " ").words().map(word => float(word)) }

fn Tag.number(self, key: Str, default: F64 = 0.0) -> F64 { float(@text(key, "{default}")) }

fn Tag.spot(self, x: Str, y: Str) -> Spot { Spot { x: @number(x), y: @number(y) } }

// What a tag inherits from those around it.
data Pen { origin: Spot, scale: F64, paint: Paint = Paint {} }

fn Pen.on_paper(self, spot: Spot) -> Spot {
  Spot { x: @origin.x + @scale * spot.x, y: @origin.y + @scale * spot.y }
}

fn Pen.inside(self, tag: Tag) -> Pen {
  var pen = Pen {
    ..self,
    paint: Paint {
      fill: tag.text("fill", @paint.fill),
      opacity: tag.number("fill-opacity", @paint.opacity),
      stroke: tag.text("stroke", @paint.stroke),
      width: tag.number("stroke-width", @paint.width),
    },
  }

  transforms = tag.text("transform")
  for transform in transforms.split(')') {
    (name, some(arguments)) = transform.trim().cut('(') else continue
    match floats(arguments) {
      [x, y] if name == "translate" => pen.origin = pen.on_paper(Spot { x, y })
      [factor] if name == "scale" => pen.scale *= factor
      else => panic("unknown transform {transforms}")
    }
  }

  pen
}

fn rectangle(left: F64, top: F64, right: F64, bottom: F64) -> List<Spot> {
  [(left, top), (right, top), (right, bottom), (left, bottom)].map(((x, y)) => Spot { x, y })
}

// A curve is cut into this many straight pieces.
const curve_steps = 64

fn curve(spot_at: fn(F64) -> Spot) -> List<Spot> {
  List.filled_by(curve_steps, i => spot_at(F64(i + 1) / F64(curve_steps)))
}

pub fn around(center: Spot, radius: F64, angle: F64) -> Spot {
  Spot { x: center.x + radius * angle.cos(), y: center.y + radius * angle.sin() }
}

fn arc(from: Spot, to: Spot, wanted_radius: F64, is_large: Bool, is_clockwise: Bool) -> List<Spot> {
  half_chord = from.distance(to) / 2.0
  radius = max(wanted_radius, half_chord)
  small_turn = 2.0 * (half_chord / radius).asin()
  direction = if is_clockwise { 1.0 } else { -1.0 }
  turn = direction * if is_large { tau - small_turn } else { small_turn }
  start = (to.y - from.y).atan2(to.x - from.x) - turn / 2.0 - direction * tau / 4.0
  center = around(from, -radius, start)
  curve(t => around(center, radius, start + t * turn))
}

fn bend(from: Spot, pull: Spot, to: Spot) -> List<Spot> {
  curve(t => Spot {
    x: (1.0 - t).powi(2) * from.x + 2.0 * t * (1.0 - t) * pull.x + t * t * to.x,
    y: (1.0 - t).powi(2) * from.y + 2.0 * t * (1.0 - t) * pull.y + t * t * to.y,
  })
}

fn path_outline(source: Str) -> List<Spot> {
  commands = source.trim_suffix(" Z").replace(" A", ";A").replace(" Q", ";Q")
  var outline = List<Spot>()
  for command in commands.split(';') {
    (letter, some(arguments)) = command.cut(' ') else panic("unknown path {source}")
    outline.append(match floats(arguments) {
      [x, y] if letter == "M" => [Spot { x, y }]
      [pull_x, pull_y, x, y] if letter == "Q" =>
        bend(outline[outline.size - 1], Spot { x: pull_x, y: pull_y }, Spot { x, y })
      [radius, other_radius, _, large, sweep, x, y] if letter == "A" and radius == other_radius =>
        arc(outline[outline.size - 1], Spot { x, y }, radius, large == 1.0, sweep == 1.0)
      else => panic("unknown path {source}")
    })
  }

  outline
}

// This is only an estimate, from the size of an average letter.
fn Tag.text_outline(self) -> List<Spot> {
  size = @number("font-size")
  width = 0.55 * size * F64(@words.size)
  left = @number("x") - match @text("text-anchor", "start") {
    "middle" => width / 2.0
    "end" => width
    else => 0.0
  }

  rectangle(left, @number("y") - 0.72 * size, left + width, @number("y"))
}

fn Tag.outline(self) -> List<Spot> {
  match @kind {
    :svg | :g => []
    :rect => rectangle(0.0, 0.0, @number("width"), @number("height"))
    :circle => curve(t => around(@spot("cx", "cy"), @number("r"), t * tau))
    :line => [@spot("x1", "y1"), @spot("x2", "y2")]
    :polygon => floats(@text("points")).chunks(2).map(pair => Spot { x: pair[0], y: pair[1] })
    :path => path_outline(@text("d"))
    :text => @text_outline()
  }
}

fn millimeters(text: Str) -> F64 {
  float(text.strip_suffix("mm") else panic("{text} isn't in mm"))
}

pub fn print(svg: Str) -> Page {
  sources = svg.split('<').map(source => source.trim())
  ["", first, title, "/title>", `style>@page { margin: 0 }`, "/style>", backdrop, ..] =
    sources else panic("unknown start of a page")
  expect title.starts_with("title>")
    and backdrop == `rect width="100%" height="100%" fill="white"/>`

  root = Tag.parse(first)
  width = millimeters(root.text("width"))
  height = millimeters(root.text("height"))
  [left, top, across, down] = floats(root.text("viewBox")) else panic("unknown viewBox")
  expect left == 0.0 and top == 0.0 and width / across == height / down

  var pens: List<Pen> = [
    Pen { origin: Spot { x: 0.0, y: 0.0 }, scale: width / across }.inside(root),
  ]
  var elements = List<Element>()
  for source in sources[7..] {
    if source == "/g>" or source == "/svg>" { _ = pens.pop() else panic("too many are closed") }
    if source.starts_with("/") { continue }
    tag = Tag.parse(source)
    pen = pens[pens.size - 1].inside(tag)
    if tag.kind is :g {
      pens.push(pen)
    } else {
      outline = tag.outline().map(spot => pen.on_paper(spot))
      paint = Paint { ..pen.paint, width: pen.scale * pen.paint.width }
      elements.push(Element {
        kind: tag.kind,
        outline,
        bounds: Bounds.of(outline),
        paint,
        words: tag.words,
      })
    }
  }

  expect pens.is_empty()
  Page { bounds: Bounds { left: 0.0, top: 0.0, right: width, bottom: height }, elements }
}

// Cuts an HTML file into its pages, each of which is an SVG. It panics if the body has anything
// else.
pub fn pages(html: Str) -> List<Text> {
  (_, some(rest)) = html.cut_text("<body>\n") else panic("a file has a body")
  body = rest.strip_suffix("</body>\n</html>\n") else panic("unknown end of a file")
  sections = body.strip_suffix("</section>\n") else panic("unknown end of a body")
  sections.split_text("</section>\n").map(section => {
    "{section.strip_prefix("<section>\n") else panic("unknown start of a section")}"
  })
}

// Where the content lands on a page whose unit is 2 mm.
fn printed_bounds(content: Str) -> List<F64> {
  start = `<svg width="200mm" height="100mm" viewBox="0 0 100 50"><title></title>`
    + `<style>@page { margin: 0 }</style><rect width="100%" height="100%" fill="white"/>`
  [element] = print("{start}{content}</svg>").elements else panic("one thing is drawn")
  bounds = element.bounds
  [bounds.left, bounds.top, bounds.right, bounds.bottom].map(side => side.round_to(1))
}

test "a shape is moved and scaled by each group around it, and by no other" {
  box = `<rect width="4" height="2" transform="translate(2 0)"/>`
  outer = `<g transform="translate(10 20)">`
  inner = `<g transform="scale(0.5) translate(0 6)">`
  expect printed_bounds("{outer}{inner}{box}</g></g>") == [22.0, 46.0, 26.0, 48.0]
  expect printed_bounds("{outer}{inner}</g>{box}</g>") == [24.0, 40.0, 32.0, 44.0]
}

test "an arc's flags choose among four ways around, and a bend goes halfway to its pull" {
  expect printed_bounds(`<path d="M 0 -5 A 5 5 0 0 1 5 0 Z"/>`) == [0.0, -10.0, 10.0, 0.0]
  expect printed_bounds(`<path d="M 0 -5 A 5 5 0 1 0 5 0 Z"/>`) == [-10.0, -10.0, 10.0, 10.0]
  expect printed_bounds(`<path d="M 0 -5 A 5 5 0 1 1 5 0 Z"/>`) == [0.0, -20.0, 20.0, 0.0]
  expect printed_bounds(`<path d="M 0 -5 A 5 5 0 0 0 0 5 Z"/>`) == [-10.0, -10.0, 0.0, 10.0]
  expect printed_bounds(`<path d="M -5 0 Q 0 -6 5 0 Z"/>`) == [-10.0, -6.0, 10.0, 0.0]
}
