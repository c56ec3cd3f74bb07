import ./border { Mirror }
import ./layout { Layout }
import ./overlay
import ./pocket_mirror
import ./printer { Bounds }
import ./proofreader
import ./puzzle { Level }
import ./reader { Sheet }
import ./sheet
import ./sheet_set { Counts }

// Reads a printed table by its ruled lines. A cell's lines are joined from the top down.
fn read_table(svg: Str) -> List<List<Text>> {
  paper = Layout.of(svg)
  proofreader.check_paper(paper)
  rules = paper.rest.all(:line).map(line => line.bounds)
  xs = rules.filter(each => each.width() == 0.0).map(each => each.left).sorted_by(x => x)
  ys = rules.filter(each => each.width() > 0.0).map(each => each.top).sorted_by(y => y)
  texts = paper.rest.all(:text).sorted_by(text => text.bounds.top)
  List.filled_by(ys.size - 1, i => List.filled_by(xs.size - 1, j => {
    cell = Bounds { left: xs[j], top: ys[i], right: xs[j + 1], bottom: ys[i + 1] }
    texts.filter(text => cell.holds(text.bounds)).map(text => text.words).join(" ")
  }))
}

fn one_sheet(seed: u32, level: Level) -> SheetSet {
  SheetSet.new(seed, match level {
    :easy => Counts { easy: 1, medium: 0, hard: 0 }
    :medium => Counts { easy: 0, medium: 1, hard: 0 }
    :hard => Counts { easy: 0, medium: 0, hard: 1 }
  })
}

test "a row has a sheet's number, level and seed, and then each letter's answer" {
  [page] = pages(one_sheet(455, :easy)) else panic("one page is enough")
  expect read_table(page.xml()).map(cells => cells.join(" | ")) == [
    "Sheet | Level | Seed | A | B | C | D | E | F",
    "1 | easy | 455 | 2 to 6, look 3–5 | 1 to 4, look 5–8 | Impostor | 4 to 7, look 8–3"
      + " | 4 to 8, look 1–3 | 2 to 4, look 5–1",
  ]
}

fn number(text: Str) -> Int { text.to_int() else panic("{text} isn't a number") }

// Every answer that a cell marks as right: two dots for the mirror, and one to look from.
fn marked_right(cell: Str, dot_count: Int) -> Set<(Int, Int, Int)> {
  var answers = Set<(Int, Int, Int)>()
  if cell == "Impostor" { return answers }

  words = cell.replace("–", " – ")
  [from, "to", to, "look", first, "–", last] = words.words().list() else panic("{cell} is odd")
  var eye = number(first)
  while answers.add((number(from), number(to.trim_suffix(",")), eye)) and eye != number(last) {
    eye = eye % dot_count + 1
  }

  answers
}

// Every answer that makes a card's picture, found by standing a mirror on the printed sheet.
fn truly_right(paper: Sheet, card: Int) -> Set<(Int, Int, Int)> {
  picture = overlay.right_half(paper.cards[card])
  var answers = Set<(Int, Int, Int)>()
  for mirror in pocket_mirror.all(paper.marks) {
    if not overlay.reaches(picture, overlay.seen_in(mirror, paper.master), 99.0) { continue }
    (from, to) = (mirror.from.number, mirror.to.number)
    for eye in pocket_mirror.dots(paper.marks) {
      if mirror.distance_in_front(eye.spot) > 0.1 {
        answers.add((min(from, to), max(from, to), eye.number))
      }
    }
  }

  answers
}

fn check_row(cells: [Text], sheet_number: Int, puzzle: Puzzle) {
  expect cells.size == 9 and cells[..3] == ["{sheet_number}", "{puzzle.level}", "{puzzle.seed}"]
  paper = reader.read_sheet(sheet.page(puzzle, sheet_number).xml())
  for card, cell in cells[3..] {
    expect marked_right(cell, paper.marks.size) == truly_right(paper, card)
  }
}

test "a dot is in a run just when looking from it makes the picture" (seed: u32, level: Level) {
  set_time_limit(120s)
  set = one_sheet(seed, level)
  check_row(read_table(pages(set)[0].xml())[1], 1, set.puzzles[0])
}

test "a page has 20 sheets, and each has the headings, the legend and the options" {
  set_time_limit(120s)
  (hard, row_counts): (Int, List<Int>) = each((1, [20]), (2, [20, 1]))
  set = SheetSet.new(4294967200, Counts { easy: 3, medium: 16, hard })
  svgs = pages(set).map(page => page.xml())
  tables = svgs.map(svg => read_table(svg))
  expect tables.map(rows => rows.size - 1) == row_counts
  for i, cells in tables.flat_map(rows => copy rows[1..]) {
    check_row(cells, i + 1, set.puzzles[i])
  }

  for i, svg in svgs {
    expect tables[i][0] == ["Sheet", "Level", "Seed", "A", "B", "C", "D", "E", "F"]
    texts = Layout.of(svg).rest.texts()
    expect texts.any(text => text.contains("goes clockwise and includes both ends"))
    expect texts.has(
      "To make this set again: --easy 3 --medium 16 --hard {hard} --seed 4294967200 --out FOLDER"
    )
  }
}

test "the legend has each level's top dot right" {
  level = each(Level.all)
  said = "{level.mark_count} on {if level is :easy { "an" } else { "a" }} {level}"
  expect legend.any(line => line.contains(said))
}

test "the widest row fits its cells" {
  widest = answer_cell(Border { mark_count: 16 }, :real(Mirror { from: 16, to: 14 }))
  longest = answer_cell(Border { mark_count: 16 }, :real(Mirror { from: 14, to: 11 }))
  cells = row(Puzzle.new(4294967295, :medium), 40)[..3] + [widest, longest]
  expect read_table(drawing.page("Test", "Test", grid([cells])).xml())[0][..5]
    == ["40", "medium", "4294967295", "14 to 16, look 1–13", "11 to 14, look 15–10"]
}

fn type_sizes(svg: Str) -> List<F64> {
  Layout.of(svg).rest.all(:text).map(text => (text.bounds.bottom - text.bounds.top).round_to(6))
}

test "no type is smaller than the foot of a sheet" {
  set = one_sheet(455, :easy)
  foot_size = type_sizes(sheet.draw(set.puzzles[0])).last() else panic("a sheet has a foot")
  expect type_sizes(pages(set)[0].xml()).all(size => size >= foot_size)
}
