import ./layout { Layout }
import ./printer
import ./proofreader
import ./puzzle { Level, Puzzle }
import ./sheet_set { Counts }

const seeds_and_levels: [(u32, Level)] = [
  (455, :easy),
  (456, :easy),
  (465, :easy),
  (468, :medium),
  (471, :medium),
  (474, :hard),
]

fn small_set() -> SheetSet { SheetSet.new(455, Counts { easy: 3, medium: 2, hard: 1 }) }

// The source of a page, without the one line that has its sheet number.
fn unnumbered(svg: Str, number: Int) -> Text {
  [label] = svg.lines().filter(line => line.ends_with(">Sheet {number}</text>"))
    else panic("a page has its number once")
  svg.replace("{label}\n", "")
}

test "the sheets file has each seed's own sheet in order, and adds only its number" {
  pages = printer.pages(sheets(small_set()))
  expect pages.size == 6
  for i, (seed, level) in seeds_and_levels {
    expect unnumbered(pages[i], i + 1) == sheet.draw(Puzzle.new(seed, level))
  }
}

test "the keys file has the table, and then each seed's own key with only its number added" {
  pages = printer.pages(keys(small_set()))
  expect pages.size == 7 and pages[0] == marking.pages(small_set())[0].xml()
  for i, (seed, level) in seeds_and_levels {
    expect unnumbered(pages[i + 1], i + 1) == key.draw(Puzzle.new(seed, level))
  }
}

test "what comes before the sheets is the same for any set, so it can't give an answer away" {
  other = sheets(SheetSet.new(7, Counts { easy: 0, medium: 1, hard: 0 }))
  expect sheets(small_set()).cut_text("<body>").0 == other.cut_text("<body>").0
}

test "the widest sheet number has room, and on a sheet it's just after the line for the name" {
  puzzle = Puzzle.new(4294967295, each(Level.all))
  proofreader.check_page(Layout.of(key.page(puzzle, 40).xml()))

  paper = Layout.of(sheet.page(puzzle, 40).xml())
  proofreader.check_page(paper)
  [name_line] = paper.rest.all(:line) else panic("a sheet has one line")
  [label] = paper.rest.all(:text).filter(text => text.words == "Sheet 40") else panic("it's there")
  expect label.bounds.bottom == name_line.bounds.bottom
  expect 0.0 < label.bounds.left - name_line.bounds.right < 5.0
}
