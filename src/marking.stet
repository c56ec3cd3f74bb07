// The table that a set is marked from, with a row for each sheet and a column for each letter.
import markup
import ./border { Border }
import ./drawing { TextStyle, highlight, margin, pale }
import ./geometry { Point }
import ./puzzle { Answer, Puzzle, target_count }
import ./sheet_set { SheetSet }
import ./written_answer { WrittenAnswer }

const rows_per_page = 20
const row_height = 10.0
const table_top = 54.0

// The sheet's number, its level and its seed, and then a column for each letter.
const column_widths: List<F64> = [13.0, 17.0, 24.0] + List.filled(target_count, 22.0)

const plain: TextStyle = TextStyle { size: 3.2, anchor: :middle }
const bold: TextStyle = TextStyle { ..plain, is_bold: true }

const legend: [Str] = [
  "A cell gives the mirror's two dots, which may be written in either order, and then a run.",
  "Any dot in the run is right to look from. A run goes clockwise and includes both ends,",
  "so 3–5 means 3, 4 and 5, and on an easy sheet 8–3 means 8, 1, 2 and 3.",
  "The top dot is 8 on an easy sheet, 12 on a medium one and 16 on a hard one.",
]

// Each cell is drawn around its own center.
fn one_line(words: Str, style: TextStyle) -> Html { drawing.text(0.0, 1.15, words, style) }

fn answer_cell(border: Border, answer: Answer) -> Html {
  :real(mirror) = answer else return one_line("Impostor", TextStyle { ..bold, ink: highlight })
  written = WrittenAnswer.of(border, mirror)
  Html.join([
    drawing.text(0.0, -0.85, "{written.ends.from} to {written.ends.to},", bold),
    drawing.text(0.0, 3.15, "look {written.run.first}–{written.run.last}", plain),
  ])
}

fn headings() -> List<Html> {
  ["Sheet", "Level", "Seed"].map(heading => one_line(heading, bold))
    + List.filled_by(target_count, i => one_line(drawing.card_letter(i), bold))
}

fn row(puzzle: Puzzle, sheet_number: Int) -> List<Html> {
  about: List<Html> = [
    one_line("{sheet_number}", bold),
    one_line(puzzle.level.name, plain),
    one_line("{puzzle.seed}", plain),
  ]

  about + puzzle.targets.map(target => answer_cell(puzzle.master.border, target.answer))
}

fn column_edge(index: Int) -> F64 { margin + column_widths[..index].sum() }

fn row_edge(index: Int) -> F64 { table_top + row_height * F64(index) }

fn rule(left: F64, top: F64, right: F64, bottom: F64) -> Html {
  drawing.line(Point { x: left, y: top }, Point { x: right, y: bottom }, 0.35, pale)
}

fn grid(rows: [List<Html>]) -> Html {
  var svg: Html = ""
  for i in 0..=rows.size {
    svg.add(rule(margin, row_edge(i), column_edge(column_widths.size), row_edge(i)))
  }

  for j in 0..=column_widths.size {
    svg.add(rule(column_edge(j), table_top, column_edge(j), row_edge(rows.size)))
  }

  for i, cells in rows {
    for j, cell in cells {
      center_x = column_edge(j) + column_widths[j] / 2.0
      svg.add(drawing.placed(center_x, row_edge(i) + row_height / 2.0, cell))
    }
  }

  svg
}

// The folder isn't named, so that a set's files are the same wherever they're saved.
fn foot(set: SheetSet) -> Text {
  counts = "--easy {set.counts.easy} --medium {set.counts.medium} --hard {set.counts.hard}"
  "To make this set again: {counts} --seed {set.first_seed()} --out FOLDER"
}

pub fn pages(set: SheetSet) -> List<Html> uses markup.any_html {
  rows = List.filled_by(set.puzzles.size, i => row(set.puzzles[i], i + 1))
  rows.chunks(rows_per_page).map(batch => {
    content = Html.join([
      drawing.paragraph(margin, drawing.intro_y, legend, TextStyle { size: 3.6 }),
      grid([headings()] + batch),
    ])

    drawing.page("Where does the mirror go? The answers", foot(set), content)
  })
}
