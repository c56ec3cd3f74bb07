// The two HTML files of a set, which a browser prints with a page on each piece of paper.
import markup
import ./key
import ./marking
import ./sheet
import ./sheet_set { SheetSet }

// A page has less than half a millimeter to spare on US Letter, so nothing may add to its height.
// The breaks go between the pages, since one after the last could print a blank.
const style: Html = """
  <style>
  @page \{ margin: 0 }
  body \{ margin: 0 }
  svg \{ display: block }
  section + section \{ break-before: page }
  </style>
  """

fn bind(title: Str, pages: [Html]) -> Text {
  var sections = List<Html>()
  for page in pages { sections.push("<section>\n{page}</section>\n") }

  file: Html = """
    <!doctype html>
    <html lang="en">
    <head>
    <meta charset="utf-8">
    <title>{title}</title>
    {style}
    </head>
    <body>
    {sections}</body>
    </html>

    """

  file.into_text()
}

pub fn sheets(set: SheetSet) -> Text uses markup.any_html {
  pages = List.filled_by(set.puzzles.size, i => sheet.page(set.puzzles[i], i + 1))
  bind("Where does the mirror go?", pages)
}

pub fn keys(set: SheetSet) -> Text uses markup.any_html {
  pages = List.filled_by(set.puzzles.size, i => key.page(set.puzzles[i], i + 1))
  bind("Where does the mirror go? The keys", marking.pages(set) + pages)
}
