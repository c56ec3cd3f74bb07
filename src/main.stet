// Reads the command line, and prints or saves what the other modules make.
import cli
import io
import ./booklet
import ./example { Example }
import ./key
import ./puzzle { Level, Puzzle }
import ./sheet
import ./sheet_set { Count, Counts, SheetSet, max_sheet_count }

// A count has a type of its own, so that whatever is wrong with one, the message gives the range.
data GivenCount { count: Count }

GivenCount is Shown {
  fn text(self) -> Text { "{@count}" }
}

GivenCount is FromText {
  misfit = "has to be a whole number, and a set has 1 to 40 sheets"
  fn read(text: Str) -> GivenCount? { GivenCount { count: try Count.of(try text.to_int()) } }
}

fn count_of(given: GivenCount?) -> Count { given?.count else 0 }

fn is_set(easy: GivenCount?, medium: GivenCount?, hard: GivenCount?) -> Bool {
  easy is not none or medium is not none or hard is not none
}

// Makes a puzzle to solve with a pocket mirror, and prints its sheet as SVG.
// With --easy, --medium or --hard, it makes a set of 1 to 40 numbered sheets, in which no four in a
// row share an answer. A set is saved as two HTML files: the sheets, and the keys with a marking
// table. It needs --out, and can't go with --key or --level.
// With --example, a single sheet comes with picture A done, for a child who's new. That can't go
// with --key or a set, or with a --seed whose picture A is the impostor (about one in six).
data Options {
  // which puzzle to make, or the first of a set; a new one if it's left out
  seed: u32?,
  // how many pieces and marks there are; medium if it's left out
  level: Level?,
  // print the answer key instead; needs both --seed and --level, which are at the foot of the sheet
  key: Bool,
  // fill in picture A's boxes; with --out, the sheet's name ends in example instead of sheet
  example: Bool,
  // save both the sheet and the key, or a set's two files, in this folder
  out: cli.File?,
  // how many easy sheets the set has; 0 if it's left out
  easy: GivenCount?,
  // how many medium sheets the set has; 0 if it's left out
  medium: GivenCount?,
  // how many hard sheets the set has; 0 if it's left out
  hard: GivenCount?,
}
  where not is_set(easy, medium, hard)
      or 1 <= count_of(easy) + count_of(medium) + count_of(hard) <= max_sheet_count,
    "the counts have to add up to a set of 1 to 40 sheets",
    not is_set(easy, medium, hard) or not key, "a set comes with its keys, so leave out --key",
    not is_set(easy, medium, hard) or level is none,
    "a set's counts give its levels, so leave out --level",
    not is_set(easy, medium, hard) or out is not none,
    "a set needs --out, with a folder to save it in",
    not key or out is none, "--out saves the key too, so leave out --key",
    not key or (seed is not none and level is not none),
    "--key needs both --seed and --level, which are at the foot of the sheet",
    not example or not key, "a key has no boxes to fill in, so leave out --example",
    not example or not is_set(easy, medium, hard),
    "only a single sheet can have an example, so leave out --example"

Options is cli.Cli {
  level as "--level",
  out as "-o --out FOLDER",
  easy as "--easy N",
  medium as "--medium N",
  hard as "--hard N"
}

// This is none unless a set was asked for.
fn Options.counts(self) -> Counts? {
  if not is_set(@easy, @medium, @hard) { return none }
  Counts { easy: count_of(@easy), medium: count_of(@medium), hard: count_of(@hard) }
}

// A seed that the program picks has at most six digits, so that it's easy to copy from paper.
const fresh_seed_count = 1_000_000

fn Options.seed_or_fresh(self) -> u32 { @seed else u32(Random.below(fresh_seed_count)) }

// If the program picks the seed for an example, it picks again until picture A is real.
fn Options.puzzle(self) -> Puzzle {
  claim result.level == (@level else :medium) and (@seed is none or @seed == result.seed)
  claim if @example and @seed is none { result.targets[0].answer is :real(_) }

  loop {
    puzzle = Puzzle.new(@seed_or_fresh(), @level else :medium)
    if not @example or @seed is not none or Example.of(puzzle) is not none { return puzzle }
  }
}

data OutputFile { name: Text, contents: Text }

// The answers are saved first, so that a failure never leaves a sheet without its key. Nothing is
// printed until both files are saved.
fn save(folder: cli.File, questions: OutputFile, answers: OutputFile, listing: Str = "") {
  io.make_folders(folder.path())
  io.save("{folder.path()}/{answers.name}", answers.contents)
  io.save("{folder.path()}/{questions.name}", questions.contents)
  io.write_stdout("{listing}Saved {questions.name} and {answers.name} in {folder.text()}\n")
}

fn save_sheet(puzzle: Puzzle, example: Example?, folder: cli.File) {
  name = "{puzzle.level.name}-{puzzle.seed}"
  kind = if example is none { "sheet" } else { "example" }
  save(
    folder,
    questions: OutputFile { name: "{name}-{kind}.svg", contents: sheet.draw(puzzle, example) },
    answers: OutputFile { name: "{name}-key.svg", contents: key.draw(puzzle) },
  )
}

fn save_set(set: SheetSet, folder: cli.File) {
  var listing = ""
  for i, puzzle in set.puzzles {
    listing.add("Sheet {i + 1}: seed {puzzle.seed}, level {puzzle.level.name}\n")
  }

  name = "set-{set.first_seed()}-{set.counts.easy}-{set.counts.medium}-{set.counts.hard}"
  save(
    folder,
    questions: OutputFile { name: "{name}-sheets.html", contents: booklet.sheets(set) },
    answers: OutputFile { name: "{name}-keys.html", contents: booklet.keys(set) },
    listing,
  )
}

// The seed's picture A is the impostor, so there's nothing to fill in.
type NoExample {}

fn run(options: Options) {
  // Without its sheet beside it, a key is only ever for the seed and the level that were given.
  claim before key.page(keyed, _) {
    options.out is not none or (options.seed == keyed.seed and options.level == keyed.level)
  }

  // A sheet has numbers filled in just when that was asked for, and they're its own puzzle's.
  claim before sheet.page(shown, _, filled) {
    if options.example {
      filled is not none and filled == Example.of(shown)
    } else {
      filled is none
    }
  }

  if options.counts() is some(counts) {
    folder = options.out else panic("a set without --out is refused")
    save_set(SheetSet.new(options.seed_or_fresh(), counts), folder)
    return
  }

  puzzle = options.puzzle()
  example: Example? = if options.example { Example.of(puzzle) else fail NoExample {} } else { none }
  if options.out is some(folder) {
    save_sheet(puzzle, example, folder)
  } else {
    io.write_stdout(if options.key { key.draw(puzzle) } else { sheet.draw(puzzle, example) })
  }
}

fn main() -> u8 {
  options = cli.read<Options>("mirror-puzzle") catch e { return cli.report(e) }
  run(options) catch e {
    return match e {
      NoExample(_) => cli.report(
        cli.invalid(
          "mirror-puzzle",
          "--example can't go with this seed at this level, so try another",
        )
      )
      io.Error(reason) => io.report(1, "mirror-puzzle: {reason}")
    }
  }

  0
}
