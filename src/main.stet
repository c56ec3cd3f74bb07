// Prints or saves what the command line asks for.
import cli
import io
import ./booklet
import ./example { Example }
import ./key
import ./puzzle { Level, Puzzle }
import ./request { Options, Refusal }
import ./sheet
import ./sheet_set { SheetSet }

// A seed that the program picks has at most six digits, so that it's easy to copy from paper.
const fresh_seed_count = 1_000_000

fn given_or_fresh(seed: u32?) -> u32 { seed else u32(Random.below(fresh_seed_count)) }

// If picture A is the impostor, a seed that was given is refused, and a fresh one is picked again.
fn puzzle_with_example(seed: u32?, level: Level) -> (Puzzle, Example) {
  claim if seed is none { succeeds }
  claim if succeeds { result.0.targets[0].answer is :real(_) }

  loop {
    puzzle = Puzzle.new(given_or_fresh(seed), level)
    if Example.of(puzzle) is some(example) { return (puzzle, example) }
    if seed is not none { fail Refusal.seed_without_example }
  }
}

data OutputFile { name: Text, contents: Text }

// The answers are saved first, so that a failure never leaves a sheet without its key. Nothing is
// printed until both files are saved.
fn save(folder: cli.File, questions: OutputFile, answers: OutputFile, listing: Str = "") {
  io.make_folders(folder.path())
  io.save("{folder.path()}/{answers.name}", answers.contents)
  io.save("{folder.path()}/{questions.name}", questions.contents)
  io.write_stdout("{listing}Saved {questions.name} and {answers.name} in {folder.text()}\n")
}

fn print_or_save_sheet(puzzle: Puzzle, example: Example?, out: cli.File?) {
  svg = sheet.draw(puzzle, example)
  folder = out else return io.write_stdout(svg)

  name = "{puzzle.level.name}-{puzzle.seed}"
  kind = if example is none { "sheet" } else { "example" }
  save(
    folder,
    questions: OutputFile { name: "{name}-{kind}.svg", contents: svg },
    answers: OutputFile { name: "{name}-key.svg", contents: key.draw(puzzle) },
  )
}

fn save_set(set: SheetSet, folder: cli.File) {
  var listing = ""
  for i, puzzle in set.puzzles {
    listing.add("Sheet {i + 1}: seed {puzzle.seed}, level {puzzle.level.name}\n")
  }

  name = "set-{set.first_seed()}-{set.counts.easy}-{set.counts.medium}-{set.counts.hard}"
  save(
    folder,
    questions: OutputFile { name: "{name}-sheets.html", contents: booklet.sheets(set) },
    answers: OutputFile { name: "{name}-keys.html", contents: booklet.keys(set) },
    listing,
  )
}

fn run(options: Options) {
  // Without its sheet beside it, a key is only ever for the seed and the level that were given.
  claim before key.page(keyed, _) {
    options.out is not none or (options.seed == keyed.seed and options.level == keyed.level)
  }

  // A sheet has numbers filled in just when that was asked for, and they're its own puzzle's.
  claim before sheet.page(shown, _, filled) {
    if options.example {
      filled is not none and filled == Example.of(shown)
    } else {
      filled is none
    }
  }

  // A single sheet has the seed and the level that were given, and is medium if none was.
  claim before print_or_save_sheet(shown, _, _) {
    shown.level == (options.level else :medium)
      and (options.seed is none or options.seed == shown.seed)
  }

  // A seed that the program picks for an example is never refused.
  claim if options.seed is none { puzzle_with_example never failed }

  match options.request() {
    :sheet(seed, level, folder) =>
      print_or_save_sheet(Puzzle.new(given_or_fresh(seed), level), none, folder)
    :example(seed, level, folder) => {
      (puzzle, example) = puzzle_with_example(seed, level)
      print_or_save_sheet(puzzle, example, folder)
    }
    :key(seed, level) => io.write_stdout(key.draw(Puzzle.new(seed, level)))
    :set(first_seed, counts, folder) =>
      save_set(SheetSet.new(given_or_fresh(first_seed), counts), folder)
  }
}

fn main() -> u8 {
  options = cli.read<Options>("mirror-puzzle") catch e { return cli.report(e) }
  run(options) catch e {
    return match e {
      Refusal(refusal) => cli.report(cli.invalid("mirror-puzzle", refusal.message))
      io.Error(reason) => io.report(1, "mirror-puzzle: {reason}")
    }
  }

  0
}
