// Reads the command line, and prints or saves what the other modules make.
import cli
import io
import ./key
import ./puzzle { Level, Puzzle }
import ./sheet

// Makes a puzzle to solve with a pocket mirror, and prints its sheet as SVG.
data Options {
  // which puzzle to make; a new one if it's left out
  seed: u32?,
  // how many pieces and marks there are; medium if it's left out
  level: Level?,
  // print the answer key instead; needs both --seed and --level, which are at the foot of the sheet
  key: Bool,
  // save both the sheet and the key in this folder
  out: cli.File?,
}
  where not key or out is none, "--out saves the key too, so leave out --key",
    not key or (seed is not none and level is not none),
    "--key needs both --seed and --level, which are at the foot of the sheet"

Options is cli.Cli { level as "--level", out as "-o --out FOLDER" }

// A seed that the program picks has at most six digits, so that it's easy to copy from paper.
const fresh_seed_count = 1_000_000

// The key is saved first, so that a failure never leaves a sheet without its answers.
fn save(puzzle: Puzzle, folder: cli.File) {
  io.make_folders(folder.path())
  name = "{puzzle.level.name}-{puzzle.seed}"
  io.save("{folder.path()}/{name}-key.svg", key.draw(puzzle))
  io.save("{folder.path()}/{name}-sheet.svg", sheet.draw(puzzle))
  io.write_stdout("Saved {name}-sheet.svg and {name}-key.svg in {folder.text()}\n")
}

fn run(options: Options) {
  // Without its sheet beside it, a key is only ever for the seed and the level that were given.
  claim before key.page(keyed, _) {
    options.out is not none or (options.seed == keyed.seed and options.level == keyed.level)
  }

  seed = options.seed else u32(Random.below(fresh_seed_count))
  puzzle = Puzzle.new(seed, options.level else :medium)
  if options.out is some(folder) {
    save(puzzle, folder)
  } else {
    io.write_stdout(if options.key { key.draw(puzzle) } else { sheet.draw(puzzle) })
  }
}

fn main() -> u8 {
  options = cli.read<Options>("mirror-puzzle") catch e { return cli.report(e) }
  run(options) catch e { return io.report(1, "mirror-puzzle: {e}") }

  0
}
