// Reads the command line, and prints what the other modules make.
import cli
import io
import ./key
import ./puzzle { Level, Puzzle }
import ./sheet

// Makes a puzzle to solve with a pocket mirror, and prints it as SVG.
data Options {
  seed: u32?,              // which puzzle to make; a new one if it's left out
  level: Level = :medium,  // how many pieces and marks there are
  key: Bool,               // print the answer key, and not the sheet
} where not key or seed is not none, "--key needs the --seed that's at the foot of the sheet"

Options is cli.Cli { level as "--level" }

// A seed that the program picks has at most six digits, so that it's easy to copy from paper.
const fresh_seed_count = 1_000_000

fn main() -> u8 {
  options = cli.read<Options>("mirror-puzzle") catch e { return cli.report(e) }
  seed = options.seed else u32(Random.below(fresh_seed_count))
  puzzle = Puzzle.new(seed, options.level)
  svg = if options.key { key.draw(puzzle) } else { sheet.draw(puzzle) }
  io.write_stdout(svg) catch e { return io.report(1, "mirror-puzzle: {e}") }

  0
}
