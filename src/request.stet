// The command line, and what it asks for. The comments on Options and its fields are the --help.
import cli
import ./puzzle { Level }
import ./sheet_set { Count, Counts, max_sheet_count }

// A count has a type of its own, so that whatever is wrong with one, the message gives the range.
pub data GivenCount { count: Count }

pub GivenCount is Shown {
  fn text(self) -> Text { "{@count}" }
}

pub GivenCount is FromText {
  misfit = "has to be a whole number, and a set has 1 to 40 sheets"
  fn read(text: Str) -> GivenCount? { GivenCount { count: try Count.of(try text.to_int()) } }
}

// Makes a puzzle to solve with a pocket mirror, and prints its sheet as SVG.
// With --easy, --medium or --hard, it makes a set of 1 to 40 numbered sheets, in which no four in a
// row share an answer. A set is saved as two HTML files: the sheets, and the keys with a marking
// table. It needs --out, and can't go with --key or --level.
// With --example, a single sheet comes with picture A done, for a child who's new. That can't go
// with --key or a set, or with a --seed whose picture A is the impostor (about one in six).
pub data Options {
  // which puzzle to make, or the first of a set; a new one if it's left out
  seed: u32?,
  // how many pieces and marks there are; medium if it's left out
  level: Level?,
  // print the answer key instead; needs both --seed and --level, which are at the foot of the sheet
  key: Bool,
  // fill in picture A's boxes; with --out, the sheet's name ends in example instead of sheet
  example: Bool,
  // save both the sheet and the key, or a set's two files, in this folder
  out: cli.File?,
  // how many easy sheets the set has; 0 if it's left out
  easy: GivenCount?,
  // how many medium sheets the set has; 0 if it's left out
  medium: GivenCount?,
  // how many hard sheets the set has; 0 if it's left out
  hard: GivenCount?,
}

Options is cli.Cli {
  level as "--level",
  out as "-o --out FOLDER",
  easy as "--easy N",
  medium as "--medium N",
  hard as "--hard N"
}

// Where there's no seed, the program picks one. Where there's no folder, the page is printed.
pub type Request =
  | sheet(seed: u32?, level: Level, folder: cli.File?)
  | example(seed: u32?, level: Level, folder: cli.File?)
  | key(seed: u32, level: Level)
  | set(first_seed: u32?, counts: Counts, folder: cli.File)

// Why the program won't do what a command line asks, though it could read every value.
pub table Refusal      | message: LogLine {
  wrong_total          | "the counts have to add up to a set of 1 to 40 sheets"
  set_with_key         | "a set comes with its keys, so leave out --key"
  set_with_level       | "a set's counts give its levels, so leave out --level"
  set_without_out      | "a set needs --out, with a folder to save it in"
  set_with_example     | "only a single sheet can have an example, so leave out --example"
  key_with_out         | "--out saves the key too, so leave out --key"
  key_without_puzzle   | "--key needs both --seed and --level, which are at the foot of the sheet"
  key_with_example     | "a key has no boxes to fill in, so leave out --example"
  seed_without_example | "--example can't go with this seed at this level, so try another"
}

// A command line with several mistakes is refused for the first that's looked for here.
pub fn Options.request(self) -> Request {
  if @easy is not none or @medium is not none or @hard is not none { return @set_request() }
  if @key { return @key_request() }

  level = @level else :medium
  if @example { :example(@seed, level, @out) } else { :sheet(@seed, level, @out) }
}

fn Options.set_request(self) -> Request {
  (easy, medium, hard) = (@easy?.count else 0, @medium?.count else 0, @hard?.count else 0)
  if not (1 <= easy + medium + hard <= max_sheet_count) { fail Refusal.wrong_total }
  if @key { fail Refusal.set_with_key }
  if @level is not none { fail Refusal.set_with_level }
  folder = @out else fail Refusal.set_without_out
  if @example { fail Refusal.set_with_example }
  :set(@seed, Counts { easy, medium, hard }, folder)
}

fn Options.key_request(self) -> Request {
  if @out is not none { fail Refusal.key_with_out }
  (some(seed), some(level)) = (@seed, @level) else fail Refusal.key_without_puzzle
  if @example { fail Refusal.key_with_example }
  :key(seed, level)
}
