// These tests run the real main on a simulated machine.
import random
import server/scenarios { CommandResult, read_file, run_command, write_file }
import ./printed_puzzle
import ./reader
import ./sheet_set { Counts }

fn with_tool(scene: fn()) { scenarios.run(main, autostart: false, scene) }

fn refusal(message: Str) -> CommandResult {
  CommandResult { exit_code: 2, stderr: "mirror-puzzle: {message} (see --help)\n" }
}

fn example_sheet(seed: u32, level: Level) -> Text {
  puzzle = Puzzle.new(seed, level)
  sheet.draw(puzzle, Example.of(puzzle) else panic("picture A is real"))
}

// A single sheet and its key.

test "a seed always gives the same sheet, and another seed gives another" with scenarios {
  with_tool(() => {
    first = run_command("--seed 7")
    expect first.exit_code == 0 and first.stderr == "" and first.stdout.starts_with("<svg ")
    expect run_command("--seed 7") == first
    expect run_command("--seed 8").stdout != first.stdout
  })
}

// test/same_puzzles.sh holds many more seeds to their shapes as well.
test "a seed has the same answers in every build" with scenarios {
  (level, kept) = each(
    ("easy", "2-7 from 4, 2-6 from 8, 5-8 from 2, 1-5 from 3, impostor, 3-7 from 1"),
    ("medium", "1-7 from 4, 3-10 from 12, 1-7 from 10, 1-8 from 4, impostor, 6-12 from 3"),
    ("hard", "7-16 from 11, 4-11 from 15, 8-14 from 3, 2-11 from 6, impostor, 6-16 from 11"),
  )

  with_tool(() => {
    moves = reader.read_key(run_command("--seed 7 --level {level} --key").stdout)
    answers = moves.map(move => move.map(m => "{m.from}-{m.to} from {m.eye}") else "impostor")
    expect answers.join(", ") == kept
  })
}

test "a level sets the number of marks, and the sheet names its puzzle" with scenarios {
  (level, marks) = each(("easy", 8), ("medium", 12), ("hard", 16))
  with_tool(() => {
    svg = run_command("--seed 7 --level {level}").stdout
    expect svg.contains(">{marks}</text>") and not svg.contains(">{marks + 1}</text>")
    expect svg.contains(">F</text>") and not svg.contains(">G</text>")
    expect svg.contains(">Seed 7, level {level}</text>")
  })
}

test "only the key has answers on it" with scenarios {
  with_tool(() => {
    answers = run_command("--seed 7 --level medium --key").stdout
    expect answers.count(">Mirror from ") == 5 and answers.count(">Impostor<") == 1
    expect answers.contains(">Seed 7, level medium<")

    questions = run_command("--seed 7").stdout
    expect not questions.contains("Mirror from") and not questions.contains("Impostor")
  })
}

test "--out saves the same two pages that would be printed" with scenarios {
  with_tool(() => {
    expect run_command("--seed 7 --level easy --out club/monday")
      == CommandResult { stdout: "Saved easy-7-sheet.svg and easy-7-key.svg in club/monday\n" }
    expect read_file("club/monday/easy-7-sheet.svg") == run_command("--seed 7 --level easy").stdout
    expect read_file("club/monday/easy-7-key.svg")
      == run_command("--seed 7 --level easy --key").stdout
  })
}

test "--out saves a puzzle's own sheet and key" with scenarios {
  (seed, level) = printed_puzzle.edge_cases[each(0..printed_puzzle.edge_cases.size)]
  puzzle = Puzzle.new(seed, level)
  with_tool(() => {
    name = "{level}-{seed}"
    expect run_command("--seed {seed} --level {level} --out club")
      == CommandResult { stdout: "Saved {name}-sheet.svg and {name}-key.svg in club\n" }
    expect read_file("club/{name}-sheet.svg") == sheet.draw(puzzle)
    expect read_file("club/{name}-key.svg") == key.draw(puzzle)
  })
}

test "without a level the sheet is medium, and --out saves it with its own key" with scenarios {
  with_tool(() => {
    medium = run_command("--seed 455 --level medium").stdout
    expect run_command("--seed 455") == CommandResult { stdout: medium }
    expect run_command("--seed 455 --out club")
      == CommandResult { stdout: "Saved medium-455-sheet.svg and medium-455-key.svg in club\n" }
    expect read_file("club/medium-455-sheet.svg") == medium
    expect read_file("club/medium-455-key.svg")
      == run_command("--seed 455 --level medium --key").stdout
  })
}

// Mistakes in asking for a single sheet or a key.

test "a wrong command line is refused" with scenarios {
  with_tool(() => {
    for arguments in [
      "--seed -1",
      "--seed 4294967296",
      "--seed x",
      "--level expert",
      "--key",
      "--seed 1 --key --out club",
      "extra",
    ] {
      refused = run_command(arguments)
      expect refused.exit_code == 2 and refused.stdout == ""
    }
  })
}

test "a seed that's too large is refused with the range" with scenarios {
  with_tool(() => {
    expect run_command("--seed 4294967296 --out club")
      == refusal("--seed must be from 0 to 4294967295")
  })
}

test "--key says that it needs both the seed and the level, and where they are" with scenarios {
  needs = "needs both --seed and --level, which are at the foot of the sheet"
  with_tool(() => {
    for arguments in [
      "--key --seed 455",
      "--seed 4294967295 --key",
      "--key",
      "--key --level easy",
    ] {
      expect run_command(arguments) == refusal("--key {needs}")
    }

    expect run_command("--help").stdout.contains(needs)
  })
}

test "--key with --out is refused for that, whatever else is missing" with scenarios {
  arguments = "--key {each("", "--seed 455 ")}{each("", "--level easy ")}--out club"
  with_tool(() => {
    expect run_command(arguments) == refusal("--out saves the key too, so leave out --key")
  })
}

test "--key prints the key that's named in full, or nothing" (seed: u32?, level: Level?, order: u32)
    with scenarios {
  set_time_limit(120s)
  var arguments: List<Text> = ["--key"], rng = random.new(order)
  if seed is some(number) { arguments.push("--seed {number}") }
  if level is some(chosen) { arguments.push("--level {chosen.name}") }
  rng.shuffle(edit arguments)

  with_tool(() => {
    printed = run_command(arguments.join(" "))
    if seed is some(number) and level is some(chosen) {
      expect printed == CommandResult { stdout: key.draw(Puzzle.new(number, chosen)) }
    } else {
      expect printed.exit_code == 2 and printed.stdout == ""
    }
  })
}

// A set.

test "a set is saved as two files, and its sheets are listed" with scenarios {
  set_time_limit(120s)
  listed = """
    Sheet 1: seed 455, level easy
    Sheet 2: seed 456, level easy
    Sheet 3: seed 465, level easy
    Sheet 4: seed 468, level medium
    Sheet 5: seed 471, level medium
    Sheet 6: seed 474, level hard
    Saved set-455-3-2-1-sheets.html and set-455-3-2-1-keys.html in club

    """

  set = SheetSet.new(455, Counts { easy: 3, medium: 2, hard: 1 })
  with_tool(() => {
    expect run_command("--easy 3 --medium 2 --hard 1 --seed 455 --out club")
      == CommandResult { stdout: listed }
    expect read_file("club/set-455-3-2-1-sheets.html") == booklet.sheets(set)
    expect read_file("club/set-455-3-2-1-keys.html") == booklet.keys(set)
  })
}

test "a set's counts come in any order or are left out, and its seeds wrap around" with scenarios {
  set_time_limit(120s)
  listed = """
    Sheet 1: seed 4294967294, level hard
    Sheet 2: seed 4294967295, level hard
    Sheet 3: seed 0, level hard
    Sheet 4: seed 1, level hard
    Saved set-4294967294-0-0-4-sheets.html and set-4294967294-0-0-4-keys.html in club

    """

  with_tool(() => {
    expect run_command("--hard 4 --easy 0 --seed 4294967294 --out club")
      == CommandResult { stdout: listed }
  })
}

test "a set that isn't of 1 to 40 sheets is refused with that range" with scenarios {
  with_tool(() => {
    for counts in ["--easy 20 --hard 21", "--medium 0", "--easy 40 --medium 40 --hard 40"] {
      expect run_command("{counts} --seed 455 --out club")
        == refusal("the counts have to add up to a set of 1 to 40 sheets")
    }

    for count in ["41", "-1", "2.5", "three", "9223372036854775807", "99999999999999999999"] {
      expect run_command("--easy 5 --hard {count} --seed 455 --out club")
        == refusal("--hard has to be a whole number, and a set has 1 to 40 sheets")
    }
  })
}

test "a set's counts are refused before anything else that's wrong with it" with scenarios {
  with_tool(() => {
    expect run_command("--hard 2.5 --key --level easy")
      == refusal("--hard has to be a whole number, and a set has 1 to 40 sheets")
    expect run_command("--easy 30 --medium 11 --key --level easy")
      == refusal("the counts have to add up to a set of 1 to 40 sheets")
  })
}

test "a set's refusal names the first of --key, --level and --out that's at fault" with scenarios {
  count = each("--easy 3", "--medium 1", "--hard 40")
  with_tool(() => {
    for rest in ["--key", "--key --out club", "--level easy --key", "--level easy --key -o club"] {
      expect run_command("{count} --seed 455 {rest}")
        == refusal("a set comes with its keys, so leave out --key")
    }

    for rest in ["--level easy", "--level medium", "--level easy --out club"] {
      expect run_command("{count} --seed 455 {rest}")
        == refusal("a set's counts give its levels, so leave out --level")
    }

    expect run_command("{count} --seed 455")
      == refusal("a set needs --out, with a folder to save it in")
    expect run_command("{count} --key") == refusal("a set comes with its keys, so leave out --key")
  })
}

test "--help explains sets" with scenarios {
  with_tool(() => {
    help = run_command("--help").stdout
    for words in ["--easy N", "--medium N", "--hard N", "a set of 1 to 40", "It needs --out"] {
      expect help.contains(words)
    }
  })
}

// An example.

test "--example prints the sheet with picture A done" with scenarios {
  with_tool(() => {
    expect run_command("--example --seed 455 --level easy")
      == CommandResult { stdout: example_sheet(455, :easy) }
    expect run_command("--seed 455 --example")
      == CommandResult { stdout: example_sheet(455, :medium) }
  })
}

test "--example with --out saves the example, and the plain sheet's key" with scenarios {
  (arguments, seed, level, folder): (Str, u32, Level, Str) = each(
    ("--example --seed 455 --level easy --out club", 455, :easy, "club"),
    ("--seed 455 --example -o club", 455, :medium, "club"),
    ("--level hard --seed 31 --out club/new --example", 31, :hard, "club/new"),
  )

  with_tool(() => {
    name = "{level}-{seed}"
    expect run_command(arguments)
      == CommandResult { stdout: "Saved {name}-example.svg and {name}-key.svg in {folder}\n" }
    expect read_file("{folder}/{name}-example.svg") == example_sheet(seed, level)
    expect read_file("{folder}/{name}-key.svg")
      == run_command("--seed {seed} --level {level} --key").stdout
    expect read_file("{folder}/{name}-sheet.svg") is none
  })
}

test "--example is refused with --key or a set, and nothing is saved" with scenarios {
  with_tool(() => {
    expect run_command("--example --key --seed 455 --level easy")
      == refusal("a key has no boxes to fill in, so leave out --example")
    for count in ["--easy 2", "--medium 1", "--hard 40"] {
      expect run_command("--example {count} --seed 455 --out club")
        == refusal("only a single sheet can have an example, so leave out --example")
    }

    expect read_file("club/set-455-2-0-0-keys.html") is none
  })
}

test "any other mistake gets the message that it gets without --example" with scenarios {
  with_tool(() => {
    for arguments in [
      "--easy 2 --seed 455",
      "--easy 0 --out club",
      "--easy 41 --out club",
      "--easy 2 --key --out club",
      "--easy 2 --level easy --out club",
      "--key",
      "--key --seed 455",
      "--key --seed 455 --level easy --out club",
      "--seed x",
      "--seed 2 --level easy extra",
    ] {
      refused = run_command(arguments)
      expect refused.exit_code == 2 and run_command("--example {arguments}") == refused
    }
  })
}

test "--example is refused for a seed whose picture A is the impostor" with scenarios {
  (arguments, name) = each(
    ("--seed 2 --level easy", "easy-2"),
    ("--seed 9 --level medium", "medium-9"),
    ("--seed 9", "medium-9"),
    ("--seed 2 --level hard", "hard-2"),
  )

  with_tool(() => {
    for out in ["", " --out club"] {
      expect run_command("--example {arguments}{out}")
        == refusal("--example can't go with this seed at this level, so try another")
    }

    for page in ["key", "example", "sheet"] { expect read_file("club/{name}-{page}.svg") is none }

    expect run_command(arguments).exit_code == 0
  })
}

test "a seed that's picked is passed over only for an example that it can't have" with scenarios {
  with_tool(() => {
    // On medium sheets, picture A is the impostor for 9 and for 11.
    for seed in [9, 11, 455, 9] { Random.below.answer_next(seed) }
    expect run_command("--example") == CommandResult { stdout: example_sheet(455, :medium) }
    expect run_command("") == CommandResult { stdout: sheet.draw(Puzzle.new(9, :medium)) }
  })
}

test "--help explains the example" with scenarios {
  with_tool(() => {
    help = run_command("--help").stdout
    for words in ["--example", "picture A done", "ends in example", "picture A is the impostor"] {
      expect help.contains(words)
    }
  })
}

// Saving over what's already there.

// A command that saves two files in club/, and what it lists before it says so.
data Saving { arguments: Text, questions: OutputFile, answers: OutputFile, listing: Text = "" }

type Saved = sheet | example | one_sheet_set | larger_set

fn Saving.of(saved: Saved) -> Saving {
  match saved {
    :sheet => Saving {
      arguments: "--seed 7 --level easy --out club",
      questions: OutputFile {
        name: "easy-7-sheet.svg",
        contents: sheet.draw(Puzzle.new(7, :easy)),
      },
      answers: OutputFile { name: "easy-7-key.svg", contents: key.draw(Puzzle.new(7, :easy)) },
    }
    :example => Saving {
      arguments: "--example --seed 455 --level easy --out club",
      questions: OutputFile { name: "easy-455-example.svg", contents: example_sheet(455, :easy) },
      answers: OutputFile { name: "easy-455-key.svg", contents: key.draw(Puzzle.new(455, :easy)) },
    }
    :one_sheet_set => Saving.of_set(
      "--medium 1 --seed 0 --out club",
      "set-0-0-1-0",
      SheetSet.new(0, Counts { easy: 0, medium: 1, hard: 0 }),
    )
    :larger_set => Saving.of_set(
      "--easy 2 --seed 7 --out club",
      "set-7-2-0-0",
      SheetSet.new(7, Counts { easy: 2, medium: 0, hard: 0 }),
    )
  }
}

fn Saving.of_set(arguments: Str, name: Str, set: SheetSet) -> Saving {
  lines = List.filled_by(set.puzzles.size, i => {
    "Sheet {i + 1}: seed {set.puzzles[i].seed}, level {set.puzzles[i].level}\n"
  })

  Saving {
    arguments,
    questions: OutputFile { name: "{name}-sheets.html", contents: booklet.sheets(set) },
    answers: OutputFile { name: "{name}-keys.html", contents: booklet.keys(set) },
    listing: lines.join(""),
  }
}

// The name of either file or of both, in the order that they're saved.
fn Saving.each_choice_of_names(self) -> List<Text> {
  choices: List<List<Text>> = [[@answers.name], [@questions.name], [@answers.name, @questions.name]]
  choices[each(0..choices.size)]
}

test "saving replaces files of the same names" with scenarios {
  set_time_limit(120s)
  saving = Saving.of(each(Saved.all))
  stale = saving.each_choice_of_names()
  with_tool(() => {
    for name in stale { write_file("club/{name}", "stale\n") }
    said = "{saving.listing}Saved {saving.questions.name} and {saving.answers.name} in club\n"
    expect run_command(saving.arguments) == CommandResult { stdout: said }
    expect read_file("club/{saving.questions.name}") == saving.questions.contents
    expect read_file("club/{saving.answers.name}") == saving.answers.contents
  })
}

test "an example and a plain sheet never replace each other" with scenarios {
  with_tool(() => {
    write_file("club/easy-455-example.svg", "stale")
    expect run_command("--seed 455 --level easy --out club")
      == CommandResult { stdout: "Saved easy-455-sheet.svg and easy-455-key.svg in club\n" }
    expect read_file("club/easy-455-example.svg") == "stale"

    expect run_command("--example --seed 455 --level easy --out club").exit_code == 0
    expect read_file("club/easy-455-sheet.svg") == sheet.draw(Puzzle.new(455, :easy))
  })
}

test "the answers are saved first, and nothing is printed unless both files are" with scenarios {
  set_time_limit(120s)
  saving = Saving.of(each(Saved.all))
  blocked = saving.each_choice_of_names()
  with_tool(() => {
    for name in blocked { write_file("club/{name}/a", "in the way\n") }
    failed = run_command(saving.arguments)
    expect failed.exit_code == 1 and failed.stdout == "" and failed.stderr.contains(blocked[0])
    expect (read_file("club/{saving.answers.name}") is none) == blocked.has(saving.answers.name)
    expect read_file("club/{saving.questions.name}") is none
  })
}

test "if the folder can't be made, the command fails and saves no sheet" with scenarios {
  saving = Saving.of(each(Saved.all))
  with_tool(() => {
    write_file("club", "a file\n")
    failed = run_command(saving.arguments)
    expect failed.exit_code == 1 and failed.stdout == "" and failed.stderr.contains("club")
    expect read_file("club/{saving.questions.name}") is none
  })
}
