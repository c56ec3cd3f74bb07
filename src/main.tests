// These tests run the real main on a simulated machine.
import server/scenarios { CommandResult, read_file, run_command, write_file }

fn with_tool(scene: fn()) { scenarios.run(main, autostart: false, scene) }

test "a seed always gives the same sheet, and another seed gives another" with scenarios {
  with_tool(() => {
    first = run_command("--seed 7")
    expect first.exit_code == 0 and first.stderr == "" and first.stdout.starts_with("<svg ")
    expect run_command("--seed 7") == first
    expect run_command("--seed 8").stdout != first.stdout
  })
}

test "a level sets the number of marks, and the sheet names its puzzle" with scenarios {
  (level, marks) = each(("easy", 8), ("medium", 12), ("hard", 16))
  with_tool(() => {
    svg = run_command("--seed 7 --level {level}").stdout
    expect svg.contains(">{marks}</text>") and not svg.contains(">{marks + 1}</text>")
    expect svg.contains(">F</text>") and not svg.contains(">G</text>")
    expect svg.contains(">Seed 7, level {level}</text>")
  })
}

test "only the key has answers on it" with scenarios {
  with_tool(() => {
    answers = run_command("--seed 7 --key").stdout
    expect answers.count(">Mirror from ") == 5 and answers.count(">Impostor<") == 1
    expect answers.contains(">Seed 7, level medium<")

    questions = run_command("--seed 7").stdout
    expect not questions.contains("Mirror from") and not questions.contains("Impostor")
  })
}

test "--out saves the same two pages that would be printed" with scenarios {
  with_tool(() => {
    expect run_command("--seed 7 --level easy --out club/monday")
      == CommandResult { stdout: "Saved easy-7-sheet.svg and easy-7-key.svg in club/monday\n" }
    expect read_file("club/monday/easy-7-sheet.svg") == run_command("--seed 7 --level easy").stdout
    expect read_file("club/monday/easy-7-key.svg")
      == run_command("--seed 7 --level easy --key").stdout
  })
}

test "if the key can't be saved, the command fails and saves no sheet" with scenarios {
  with_tool(() => {
    write_file("club/easy-7-key.svg/in-the-way", "")
    failed = run_command("--seed 7 --level easy --out club")
    expect failed.exit_code == 1
      and failed.stdout == ""
      and failed.stderr.contains("easy-7-key.svg")
    expect read_file("club/easy-7-sheet.svg") is none
  })
}

test "a wrong command line is refused" with scenarios {
  with_tool(() => {
    for arguments in [
      "--seed -1",
      "--seed 4294967296",
      "--seed x",
      "--level expert",
      "--key",
      "--seed 1 --key --out club",
      "extra",
    ] {
      refused = run_command(arguments)
      expect refused.exit_code == 2 and refused.stdout == ""
    }
  })
}
