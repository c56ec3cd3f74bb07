// The worked example that shows a new child what to write in a card's three boxes.
import ./border { Mark, Mirror }
import ./master { view }
import ./puzzle { Puzzle }
import ./written_answer { WrittenAnswer }

// The example is picture A. The claims below say so with a 0 of their own, as a check on this one.
pub const example_slot = 0

// What's written in the boxes of picture A.
pub data Example { from: Mark, to: Mark, look_from: Mark }

// The mirror that a child stands by following the numbers.
spec fn Example.mirror(self) -> Mirror {
  clockwise = Mirror { from: @from, to: @to }
  if clockwise.faces(@look_from) { clockwise } else { Mirror { from: @to, to: @from } }
}

// There's none if picture A is the impostor. Another picture can't stand in for it, since an
// example that's out of its usual place would give the impostor away.
pub fn Example.of(puzzle: Puzzle) -> Example? uses nothing {
  claim (result is none) == (puzzle.targets[0].answer is :impostor(_))

  // The numbers are those of A's answer, with the smaller of the mirror's dots first.
  claim if result is some(example) {
    puzzle.targets[0].answer == :real(example.mirror()) and example.from < example.to
  }

  // A child who follows them finds all three dots, looks into the glass and sees picture A.
  claim if result is some(example) {
    max(example.to, example.look_from) <= puzzle.master.border.mark_count
      and example.mirror().faces(example.look_from)
      and identical(
        view(puzzle.master.figure, puzzle.master.border, example.mirror()),
        puzzle.targets[0].picture,
      )
  }

  :real(mirror) = puzzle.targets[example_slot].answer else return none
  written = WrittenAnswer.of(puzzle.master.border, mirror)
  Example { from: written.ends.from, to: written.ends.to, look_from: written.look_from }
}
