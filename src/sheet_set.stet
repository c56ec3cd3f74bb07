// Chooses the puzzles for a whole club, so that children who sit together can't copy.
import ./puzzle { Answer, Level, Puzzle, target_count }
import ./written_answer { Ends }

pub const max_sheet_count = 40

// Sheets are handed out in order, to tables of four.
const neighbor_count = 3

pub type Count = Int where 0 <= it <= max_sheet_count

// How many sheets there are of each level.
pub data Counts { easy: Count, medium: Count, hard: Count }
  where 1 <= easy + medium + hard <= max_sheet_count

fn Counts.total(self) -> Int { @easy + @medium + @hard }

fn Counts.level_at(self, index: Int) -> Level {
  if index < @easy { :easy } else if index < @easy + @medium { :medium } else { :hard }
}

// A child who copied one of these would get the other's two dots right, or its impostor.
spec fn can_be_copied(answer: Answer, other: Answer) -> Bool {
  match (answer, other) {
    (:impostor(_), :impostor(_)) => true
    (:real(a), :real(b)) =>
      (a.from == b.from and a.to == b.to) or (a.from == b.to and a.to == b.from)
    else => false
  }
}

spec fn share_an_answer(a: Puzzle, b: Puzzle) -> Bool {
  any letter in 0..6 {
    letter < min(a.targets.size, b.targets.size)
      and can_be_copied(a.targets[letter].answer, b.targets[letter].answer)
  }
}

// In any four sheets in a row, no two share an answer.
spec fn sit_apart(puzzles: [Puzzle]) -> Bool {
  every i in 0..puzzles.size {
    every j in 0..i { i - j >= 4 or not share_an_answer(puzzles[j], puzzles[i]) }
  }
}

// The puzzles are in the order of their sheets, which are numbered from 1.
pub type SheetSet { pub readonly counts: Counts, pub readonly puzzles: List<Puzzle> }
  claim @puzzles.size == @counts.easy + @counts.medium + @counts.hard
  claim every i, puzzle in @puzzles {
    (puzzle.level is :easy) == (i < @counts.easy)
      and (puzzle.level is :hard) == (i >= @puzzles.size - @counts.hard)
  }
  claim sit_apart(@puzzles)

// The two dots that a child writes for the mirror. An impostor has none.
fn dots(answer: Answer) -> Ends? {
  :real(mirror) = answer else return none
  Ends.of(mirror)
}

fn clashes(a: Puzzle, b: Puzzle) -> Bool {
  claim result == share_an_answer(a, b)

  any letter in 0..target_count {
    dots(a.targets[letter].answer) == dots(b.targets[letter].answer)
  }
}

// Each seed from `from` up to just before `to` gives a puzzle that shares an answer with a
// neighbor.
spec fn all_clash(from: u32, to: u32, level: Level, neighbors: [Puzzle]) -> Bool {
  every seed: u32 {
    if seed -% from < to -% from {
      any neighbor in neighbors { share_an_answer(neighbor, Puzzle.new(seed, level)) }
    }
  }
}

// A seed is only passed over for sharing an answer with one of the three sheets before.
spec fn skip_only_clashes(puzzles: [Puzzle]) -> Bool {
  every i in 1..puzzles.size {
    all_clash(
      puzzles[i - 1].seed +% 1,
      puzzles[i].seed,
      puzzles[i].level,
      puzzles[max(i - 3, 0)..i],
    )
  }
}

// Tries one seed after another, until one gives a puzzle that can sit with these neighbors.
fn next_puzzle(first_seed: u32, level: Level, neighbors: [Puzzle]) -> Puzzle {
  claim identical(result, Puzzle.new(result.seed, level))
  claim result.level == level
  claim every neighbor in neighbors { not share_an_answer(neighbor, result) }
  claim if neighbors.is_empty() { result.seed == first_seed }
  claim all_clash(first_seed, result.seed, level, neighbors)

  var seed = first_seed
  loop {
    // Every seed that's been tried so far had to be passed over.
    invariant all_clash(first_seed, seed, level, neighbors)

    puzzle = Puzzle.new(seed, level)
    if not neighbors.any(neighbor => clashes(neighbor, puzzle)) { return puzzle }
    seed = seed +% 1
  }
}

// It uses no port, so nothing but the seed and the counts can decide the set.
pub fn SheetSet.new(first_seed: u32, counts: Counts) -> SheetSet uses nothing {
  claim result.counts == counts and result.first_seed() == first_seed
  claim every puzzle in result.puzzles { identical(puzzle, Puzzle.new(puzzle.seed, puzzle.level)) }
  claim skip_only_clashes(result.puzzles)

  var puzzles = List<Puzzle>(), seed = first_seed
  for index in 0..counts.total() {
    invariant puzzles.size == index and sit_apart(puzzles)
    invariant (if index == 0 { seed } else { puzzles[0].seed }) == first_seed
    invariant if index > 0 { seed == puzzles[index - 1].seed +% 1 }
    invariant skip_only_clashes(puzzles)

    // The sheets that are chosen so far have their levels in order.
    invariant every i, kept in puzzles { kept.level == counts.level_at(i) }

    puzzle = next_puzzle(seed, counts.level_at(index), puzzles.last_items(neighbor_count))
    seed = puzzle.seed +% 1
    puzzles.push(puzzle)
  }

  SheetSet { counts, puzzles }
}

pub fn SheetSet.first_seed(self) -> u32 { @puzzles[0].seed }
