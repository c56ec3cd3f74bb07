import ./border { Mirror }
import ./key
import ./reader

fn seeds(first_seed: u32, easy: Count, medium: Count, hard: Count) -> List<u32> {
  SheetSet.new(first_seed, Counts { easy, medium, hard }).puzzles.map(puzzle => puzzle.seed)
}

test "a seed is passed over if it shares an answer with a neighbor of any level" {
  expect seeds(455, 3, 2, 1) == [455, 456, 465, 468, 471, 474]
}

test "after the largest seed comes 0, whether it's kept or passed over" {
  expect seeds(4294967294, 0, 0, 4) == [4294967294, 4294967295, 0, 1]

  counts = Counts { easy: 4, medium: 0, hard: 0 }
  expect SheetSet.new(4294967292, counts).puzzles.map(puzzle => (puzzle.seed, puzzle.level))
    == model(4294967292, counts)
}

test "the side that a mirror is seen from, and the trick of an impostor, make no difference" {
  expect dots(:real(Mirror { from: 2, to: 6 })) == dots(:real(Mirror { from: 6, to: 2 }))
  expect dots(:real(Mirror { from: 2, to: 6 })) != dots(:real(Mirror { from: 2, to: 7 }))
  expect dots(:impostor(:moved(:red))) == dots(:impostor(:swapped(:red, :green)))
}

// What a child could copy from a sheet, going by its printed key.
fn printed_answers(seed: u32, level: Level) -> Set<Text> {
  var answers = Set<Text>()
  for letter, move in reader.read_key(key.draw(Puzzle.new(seed, level))) {
    answers.add("{letter}: {move.map(m => "{m.from} to {m.to}") else "impostor"}")
  }

  answers
}

// The seed and level of each sheet, found by trying one seed after another against printed keys.
fn model(first_seed: u32, counts: Counts) -> List<(u32, Level)> {
  levels = List.filled(counts.easy, Level.easy)
    + List.filled(counts.medium, Level.medium)
    + List.filled(counts.hard, Level.hard)
  var sheets = List<(u32, Level)>(), kept = List<Set<Text>>(), seed = first_seed
  while levels.get(sheets.size) is some(level) {
    answers = printed_answers(seed, level)
    if not kept.last_items(3).any(earlier => earlier.has_any(answers)) {
      sheets.push((seed, level))
      kept.push(answers)
    }

    seed = if seed == 4294967295 { 0 } else { seed + 1 }
  }

  sheets
}

// Five sheets are enough for one to have left the table. A script tries the largest sets.
type Few = Int where 0 <= it <= 2

test "a set has the sheets that a plain model chooses" (
  seed: u32,
  easy: Few,
  medium: Few,
  hard: Few,
) {
  set_time_limit(120s)
  if easy + medium + hard == 0 { return }

  counts = Counts { easy, medium, hard }
  expect SheetSet.new(seed, counts).puzzles.map(puzzle => (puzzle.seed, puzzle.level))
    == model(seed, counts)
}
