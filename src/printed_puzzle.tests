// Holds the shapes on a printed sheet and key to the rules of a puzzle, by two separate measures:
// the solver's specks, and the exact overlay.
import ./key
import ./layout { Shape }
import ./overlay
import ./pocket_mirror
import ./puzzle { Level, Puzzle }
import ./reader
import ./sheet
import ./solver { Tracing }

fn is_symmetric(card: [Shape]) -> Bool {
  corners = card.flat_map(shape => shape.corners.map(c => (shape.ink, c.x, c.y)))
  corners.all(((ink, x, y)) => corners.any(c => c.0 == ink and c.1 == -x and c.2 == y))
}

// The solver's specks measure an area to within a few percent. So it asks 90% of a true match, and
// allows five points above the program's own limits of 75% and 50%.
fn check_by_solving(puzzle: Puzzle) {
  paper = reader.read_sheet(sheet.draw(puzzle))
  moves = reader.read_key(key.draw(puzzle))
  expect paper.cards.size == 6 and moves.size == 6 and moves.count(move => move is none) == 1

  // A piece that's cut is drawn once, and any other twice, so two builds never have the same inks.
  expect Set.of(paper.cards.map(card => card.map(shape => shape.ink).sorted())).size == 6

  tracings = paper.cards.map(card => Tracing.of(paper, card))
  clouds = paper.cards.map(card => solver.specks_of(paper, card))
  for i, card in paper.cards {
    expect is_symmetric(card)
    expect card.all(shape => shape.corners.all(corner => corner.x.abs() <= 36.0))
    tracing = tracings[i]
    for other in clouds[..i] {
      // Laid askew, any two views can match by about half, which is the figure itself. So the
      // limit of 50% is for pictures that are upright or upside down.
      expect not tracing.matches(other, 0.55, angle_count: 2) and not tracing.matches(other, 0.8)
    }
  }

  master = solver.specks_of(paper, paper.master)
  answers = moves.map(move => move.map(each => pocket_mirror.following(each, paper.marks)))
  for mirror in pocket_mirror.all(paper.marks) {
    seen = solver.mirrored(master, mirror)
    for i, tracing in tracings {
      if answers[i] == mirror {
        expect tracing.matches(seen, 0.9)
      } else {
        expect not tracing.matches(seen, 0.8)
      }
    }
  }
}

test "solving the printed sheet gives just the printed key's answers" (seed: u32, level: Level) {
  set_time_limit(120s)
  check_by_solving(Puzzle.new(seed, level))
}

test "solving the largest seed's sheet gives its key's answers" {
  check_by_solving(Puzzle.new(4294967295, :easy))
}

test "solving a sheet with a small, thin picture gives its key's answers" {
  check_by_solving(Puzzle.new(24, :easy))
}

// Lists each place where the printed shapes break the limits of 75% and 50%. The program's own
// shapes aren't rounded, so these may be a tenth of a point over.
fn broken_limits(puzzle: Puzzle) -> List<Text> {
  paper = reader.read_sheet(sheet.draw(puzzle))
  answers = reader.read_key(key.draw(puzzle))
    .map(move => move.map(each => pocket_mirror.following(each, paper.marks)))
  cards = paper.cards.map(card => overlay.right_half(card))
  letters = "ABCDEF".char_list()
  var broken = List<Text>()
  for i, card in cards {
    for j, earlier in cards[..i] {
      if overlay.reaches(card, earlier, 50.1) { broken.push("{letters[j]} is like {letters[i]}") }
    }
  }

  for mirror in pocket_mirror.all(paper.marks) {
    seen = overlay.seen_in(mirror, paper.master)
    for i, card in cards {
      is_answer = answers[i] == mirror
      if overlay.reaches(card, seen, if is_answer { 99.0 } else { 75.1 }) != is_answer {
        dots = "{mirror.from.number} to {mirror.to.number}"
        broken.push("the key is wrong about {letters[i]} and the mirror {dots}")
      }
    }
  }

  broken
}

test "the printed shapes of any sheet keep the limits" (seed: u32, level: Level) {
  set_time_limit(120s)
  expect broken_limits(Puzzle.new(seed, level)) == []
}

// The search for each of the first five has to turn down a picture that's just over a limit.
pub const edge_cases: [(u32, Level)] = [
  (455, :easy),
  (378, :medium),
  (81, :hard),
  (475, :hard),
  (64, :easy),
  (4294967295, :easy),
]

test "the printed shapes keep the limits on close calls, and for the largest seed" {
  for (seed, level) in edge_cases { expect broken_limits(Puzzle.new(seed, level)) == [] }
}
