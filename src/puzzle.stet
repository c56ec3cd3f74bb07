// Chooses the pictures for a sheet.
import random { Rng }
import ./border { Border, MarkCount, Mirror }
import ./figure { Figure }
import ./likeness { Percent, Scan, look_alike }
import ./master { Master, view }
import ./picture { Picture }
import ./tiling { TileCount }

pub table Level | mark_count: MarkCount | piece_count: TileCount {
  easy          | 8                     | 4
  medium        | 12                    | 5
  hard          | 16                    | 6
}

pub const target_count = 6

// Two targets with this much in common never share a sheet.
const nearly_alike_percent: Percent = 50

pub type Answer = real(Mirror)

pub data Target { picture: Picture, answer: Answer }

pub type Puzzle {
  pub readonly seed: u32,
  pub readonly level: Level,
  pub readonly master: Master,
  pub readonly targets: List<Target>,
}

fn stands_out(picture: Picture, targets: [Target]) -> Bool {
  scan = Scan.of(picture)
  not targets.any(other => look_alike(Scan.of(other.picture), scan, nearly_alike_percent))
}

// Returns none if this figure doesn't have enough good pictures in it.
fn choose_targets(master: Master, edit rng: Rng) -> List<Target>? {
  var mirrors = master.border.mirrors(), targets = List<Target>()
  rng.shuffle(edit mirrors)
  for mirror in mirrors {
    picture = view(master.figure, master.border, mirror)
    if picture.is_presentable()
        and stands_out(picture, targets)
        and master.answers(picture) == [mirror] {
      targets.push(Target { picture, answer: :real(mirror) })
      if targets.size == target_count { return targets }
    }
  }

  none
}

pub fn Puzzle.new(seed: u32, level: Level) -> Puzzle {
  var rng = random.stream(seed, Int(level))
  border = Border { mark_count: level.mark_count }
  loop {
    master = Master.new(Figure.random(level.piece_count, edit rng), border)
    targets = choose_targets(master, edit rng) else continue
    return Puzzle { seed, level, master, targets }
  }
}
