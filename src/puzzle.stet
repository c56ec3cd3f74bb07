// Chooses the pictures for a sheet.
import random { Rng }
import ./border { Border, MarkCount, Mirror }
import ./figure { Change, Figure, Forgery, Trick }
import ./likeness { Percent, Scan, can_match, look_alike }
import ./master { Master, could_be_mistaken, view }
import ./picture { Picture, Role }
import ./tiling { TileCount }

pub table Level | mark_count: MarkCount | piece_count: TileCount {
  easy          | 8                     | 4
  medium        | 12                    | 5
  hard          | 16                    | 6
}

pub const target_count = 6

// Two targets with this much in common never share a sheet.
const nearly_alike_percent: Percent = 50

pub type Answer = real(Mirror) | impostor(Change)

pub data Target { picture: Picture, answer: Answer }

// A real target is what its mirror shows, and no other marked mirror's view could be mistaken for
// it. No marked mirror's view could be mistaken for an impostor.
spec fn is_fair(target: Target, figure: Figure, border: Border) -> Bool {
  match target.answer {
    :real(answer) => border.is_marked(answer)
      and identical(target.picture, view(figure, border, answer))
      and every mirror: Mirror {
        if border.is_marked(mirror) {
          could_be_mistaken(target.picture, view(figure, border, mirror)) == (mirror == answer)
        }
      }
    :impostor(_) => every mirror: Mirror {
      if border.is_marked(mirror) {
        not could_be_mistaken(target.picture, view(figure, border, mirror))
      }
    }
  }
}

spec fn nearly_alike(a: Picture, b: Picture) -> Bool {
  a.build() == b.build() or can_match(Scan.of(a), Scan.of(b), 50)
}

spec fn all_differ(targets: [Target]) -> Bool {
  every i in 0..targets.size {
    every j in 0..i { not nearly_alike(targets[j].picture, targets[i].picture) }
  }
}

spec fn impostor_count(targets: [Target]) -> Int {
  targets.count(target => target.answer is :impostor(_))
}

spec fn may_follow(target: Target, earlier: [Target], master: Master) -> Bool {
  is_fair(target, master.figure, master.border)
    and every other in earlier { not nearly_alike(other.picture, target.picture) }
}

pub type Puzzle {
  pub readonly seed: u32,
  pub readonly level: Level,
  pub readonly master: Master,
  pub readonly targets: List<Target>,
}
  claim @targets.size == 6 and impostor_count(@targets) == 1
  claim every target in @targets { is_fair(target, @master.figure, @master.border) }
  claim all_differ(@targets)

fn stands_out(picture: Picture, targets: [Target]) -> Bool {
  claim result == every other in targets { not nearly_alike(other.picture, picture) }

  build = picture.build()
  if targets.any(other => other.picture.build() == build) { return false }

  scan = Scan.of(picture)
  not targets.any(other => look_alike(Scan.of(other.picture), scan, nearly_alike_percent))
}

fn real_target(master: Master, mirror: Mirror, earlier: [Target]) -> Target? {
  claim if result is some(target) {
    target.answer is :real(_) and may_follow(target, earlier, master)
  }

  picture = view(master.figure, master.border, mirror)
  if not picture.is_presentable() or not stands_out(picture, earlier) { return none }
  if master.answers(picture) != [mirror] { return none }
  Target { picture, answer: :real(mirror) }
}

// An impostor is what a mirror would show if the figure were a little different. It has to be as
// presentable as a real target, so that it looks like one.
fn impostor(master: Master, mirror: Mirror, forgeries: [Forgery], earlier: [Target]) -> Target? {
  claim if result is some(target) {
    target.answer is :impostor(_) and may_follow(target, earlier, master)
  }

  for forgery in forgeries {
    picture = view(forgery.figure, master.border, mirror)
    if not forgery.change.colors().all(color => picture.shows(color)) { continue }
    if not picture.is_presentable() or not stands_out(picture, earlier) { continue }
    if master.answers(picture).is_empty() {
      return Target { picture, answer: :impostor(forgery.change) }
    }
  }

  none
}

// This is apart from the search, since its proof is much quicker by itself.
fn add_target(edit targets: List<Target>, take target: Target, master: Master) {
  proved require all_differ(targets) and may_follow(target, targets, master)
  proved require every other in targets { is_fair(other, master.figure, master.border) }
  claim identical(targets, old targets + [old target])
  claim all_differ(targets)
  claim every other in targets { is_fair(other, master.figure, master.border) }

  targets.push(target)
}

type Slot = Int where 0 <= it < target_count

// Returns none if this figure doesn't have enough good pictures in it.
fn choose_targets(
  master: Master,
  impostor_slot: Slot,
  trick: Trick,
  edit rng: Rng,
) -> List<Target>? {
  claim if result is some(chosen) {
    chosen.size == target_count
      and impostor_count(chosen) == 1
      and all_differ(chosen)
      and every target in chosen { is_fair(target, master.figure, master.border) }
  }

  var mirrors = master.border.mirrors(), forgeries = master.figure.forgeries(trick)
  rng.shuffle(edit mirrors)
  rng.shuffle(edit forgeries)

  var targets = List<Target>(), true_builds = List<List<Role>>()
  for mirror in mirrors {
    // The targets that are chosen so far differ, and have the impostor once its slot is filled.
    invariant targets.size < target_count and all_differ(targets)
    invariant impostor_count(targets) == if targets.size > impostor_slot { 1 } else { 0 }

    // Each of them is fair, too.
    invariant every target in targets { is_fair(target, master.figure, master.border) }

    // Swapping colors changes a build but not an outline. So the build of the true view is used up
    // too, and the impostor is never beside the picture that it imitates, or another pose of it.
    true_build = view(master.figure, master.border, mirror).build()
    if true_builds.has(true_build) { continue }

    found = if targets.size == impostor_slot {
      impostor(master, mirror, forgeries, targets)
    } else {
      real_target(master, mirror, targets)
    }

    add_target(edit targets, found else continue, master)
    true_builds.push(true_build)
    if targets.size == target_count { return targets }
  }

  none
}

// It uses no port, so nothing but the seed and the level can decide the puzzle.
pub fn Puzzle.new(seed: u32, level: Level) -> Puzzle uses nothing {
  claim result.seed == seed and result.level == level

  var rng = random.stream(seed, Int(level))
  border = Border { mark_count: level.mark_count }

  // These are drawn once, so that retries don't favor whichever is easier to fill.
  impostor_slot = rng.below(target_count)
  trick = Trick.all[rng.below(Trick.all.size)]

  loop {
    master = Master.new(Figure.random(level.piece_count, edit rng), border)
    targets = choose_targets(master, impostor_slot, trick, edit rng) else continue
    return Puzzle { seed, level, master, targets }
  }
}
