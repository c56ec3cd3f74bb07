// A real picture's answer as it's written down: on the key, in the marking table and in an example.
import ./border { Border, Mark, Mirror, Run }

// The marks that a mirror stands on, with the smaller first. They're the same from either side.
pub data Ends { from: Mark, to: Mark }

pub fn Ends.of(mirror: Mirror) -> Ends {
  Ends { from: min(mirror.from, mirror.to), to: max(mirror.from, mirror.to) }
}

// Any mark of the run is right to look from. Where there's room for just one, it's `look_from`.
pub data WrittenAnswer { ends: Ends, look_from: Mark, run: Run }

pub fn WrittenAnswer.of(border: Border, mirror: Mirror) -> WrittenAnswer {
  (some(look_from), some(run)) = (border.viewpoint(mirror), border.run_in_front(mirror))
    else panic("a mirror between neighboring marks doesn't cut the figure")
  WrittenAnswer { ends: Ends.of(mirror), look_from, run }
}
