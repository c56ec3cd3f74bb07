// The figure inside its marked border, and everything that a mirror can make of it.
import ./border { Border, Mirror }
import ./figure { Figure }
import ./likeness { Percent, Scan, can_match, look_alike }
import ./picture { Picture }

// With this much in common, a child could take one picture for the other.
const mistakable_percent: Percent = 75

// What a child sees in a mirror.
pub fn view(figure: Figure, border: Border, mirror: Mirror) -> Picture {
  Picture.of(figure.pieces(), border.stand(mirror))
}

pub spec fn could_be_mistaken(picture: Picture, other: Picture) -> Bool {
  can_match(Scan.of(picture), Scan.of(other), 75)
}

// Each mirror's view is scanned once, since every target is compared with all of them.
pub type Master {
  pub readonly figure: Figure,
  pub readonly border: Border,
  scans: List<(Mirror, Scan)>,
}
  claim every mirror: Mirror {
    @border.is_marked(mirror) == @scans.any(entry => entry.0 == mirror)
  }
  claim every entry in @scans { entry.1 == Scan.of(view(@figure, @border, entry.0)) }

pub fn Master.new(figure: Figure, border: Border) -> Master {
  scans = border.mirrors().map(mirror => (mirror, Scan.of(view(figure, border, mirror))))
  Master { figure, border, scans }
}

// Every marked line and side that a child could give as the answer to this picture.
pub fn Master.answers(self, picture: Picture) -> List<Mirror> {
  claim every mirror: Mirror {
    result.has(mirror)
      == (@border.is_marked(mirror) and could_be_mistaken(picture, view(@figure, @border, mirror)))
  }

  wanted = Scan.of(picture)
  var found = List<Mirror>()
  for at, (mirror, scan) in @scans {
    invariant every m: Mirror {
      found.has(m)
        == (@scans[..at].any(entry => entry.0 == m)
          and could_be_mistaken(picture, view(@figure, @border, m)))
    }

    if look_alike(wanted, scan, mistakable_percent) { found.push(mirror) }
  }

  found
}
