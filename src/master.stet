// The figure inside its marked border, and everything that a mirror can make of it.
import ./border { Border, Mirror }
import ./figure { Figure }
import ./likeness { Percent, Scan, look_alike }
import ./picture { Picture }

// With this much in common, a child could take one picture for the other.
const mistakable_percent: Percent = 75

// What a child sees in a mirror.
pub fn view(figure: Figure, border: Border, mirror: Mirror) -> Picture {
  Picture.of(figure.pieces(), border.stand(mirror))
}

// Each mirror's view is scanned once, since every target is compared with all of them.
pub type Master {
  pub readonly figure: Figure,
  pub readonly border: Border,
  scans: List<(Mirror, Scan)>,
}

pub fn Master.new(figure: Figure, border: Border) -> Master {
  scans = border.mirrors().map(mirror => (mirror, Scan.of(view(figure, border, mirror))))
  Master { figure, border, scans }
}

// Every marked line and side that a child could give as the answer to this picture.
pub fn Master.answers(self, picture: Picture) -> List<Mirror> {
  wanted = Scan.of(picture)
  var found = List<Mirror>()
  for (mirror, scan) in @scans {
    if look_alike(wanted, scan, mistakable_percent) { found.push(mirror) }
  }

  found
}
