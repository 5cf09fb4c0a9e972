// The shape of a loop that nobody holds. Nothing here can turn one round. `beads` are its whole
// thread's, and the loop's two roots stay where they are.
import math { pi, tau }
import ./thread { Side, Stretch }
import ./vector { Vector }

// A loop that lies open bows out to each side by up to this share of its length.
const teardrop_width = 0.16

// Lays the beads between two woven ones in a teardrop.
pub fn lay_teardrop(edit beads: [Vector], from: Int, to: Int) {
  (start, finish, size) = (beads[from], beads[to], F64(to - from))
  for bead in from + 1..to {
    share = F64(bead - from) / size
    rise = (share * pi).sin()
    outline = Vector {
      x: -teardrop_width * rise * (share * tau).sin() + 0.1 * rise,
      y: -0.42 * rise,
    }

    beads[bead] = start.toward(finish, share) + outline * size
  }
}

// Takes a loop along after its roots, which have moved by `first` and `last`.
pub fn carry(edit beads: [Vector], yarn: Stretch, first: Vector, last: Vector) {
  for bead in yarn.from + 1..yarn.to { beads[bead] += first.toward(last, share_of(yarn, bead)) }
}

// A loop that was stretched in the fingers bows open as it springs back.
pub fn spring_back(edit beads: [Vector], yarn: Stretch) {
  (start, finish, size) = (beads[yarn.from], beads[yarn.to], F64(yarn.to - yarn.from))
  bow = (length_of(beads[yarn.from..yarn.to + 1]) - size).clamp(0.0, teardrop_width * size)
  var aside = (beads[(yarn.from + yarn.to) / 2] - start.toward(finish, 0.5)).unit().sideways()
  if (start + aside).distance_to(finish) < (start - aside).distance_to(finish) { aside = -aside }
  for bead in yarn.from + 1..yarn.to {
    share = share_of(yarn, bead)
    beads[bead] += aside * (bow * (share * pi).sin() * (share * tau).sin())
  }

  refit(edit beads, yarn, yarn)
}

// A loop gives up one bead, to yarn that's sliding out of the cloth from this `side` of the
// fingers.
pub fn draw_in(edit beads: [Vector], yarn: Stretch, side: Side) {
  refit(edit beads, yarn, match side {
    :head => Stretch { ..yarn, to: yarn.to - 1 }
    :tail => Stretch { ..yarn, from: yarn.from + 1 }
  })
}

// Spreads a loop's beads evenly round the outline that it had, and shrinks that if they can't fill
// it. So it keeps its shape, and points the same way.
fn refit(edit beads: [Vector], was: Stretch, yarn: Stretch) {
  outline: List<Vector> = beads[was.from..was.to + 1]
  length = length_of(outline)
  scale = min(F64(yarn.to - yarn.from) / length, 1.0)
  for bead in yarn.from + 1..yarn.to {
    share = share_of(yarn, bead)
    base = outline[0].toward(outline[outline.size - 1], share)
    beads[bead] = base.toward(point_along(outline, share * length), scale)
  }
}

// How far along a stretch one of its beads is, from 0 to 1.
fn share_of(yarn: Stretch, bead: Int) -> F64 { F64(bead - yarn.from) / F64(yarn.to - yarn.from) }

fn length_of(path: [Vector]) -> F64 {
  List.filled_by(path.size - 1, i => path[i].distance_to(path[i + 1])).sum()
}

fn point_along(path: [Vector], distance: F64) -> Vector {
  var left = distance
  for i in 1..path.size {
    link = path[i - 1].distance_to(path[i])
    if left < link { return path[i - 1].toward(path[i], left / link) }
    left -= link
  }

  path[path.size - 1]
}
