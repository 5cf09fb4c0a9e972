// Draws a frayed end as the fibers that it has come apart into.
import ./fraying { frayed_beads }
import ./noise { speckle }
import ./plaid { Dye }
import ./vector { Vector }
import ./yarn { Piece, color_of }

const fiber_count = 5

// `path` runs out to the tip, and `fray` goes from 0 to 1.
pub fn fibers(path: [Vector], fray: F64, dye: Dye, seed: Int) -> List<Piece> {
  var pieces = List<Piece>()
  for fiber in 0..fiber_count {
    lane = (F64(fiber) + 0.5) / F64(fiber_count) * 2.0 - 1.0
    quirk = speckle(seed, fiber)
    color = color_of(dye, 1.1 + 0.12 * quirk, wash: fray * (0.09 + 0.08 * speckle(fiber, seed)))
    var from = path[0] + (path[1] - path[0]).unit().sideways() * (0.22 * lane)
    for i in 1..path.size {
      heading = (path[i] - path[i - 1]).unit()
      looseness = fray * F64(i) / F64(frayed_beads)
      wiggle = 0.24 * (F64(i) * 1.7 + quirk * 9.0).sin()
      aside = 0.22 * lane + looseness * (looseness * (1.2 * lane + 0.5 * quirk) + wiggle)
      to = path[i] + heading.sideways() * aside + heading * (0.6 * looseness * quirk)
      pieces.push(Piece { from, to, width: 0.32 - 0.16 * looseness, color })
      from = to
    }
  }

  pieces
}
