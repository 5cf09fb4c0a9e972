// Rubbing a loose end, which untwists it and works the edge of the weave loose.
import ./spacing { Spacing }
import ./strand { Strand }
import ./thread { End, Thread }
import ./vector { Vector }

// The last this many beads of an end can come apart into fibers.
pub const frayed_beads = 5

// How far the outermost crossings creep along a fully frayed end, in hundredths of a thread's
// width.
const edge_creep = [130.0, 70.0, 25.0]

// A fingernail, which moved by `stroke` in this tick.
pub data Nail { at: Vector, stroke: Vector, radius: F64 }

// Returns whether the nail touched this thread.
pub fn fray(thread: Thread, edit strand: Strand, edit spacing: Spacing, nail: Nail) -> Bool {
  var has_touched = false
  for end in thread.ends() {
    closeness = ruffle(edit strand, end, nail)
    if closeness == 0.0 { continue }
    strand.untwist(end.side, closeness * (0.02 + 0.16 * min(nail.stroke.length(), 1.5)))
    if end.length <= 2 * frayed_beads {
      loosen_edge(thread, edit spacing, end, strand.fray_of(end.side))
    }

    has_touched = true
  }

  has_touched
}

// Brushes the tip along with the nail, and returns how squarely it was caught, from 0 to 1.
fn ruffle(edit strand: Strand, end: End, nail: Nail) -> F64 {
  var closest = 0.0
  for count in max(end.length - frayed_beads, 0) + 1..=end.length {
    bead = end.bead(count)
    closeness = 1.0 - strand.beads[bead].distance_to(nail.at) / nail.radius
    if closeness <= 0.0 { continue }
    nudge = nail.stroke.unit() * min(nail.stroke.length(), 1.0) * 0.16 + end.outward * 0.08
    strand.move(bead, strand.beads[bead] + nudge * closeness)
    closest = max(closest, closeness)
  }

  closest
}

fn loosen_edge(thread: Thread, edit spacing: Spacing, end: End, fray: F64) {
  for depth, creep in edge_creep {
    slot = end.slot - depth * end.step
    if not thread.covers(slot) { return }
    shift = i16((creep * fray).to_int_clamped(0, 1000))
    if end.side == :head {
      spacing.push_back(slot, -shift)
    } else {
      spacing.push_forward(slot, shift)
    }
  }
}
