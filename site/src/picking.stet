// Finds the thread that's under the fingers.
import ./blanket { Blanket }
import ./pinch { Pinch }
import ./vector { Vector }

// A pinch that misses by more than this gets nothing.
const reach = 2.0

// Loose yarn lies on top of the cloth, so it counts as this much nearer than it is. A loop is what
// people aim for, but an end can't be favored as much, or a fringe would hide the edge of the
// weave.
const loop_advantage = 1.2
const end_advantage = 0.45

// Yarn that's farther than this from a bead lies bare, as it does across a parted gap.
const bead_radius = 0.7

pub fn pinch_at(blanket: Blanket, at: Vector) -> Pinch? {
  claim if result is some(pinch) { blanket.can_be_held_by(pinch) and identical(pinch.at, at) }
  claim if result is some(pinch) { pinch.is_unmoved() }

  var best: Pinch? = none, best_distance = reach
  for id, strand in blanket.strands {
    if blanket.ball.wound(id) > 0 { continue }
    for bead, position in strand.beads {
      distance = position.distance_to(at)
      if distance > reach or distance - loop_advantage >= best_distance { continue }
      advantage = advantage_of(blanket, id, bead) else continue
      if distance - advantage < best_distance {
        best_distance = distance - advantage
        head_bead = min(bead, strand.beads.size - 2)
        best = Pinch { id, head_bead, tail_bead: head_bead + 1, at, start: at }
      }
    }

    for bead in 0..strand.beads.size - 1 {
      bare = at.nearest_between(strand.beads[bead], strand.beads[bead + 1], margin: bead_radius)
        else continue
      if bare.distance_to(at) < best_distance {
        best_distance = bare.distance_to(at)
        best = Pinch { id, head_bead: bead, tail_bead: bead + 1, at, start: at }
      }
    }
  }

  best
}

// This is none for a bead that's hidden under another thread.
fn advantage_of(blanket: Blanket, id: Size, bead: Int) -> F64? {
  thread = blanket.weave.threads[id]
  slot = thread.gap_after(bead) - 1
  if not thread.covers(slot) or thread.seats[slot] != bead {
    return if thread.covers(slot) and thread.covers(slot + 1) {
      loop_advantage
    } else {
      end_advantage
    }
  }

  (column, row) = thread.crossing(slot)
  if blanket.weave.showing(column, row) == thread.axis { 0.0 } else { none }
}
