// At the window's edge the hand has no room to go on, so the fingers haul on the yarn instead.
// `moved` is how far they are from where they took hold.
import ./leg { Leg }

// A thread is drawn out once they have moved a width, which one arrow key does but for rounding,
// and have ended up half a width farther from where the yarn enters the cloth.
const least_move = 1.0 - 1e-9
const least_gain = 0.5 - 1e-9

// Until the thread first slips they haul slowly, so that the cloth can be seen to gather.
const widths_gathered_per_tick = 0.1
const widths_hauled_per_tick = 0.3

// A leg of this length has only the bead in the fingers, so there's none of it left to take in.
const shortest_leg = 2.0

pub type Hauling {
  is_at_edge: Bool = false,
  is_drawn_out: Bool = false,
  // The stretch that it has added on each side, which lasts only while it's under way.
  stretches: [F64; 2] = [0.0, 0.0],
}

pub fn Hauling.new() -> Hauling { Hauling {} }

pub fn Hauling.is_under_way(self, moved: F64) -> Bool {
  claim if not (moved > 0.0) { not result }

  @is_at_edge and @is_drawn_out and moved >= least_move
}

pub fn Hauling.follow_hand(edit self, moved: F64, is_at_edge: Bool) {
  @is_at_edge = is_at_edge
  if not @is_under_way(moved) { @stretches = [0.0, 0.0] }
}

// Notes whether the thread has been drawn out yet. Pushing the yarn back toward the cloth doesn't
// count, and nor does a slip to one side.
pub fn Hauling.follow_legs(edit self, moved: F64, legs: [Leg]) {
  if moved >= least_move and legs.any(leg => leg.gain >= least_gain) { @is_drawn_out = true }
}

// The same leg, with the stretch that hauling has added.
pub fn Hauling.tightened(self, moved: F64, leg: Leg) -> Leg {
  if not @is_under_way(moved) { return leg }
  Leg { ..leg, stretch: leg.stretch + @stretches[Int(leg.side)] }
}

// Stretches a leg a little more, and returns whether that has taken in a bead of its slack.
pub fn Hauling.haul(edit self, leg: Leg, has_slipped: Bool) -> Bool {
  side = Int(leg.side)
  is_slack = leg.length > max(leg.distance, shortest_leg)
  is_gathering = leg.stretch > 0.0 and not has_slipped
  @stretches[side] += if is_gathering { widths_gathered_per_tick } else { widths_hauled_per_tick }
  if not (is_slack and @stretches[side] >= 1.0) { return false }
  @stretches[side] -= 1.0
  true
}
