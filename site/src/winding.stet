// Far from the cloth, the fingers wind the yarn in. Without that, a long thread would need more
// room than the window has.
import ./leg { Leg }

const arms_length = 15.0
const beads_wound_per_tick = 0.3

// They start only once they've traveled this far, so that a long end can just be picked up.
const least_travel = 2.0

// How many beads the fingers have wound in, and how far they are through the next.
pub type Winding { pub readonly beads: Int = 0, progress: F64 = 0.0 }

pub fn Winding.new() -> Winding { Winding {} }

// Goes on for one tick, and returns whether it's time to wind a bead in.
pub fn Winding.advance(edit self, travel: F64) -> Bool {
  claim @beads == old @beads
  claim if not (travel > 0.0) { not result }

  // The claim above covers a travel that's NaN too, which `<` would let through.
  if not (travel >= least_travel) { return false }
  @progress += beads_wound_per_tick
  if @progress < 1.0 { return false }
  @progress -= 1.0
  true
}

// Winds in a bead of a leg that's longer than an arm, and returns whether it did.
pub fn Winding.take_bead(edit self, leg: Leg) -> Bool {
  if leg.distance < arms_length { return false }
  @beads += 1
  true
}
