// The yarn between the fingers and the cloth, and how hard it pulls.
import ./thread { Side, Thread }

// Each thread's width by which the yarn is stretched adds this many grams to the pull.
const stiffness = 20.0

pub data Leg {
  side: Side,
  // Where it enters the cloth.
  slot: Int,
  // How far the fingers are from there, and how much farther that is than the place where they took
  // hold.
  distance: F64,
  gain: F64,
  length: F64,
  // How much farther the fingers are than the yarn is long, so it's negative if the yarn is slack.
  // Only what they have added counts, and not what was there when they took hold, as it is across a
  // parted gap.
  stretch: F64,
}

pub spec fn Leg.is_beside(self, gap: Int, thread: Thread) -> Bool {
  thread.covers(@slot) and @slot == (if @side == :head { gap - 1 } else { gap })
}

pub fn force_of(legs: [Leg]) -> Int {
  claim if legs.all(leg => not (leg.stretch > 0.0)) { result == 0 }

  legs.sum(leg => (leg.stretch * stiffness).to_int_clamped(0, 1_000_000))
}
