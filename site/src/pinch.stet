// Two fingers on a thread, and how hard they pull on it.
import ./strand { Strand }
import ./thread { Side, Stretch, Thread }
import ./vector { Vector }

// Each thread's width by which the yarn is stretched adds this many grams to the pull.
const stiffness = 20.0

// Farther from the cloth than this, the fingers wind the yarn in. Without that, a long thread
// would need more room than the window has.
const arms_length = 15.0
const beads_wound_per_tick = 0.3

// They wind only once they've drawn the yarn this far, so that a long end can just be picked up.
const least_draw = 2.0

// The fingers hold two beads. Those start as neighbors, and any yarn that's wound in hangs between
// them, so none of it is woven.
pub data Pinch {
  id: Size,
  head_bead: Int,
  tail_bead: Int,
  at: Vector,
  // Where the fingers took hold.
  start: Vector,
  force: Int = 0,
  // The force at the moment when the thread last slipped.
  slip_force: Int = 0,
  // How many beads the fingers have wound in, and how far they are through the next.
  wound: Int = 0,
  winding: F64 = 0.0,
}

// The yarn from the fingers to the `slot` at which it enters the cloth. `stretch` is how much
// farther that is than the yarn is long, so it's negative if the yarn is slack. Only what the
// fingers have drawn counts, and not what was there when they took hold, as it is across a parted
// gap.
pub data Leg { side: Side, slot: Int, distance: F64, stretch: F64 }

spec fn Leg.is_beside(self, gap: Int, thread: Thread) -> Bool {
  thread.covers(@slot) and @slot == (if @side == :head { gap - 1 } else { gap })
}

pub fn Pinch.gap(self, thread: Thread) -> Size { thread.gap_after(@head_bead) }

// Both beads are on the thread, and it isn't woven in between them.
pub spec fn Pinch.fits(self, thread: Thread) -> Bool {
  0 <= @head_bead < @tail_bead < thread.length and every slot in thread.first..thread.end {
    thread.seats[slot] <= @head_bead or @tail_bead <= thread.seats[slot]
  }
}

// Yarn that slides out comes toward the fingers and never past them, so they stay at the same gap.
pub proof fn stays_in_hand(pinch: Pinch, thread: Thread, earlier: Thread, side: Side) {
  require pinch.fits(earlier) and thread.has_slid_from(earlier, pinch.gap(earlier), side)
  claim pinch.fits(thread) and pinch.gap(thread) == pinch.gap(earlier)
}

// The fingers are where they took hold, and have wound nothing in.
pub spec fn Pinch.is_unmoved(self) -> Bool { identical(@at, @start) and @wound == 0 }

// How far the fingers have drawn the yarn since they took hold, by moving and by winding it in.
fn Pinch.drawn(self) -> F64 {
  claim if @is_unmoved() { not (result > 0.0) }

  @at.distance_to(@start) + F64(@wound)
}

// A loop has two legs, an end has one, and a thread that's free has none.
pub fn Pinch.legs(self, thread: Thread, strand: Strand) -> List<Leg> {
  claim every leg in result { leg.is_beside(@gap(thread), thread) }
  claim if @is_unmoved() { force_of(result) == 0 }

  gap = @gap(thread)
  Side.all.filter(side => thread.has_leg(gap, side)).map(side => {
    (slot, bead) = if side == :head { (gap - 1, @head_bead) } else { (gap, @tail_bead) }
    distance = strand.beads[thread.seats[slot]].distance_to(@at)
    length = F64((bead - thread.seats[slot]).abs()) + 1.0
    Leg { side, slot, distance, stretch: min(distance - length, @drawn()) }
  })
}

pub fn force_of(legs: [Leg]) -> Int {
  claim if legs.all(leg => not (leg.stretch > 0.0)) { result == 0 }

  legs.sum(leg => (leg.stretch * stiffness).to_int_clamped(0, 1_000_000))
}

// Moves the fingers' hold along the yarn, toward the cloth.
pub fn Pinch.wind_in(edit self, thread: Thread, legs: [Leg]) {
  proved require @fits(thread) and every leg in legs { leg.is_beside(@gap(thread), thread) }
  claim @fits(thread) and @id == old @id and identical(@at, old @at)
  claim if (old self).is_unmoved() { @is_unmoved() }

  // The claim above covers a position that's NaN too, which `<` would let through.
  if not (@drawn() >= least_draw) { return }
  @winding += beads_wound_per_tick
  if @winding < 1.0 { return }
  @winding -= 1.0
  for leg in legs {
    invariant @fits(thread) and @gap(thread) == (old self).gap(thread)

    if leg.distance < arms_length { continue }
    @wound += 1
    seat = thread.seats[leg.slot]
    match leg.side {
      :head => @head_bead = max(@head_bead - 1, seat)
      :tail => @tail_bead = min(@tail_bead + 1, seat)
    }
  }
}

// Once a side is out of the cloth, the fingers drop it and keep hold of the other.
pub fn Pinch.drop_free_side(edit self, thread: Thread) {
  proved require @fits(thread)
  claim @fits(thread) and @gap(thread) == (old self).gap(thread)
  claim identical(self, Pinch { ..old self, head_bead: @head_bead, tail_bead: @tail_bead })

  gap = @gap(thread)
  if not thread.has_leg(gap, :head) {
    @head_bead = @tail_bead - 1
  } else if not thread.has_leg(gap, :tail) {
    @tail_bead = @head_bead + 1
  }
}

// Brings the held beads to the fingers, unless they're still woven in, and lets the rest follow.
pub fn Pinch.drag(self, thread: Thread, edit strand: Strand) {
  var stretches = thread.loose_stretches()
  for bead in [@head_bead, @tail_bead] {
    if thread.is_woven(bead) { continue }
    strand.move(bead, @at)
    stretches = stretches.flat_map(stretch => split(stretch, bead))
  }

  strand.follow(stretches)
}

fn split(stretch: Stretch, bead: Int) -> List<Stretch> {
  if not (stretch.from <= bead <= stretch.to) { return [stretch] }
  [
    Stretch { ..stretch, to: bead, is_to_fixed: true },
    Stretch { ..stretch, from: bead, is_from_fixed: true },
  ]
}
