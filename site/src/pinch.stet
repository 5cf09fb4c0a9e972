// Two fingers on a thread, and how hard they pull on it.
import ./strand { Strand }
import ./thread { Side, Stretch, Thread }
import ./vector { Vector }

// Each thread's width by which the yarn is stretched adds this many grams to the pull.
const stiffness = 20.0

// Farther from the cloth than this, the fingers wind the yarn in. Without that, a long thread
// would need more room than the window has.
const arms_length = 15.0
const beads_wound_per_tick = 0.3

// They wind only once they've drawn the yarn this far, so that a long end can just be picked up.
const least_draw = 2.0

// At the window's edge the hand has no room to go on, so the fingers haul on the yarn instead. They
// have to have moved a width first, which one arrow key does but for rounding, and to have ended up
// half a width farther from where the yarn enters the cloth.
const least_draw_to_haul = 1.0 - 1e-9
const least_gain_to_haul = 0.5 - 1e-9

// Until the thread first slips they haul slowly, so that the cloth can be seen to gather.
const widths_gathered_per_tick = 0.1

// A leg of this length has only the bead in the fingers, so there's none of it left to take in.
const shortest_haul = 2.0

// The fingers hold two beads. Those start as neighbors, and any yarn that's wound in hangs between
// them, so none of it is woven.
pub data Pinch {
  id: Size,
  head_bead: Int,
  tail_bead: Int,
  at: Vector,
  // Where the fingers took hold.
  start: Vector,
  force: Int = 0,
  // The force at the moment when the thread last slipped.
  slip_force: Int = 0,
  // How many beads the fingers have wound in, and how far they are through the next.
  wound: Int = 0,
  winding: F64 = 0.0,
  is_at_edge: Bool = false,
  has_drawn_out: Bool = false,
  // The stretch that hauling has added on each side, which lasts only while the hand is at the
  // edge.
  hauled: [F64; 2] = [0.0, 0.0],
}

// The yarn from the fingers to the `slot` at which it enters the cloth. `stretch` is how much
// farther that is than the yarn is long, so it's negative if the yarn is slack. Only what the
// fingers have drawn counts, and not what was there when they took hold, as it is across a parted
// gap. Hauling at the window's edge adds to it.
pub data Leg { side: Side, slot: Int, distance: F64, length: F64, stretch: F64 }

spec fn Leg.is_beside(self, gap: Int, thread: Thread) -> Bool {
  thread.covers(@slot) and @slot == (if @side == :head { gap - 1 } else { gap })
}

pub fn Pinch.gap(self, thread: Thread) -> Size { thread.gap_after(@head_bead) }

// Both beads are on the thread, and it isn't woven in between them.
pub spec fn Pinch.fits(self, thread: Thread) -> Bool {
  0 <= @head_bead < @tail_bead < thread.length and every slot in thread.first..thread.end {
    thread.seats[slot] <= @head_bead or @tail_bead <= thread.seats[slot]
  }
}

// Yarn that slides out comes toward the fingers and never past them, so they stay at the same gap.
pub proof fn stays_in_hand(pinch: Pinch, thread: Thread, earlier: Thread, side: Side) {
  require pinch.fits(earlier) and thread.has_slid_from(earlier, pinch.gap(earlier), side)
  claim pinch.fits(thread) and pinch.gap(thread) == pinch.gap(earlier)
}

// The fingers are where they took hold, and have wound nothing in.
pub spec fn Pinch.is_unmoved(self) -> Bool { identical(@at, @start) and @wound == 0 }

pub fn Pinch.move(edit self, to: Vector, is_at_edge: Bool) {
  @at = to
  @is_at_edge = is_at_edge
  if not @is_hauling() { @hauled = [0.0, 0.0] }
}

fn Pinch.is_hauling(self) -> Bool {
  claim if @is_unmoved() { not result }

  @is_at_edge and @has_drawn_out and @has_left_start()
}

fn Pinch.has_left_start(self) -> Bool { @at.distance_to(@start) >= least_draw_to_haul }

// How far the fingers have drawn the yarn since they took hold, by moving and by winding it in.
fn Pinch.drawn(self) -> F64 {
  claim if @is_unmoved() { not (result > 0.0) }

  @at.distance_to(@start) + F64(@wound)
}

// A loop has two legs, an end has one, and a thread that's free has none.
pub fn Pinch.legs(self, thread: Thread, strand: Strand) -> List<Leg> {
  claim every leg in result { leg.is_beside(@gap(thread), thread) }
  claim if @is_unmoved() { force_of(result) == 0 }

  gap = @gap(thread)
  Side.all.filter(side => thread.has_leg(gap, side)).map(side => {
    (slot, bead) = if side == :head { (gap - 1, @head_bead) } else { (gap, @tail_bead) }
    distance = strand.beads[thread.seats[slot]].distance_to(@at)
    length = F64((bead - thread.seats[slot]).abs()) + 1.0
    var stretch = min(distance - length, @drawn())
    if @is_hauling() { stretch += @hauled[Int(side)] }
    Leg { side, slot, distance, length, stretch }
  })
}

pub fn force_of(legs: [Leg]) -> Int {
  claim if legs.all(leg => not (leg.stretch > 0.0)) { result == 0 }

  legs.sum(leg => (leg.stretch * stiffness).to_int_clamped(0, 1_000_000))
}

// Pushing the yarn back toward the cloth doesn't count, and nor does a slip to one side.
fn Pinch.is_drawing_out(self, thread: Thread, strand: Strand, legs: [Leg]) -> Bool {
  @has_left_start() and legs.any(leg => {
    leg.distance - strand.beads[thread.seats[leg.slot]].distance_to(@start) >= least_gain_to_haul
  })
}

// At the edge, this stretches each leg a little more, and takes in the yarn that has gone slack.
pub fn Pinch.haul(edit self, thread: Thread, strand: Strand, legs: [Leg]) {
  proved require @fits(thread) and every leg in legs { leg.is_beside(@gap(thread), thread) }
  claim @fits(thread) and @gap(thread) == (old self).gap(thread)
  claim @id == old @id and identical(@at, old @at)
  claim if (old self).is_unmoved() { @is_unmoved() }

  if @is_drawing_out(thread, strand, legs) { @has_drawn_out = true }
  if not @is_hauling() { return }
  for leg in legs {
    side = Int(leg.side)
    is_slack = leg.length > max(leg.distance, shortest_haul)
    is_gathering = leg.stretch > 0.0 and @slip_force == 0
    @hauled[side] += if is_gathering { widths_gathered_per_tick } else { beads_wound_per_tick }
    if is_slack and @hauled[side] >= 1.0 {
      @hauled[side] -= 1.0
      @shorten(thread, leg)
    }
  }
}

// Winds in the legs that are longer than an arm, unless they're being hauled.
pub fn Pinch.wind_in(edit self, thread: Thread, legs: [Leg]) {
  proved require @fits(thread) and every leg in legs { leg.is_beside(@gap(thread), thread) }
  claim @fits(thread) and @id == old @id and identical(@at, old @at)
  claim if (old self).is_unmoved() { @is_unmoved() }

  // The claim above covers a position that's NaN too, which `<` would let through.
  if @is_hauling() or not (@drawn() >= least_draw) { return }
  @winding += beads_wound_per_tick
  if @winding < 1.0 { return }
  @winding -= 1.0
  for leg in legs {
    invariant @fits(thread) and @gap(thread) == (old self).gap(thread)

    if leg.distance < arms_length { continue }
    @wound += 1
    @shorten(thread, leg)
  }
}

// Moves the fingers' hold one bead along a leg, toward the cloth.
fn Pinch.shorten(edit self, thread: Thread, leg: Leg) {
  proved require @fits(thread) and leg.is_beside(@gap(thread), thread)
  claim @fits(thread) and @gap(thread) == (old self).gap(thread)
  claim identical(self, Pinch { ..old self, head_bead: @head_bead, tail_bead: @tail_bead })

  seat = thread.seats[leg.slot]
  match leg.side {
    :head => @head_bead = max(@head_bead - 1, seat)
    :tail => @tail_bead = min(@tail_bead + 1, seat)
  }
}

// Once a side is out of the cloth, the fingers drop it and keep hold of the other.
pub fn Pinch.drop_free_side(edit self, thread: Thread) {
  proved require @fits(thread)
  claim @fits(thread) and @gap(thread) == (old self).gap(thread)
  claim identical(self, Pinch { ..old self, head_bead: @head_bead, tail_bead: @tail_bead })

  gap = @gap(thread)
  if not thread.has_leg(gap, :head) {
    @head_bead = @tail_bead - 1
  } else if not thread.has_leg(gap, :tail) {
    @tail_bead = @head_bead + 1
  }
}

// The loop that's in the fingers, if they have one. Nothing else decides that.
pub fn Pinch.held_loop(self, thread: Thread) -> Stretch? {
  thread.loops().first_where(yarn => yarn.has_yarn_after(@head_bead))
}

// The nearest other loop on one side, which gives up its yarn when that side slides.
pub fn Pinch.next_loop(self, thread: Thread, side: Side) -> Stretch? {
  match side {
    :head => thread.loops().last_where(yarn => yarn.to <= @head_bead)
    :tail => thread.loops().first_where(yarn => yarn.from >= @tail_bead)
  }
}

// Takes the loose yarn along with the fingers.
pub fn Pinch.drag(self, thread: Thread, edit strand: Strand) {
  strand.drag(thread, [@head_bead, @tail_bead], @held_loop(thread), @at)
}
