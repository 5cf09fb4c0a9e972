// Two fingers on a thread: which beads they hold, and the legs that they pull on. `winding` and
// `hauling` say when they take more yarn in.
import ./hauling { Hauling }
import ./leg { Leg, force_of }
import ./strand { Strand }
import ./thread { Side, Stretch, Thread }
import ./vector { Vector }
import ./winding { Winding }

// The fingers hold two beads. Those start as neighbors, and any yarn that's wound in hangs between
// them, so none of it is woven.
pub data Pinch {
  id: Size,
  head_bead: Int,
  tail_bead: Int,
  at: Vector,
  // Where the fingers took hold.
  start: Vector,
  force: Int = 0,
  // The force at the moment when the thread last slipped, or none if it hasn't yet.
  slip_force: Int? = none,
  winding: Winding = Winding(),
  hauling: Hauling = Hauling(),
}

pub fn Pinch.gap(self, thread: Thread) -> Size { thread.gap_after(@head_bead) }

// Both beads are on the thread, and it isn't woven in between them.
pub spec fn Pinch.fits(self, thread: Thread) -> Bool {
  0 <= @head_bead < @tail_bead < thread.length and every slot in thread.first..thread.end {
    thread.seats[slot] <= @head_bead or @tail_bead <= thread.seats[slot]
  }
}

// Yarn that slides out comes toward the fingers and never past them, so they stay at the same gap.
pub proof fn stays_in_hand(pinch: Pinch, thread: Thread, earlier: Thread, side: Side) {
  require pinch.fits(earlier) and thread.has_slid_from(earlier, pinch.gap(earlier), side)
  claim pinch.fits(thread) and pinch.gap(thread) == pinch.gap(earlier)
}

// The fingers are where they took hold, and have wound nothing in.
pub spec fn Pinch.is_unmoved(self) -> Bool { identical(@at, @start) and @winding.beads == 0 }

pub fn Pinch.move(edit self, to: Vector, is_at_edge: Bool) {
  @at = to
  @hauling.follow_hand(@moved(), is_at_edge)
}

// How far the fingers are from where they took hold.
fn Pinch.moved(self) -> F64 {
  claim if @is_unmoved() { not (result > 0.0) }

  @at.distance_to(@start)
}

// The same, with the yarn that they have wound in.
fn Pinch.travel(self) -> F64 {
  claim if @is_unmoved() { not (result > 0.0) }

  @moved() + F64(@winding.beads)
}

// A loop has two legs, an end has one, and a thread that's free has none.
pub fn Pinch.legs(self, thread: Thread, strand: Strand) -> List<Leg> {
  claim every leg in result { leg.is_beside(@gap(thread), thread) }
  claim if @is_unmoved() { force_of(result) == 0 }

  gap = @gap(thread)
  Side.all.filter(side => thread.has_leg(gap, side)).map(side => {
    (slot, bead) = if side == :head { (gap - 1, @head_bead) } else { (gap, @tail_bead) }
    entry = strand.beads[thread.seats[slot]]
    distance = entry.distance_to(@at)
    gain = distance - entry.distance_to(@start)
    length = F64((bead - thread.seats[slot]).abs()) + 1.0
    stretch = min(distance - length, @travel())
    @hauling.tightened(@moved(), Leg { side, slot, distance, gain, length, stretch })
  })
}

// Takes in yarn for one tick, by hauling at the window's edge, or else by winding while the thread
// isn't sliding.
pub fn Pinch.take_in(edit self, thread: Thread, legs: [Leg], is_sliding: Bool) {
  proved require @fits(thread) and every leg in legs { leg.is_beside(@gap(thread), thread) }
  claim @fits(thread) and @gap(thread) == (old self).gap(thread)
  claim @id == old @id and identical(@at, old @at)
  claim if (old self).is_unmoved() { @is_unmoved() }

  @hauling.follow_legs(@moved(), legs)
  if @hauling.is_under_way(@moved()) {
    for leg in legs {
      if @hauling.haul(leg, has_slipped: @slip_force is not none) { @shorten(thread, leg) }
    }
  } else if not is_sliding and @winding.advance(@travel()) {
    for leg in legs {
      if @winding.take_bead(leg) { @shorten(thread, leg) }
    }
  }
}

// Moves the fingers' hold one bead along a leg, toward the cloth.
fn Pinch.shorten(edit self, thread: Thread, leg: Leg) {
  proved require @fits(thread) and leg.is_beside(@gap(thread), thread)
  claim @fits(thread) and @gap(thread) == (old self).gap(thread)
  claim identical(self, Pinch { ..old self, head_bead: @head_bead, tail_bead: @tail_bead })

  seat = thread.seats[leg.slot]
  match leg.side {
    :head => @head_bead = max(@head_bead - 1, seat)
    :tail => @tail_bead = min(@tail_bead + 1, seat)
  }
}

// Once a side is out of the cloth, the fingers drop it and keep hold of the other.
pub fn Pinch.drop_free_side(edit self, thread: Thread) {
  proved require @fits(thread)
  claim @fits(thread) and @gap(thread) == (old self).gap(thread)
  claim identical(self, Pinch { ..old self, head_bead: @head_bead, tail_bead: @tail_bead })

  gap = @gap(thread)
  if not thread.has_leg(gap, :head) {
    @head_bead = @tail_bead - 1
  } else if not thread.has_leg(gap, :tail) {
    @tail_bead = @head_bead + 1
  }
}

// The loop that's in the fingers, if they have one. Nothing else decides that.
pub fn Pinch.held_loop(self, thread: Thread) -> Stretch? {
  thread.loops().first_where(yarn => yarn.has_yarn_after(@head_bead))
}

// The nearest other loop on one side, which gives up its yarn when that side slides.
pub fn Pinch.next_loop(self, thread: Thread, side: Side) -> Stretch? {
  match side {
    :head => thread.loops().last_where(yarn => yarn.to <= @head_bead)
    :tail => thread.loops().first_where(yarn => yarn.from >= @tail_bead)
  }
}

// Takes the loose yarn along with the fingers.
pub fn Pinch.drag(self, thread: Thread, edit strand: Strand) {
  strand.drag(thread, [@head_bead, @tail_bead], @held_loop(thread), @at)
}
