// One thread, and how it lies in the cloth.
//
// A thread is a string of beads, one thread's width apart. Its path through the cloth is a row of
// slots, one for each thread that runs the other way. A bead that sits in a slot is woven in, and
// the rest are loose: they're the fringe, or a loop that has been drawn out. Gap `g` is the space
// just before slot `g`.
import ./plaid { Axis, Dye }
import ./vector { Vector }

// One of the two ways along a thread. The head has the low numbers.
pub type Side = head | tail

// The beads `from..=to`. An end is fixed if its bead is held, and the beads between are all loose.
pub data Stretch { from: Int, to: Int, is_from_fixed: Bool, is_to_fixed: Bool }

pub fn Stretch.is_loop(self) -> Bool { @is_from_fixed and @is_to_fixed }

// Whether the yarn just after this bead is part of it.
pub fn Stretch.has_yarn_after(self, bead: Int) -> Bool { @from <= bead < @to }

// What it becomes once a bead is held, which is two stretches if that's one of its own.
pub fn Stretch.held_at(self, bead: Int) -> List<Stretch> {
  if not (@from <= bead <= @to) { return [self] }
  [
    Stretch { ..self, to: bead, is_to_fixed: true },
    Stretch { ..self, from: bead, is_from_fixed: true },
  ]
}

pub type Thread {
  pub readonly axis: Axis,
  // Its column if it's a warp, or its row if it's a weft.
  pub readonly place: Size,
  pub readonly dye: Dye,
  pub readonly length: Size,
  // It still passes through the slots `first..end`.
  pub readonly first: Size,
  pub readonly end: Size,
  // The bead in each of those slots.
  pub readonly seats: List<Int>,
}
  claim @first <= @end <= @seats.size
  // The yarn goes through its slots in order, and never stretches to fill two with one bead.
  claim every slot in @first..@end { 0 <= @seats[slot] < @length }
  claim every slot in @first + 1..@end { @seats[slot - 1] < @seats[slot] }

pub fn Thread.new(axis: Axis, place: Size, dye: Dye, slots: u8, fringe: u8) -> Thread {
  claim result.axis == axis and result.place == place and result.dye == dye
  claim result.first == 0 and result.end == slots and result.seats.size == slots

  seats = List.filled_by(slots, slot => slot + fringe)
  Thread { axis, place, dye, length: Int(slots) + 2 * Int(fringe), first: 0, end: slots, seats }
}

pub fn Thread.covers(self, slot: Int) -> Bool { @first <= slot < @end }

pub fn Thread.is_woven(self, bead: Int) -> Bool { @seats[@first..@end].has(bead) }

pub fn Thread.is_free(self) -> Bool { @first == @end }

// Whether some of the thread is woven in on this side of a gap.
pub fn Thread.has_leg(self, gap: Int, side: Side) -> Bool {
  @covers(if side == :head { gap - 1 } else { gap })
}

// It's the same piece of yarn as `earlier`, and it isn't in any slot that it had left.
pub spec fn Thread.is_left_of(self, earlier: Thread) -> Bool {
  @axis == earlier.axis
    and @place == earlier.place
    and @dye == earlier.dye
    and @length == earlier.length
    and @seats.size == earlier.seats.size
    and earlier.first <= @first
    and @end <= earlier.end
}

// How many beads on one side of a gap are loose, in the fringe or in loops.
pub spec fn Thread.slack(self, gap: Int, side: Side) -> Int {
  require @has_leg(gap, side)

  match side {
    :head => @seats[gap - 1] - (gap - 1 - @first)
    :tail => @length - @seats[gap] - (@end - gap)
  }
}

// Some yarn has come out at the gap since `earlier`, in any number of slides.
pub spec fn Thread.has_given(self, earlier: Thread, gap: Int) -> Bool {
  @is_left_of(earlier) and (@has_left_a_slot(earlier) or @all_slack(gap) < earlier.all_slack(gap))
}

pub spec fn Thread.has_left_a_slot(self, earlier: Thread) -> Bool {
  @end - @first < earlier.end - earlier.first
}

spec fn Thread.all_slack(self, gap: Int) -> Int {
  (if @has_leg(gap, :head) { @slack(gap, :head) } else { 0 })
    + (if @has_leg(gap, :tail) { @slack(gap, :tail) } else { 0 })
}

// One bead has come out at the gap from that side, and the other side hasn't moved. The thread has
// left a slot only if there was no slack to take, and then just the one at its end.
pub spec fn Thread.has_slid_from(self, earlier: Thread, gap: Int, side: Side) -> Bool {
  if not (@is_left_of(earlier) and earlier.has_leg(gap, side)) { return false }
  slots_left = if earlier.slack(gap, side) == 0 { 1 } else { 0 }
  match side {
    :head => {
      @first == earlier.first + slots_left
        and @end == earlier.end
        and (@first == gap or @seats[gap - 1] == earlier.seats[gap - 1] - 1)
        and every slot in gap..@end { @seats[slot] == earlier.seats[slot] }
    }
    :tail => {
      @end == earlier.end - slots_left
        and @first == earlier.first
        and (@end == gap or @seats[gap] == earlier.seats[gap] + 1)
        and every slot in @first..gap { @seats[slot] == earlier.seats[slot] }
    }
  }
}

// Draws one bead out at a gap. The yarn comes from the nearest slack on that side, and when there's
// none left, the thread's end slips out of its last slot.
pub fn Thread.slide(edit self, gap: Size, side: Side) {
  require @has_leg(gap, side)
  claim @has_slid_from(old self, gap, side)

  match side {
    :head => @slide_from_head(gap)
    :tail => @slide_from_tail(gap)
  }
}

fn Thread.slide_from_head(edit self, gap: Size) {
  require @first < gap <= @end
  claim @has_slid_from(old self, gap, :head)

  var from = gap - 1
  while from > @first and @seats[from - 1] == @seats[from] - 1 {
    invariant @seats[from] - from == @seats[gap - 1] - (gap - 1)

    from -= 1
  }

  if @seats[from] == 0 {
    from += 1
    @first = from
  }

  for slot in from..gap { @seats[slot] -= 1 }
}

fn Thread.slide_from_tail(edit self, gap: Size) {
  require @first <= gap < @end
  claim @has_slid_from(old self, gap, :tail)

  var to = gap + 1
  while to < @end and @seats[to] == @seats[to - 1] + 1 {
    invariant @seats[to - 1] - (to - 1) == @seats[gap] - gap

    to += 1
  }

  if @seats[to - 1] == @length - 1 {
    to -= 1
    @end = to
  }

  for slot in gap..to { @seats[slot] += 1 }
}

// Leaves only the slots `first..end` woven in. No yarn moves.
pub fn Thread.keep_only(edit self, first: Size, end: Size) {
  require @first <= first <= end <= @end

  @first = first
  @end = end
}

// Whether a loose end is long enough to be woven in as far as this slot, which the thread isn't in.
pub fn Thread.reaches(self, slot: Int) -> Bool {
  if @is_free() or @covers(slot) or not (0 <= slot < @seats.size) { return false }
  if slot < @first { @first - slot <= @seats[@first] } else { slot - @end < @tail_length() }
}

fn Thread.tail_length(self) -> Int { @length - 1 - @seats[@end - 1] }

// It's the same piece of yarn as `earlier`, and each bead that was woven in is still in its slot.
pub spec fn Thread.has_grown_from(self, earlier: Thread) -> Bool {
  earlier.is_left_of(self)
    and every slot in earlier.first..earlier.end { @seats[slot] == earlier.seats[slot] }
}

// Weaves a loose end in as far as a slot, with one bead for each slot on the way.
pub fn Thread.weave_to(edit self, slot: Size) {
  require @reaches(slot)
  claim @has_grown_from(old self)
  claim @first == min(old @first, slot) and @end == max(old @end, slot + 1)
  claim every at in @first..old @first { @seats[at] + 1 == @seats[at + 1] }
  claim every at in old @end..@end { @seats[at] - 1 == @seats[at - 1] }

  if slot < @first {
    root = @seats[@first]
    for at in slot..@first { @seats[at] = root - (@first - at) }
    @first = slot
  } else {
    root = @seats[@end - 1]
    for at in @end..=slot { @seats[at] = root + (at - @end + 1) }
    @end = slot + 1
  }
}

// Weaves one bead of a free thread into a slot.
pub fn Thread.start_at(edit self, slot: Size, bead: Size) {
  require @is_free(), slot < @seats.size, bead < @length

  @seats[slot] = bead
  @first = slot
  @end = slot + 1
}

// The same piece of yarn, for another row or column.
pub fn Thread.moved_to(self, place: Size) -> Thread {
  require @is_free()

  Thread { ..self, place }
}

// The gap that the yarn just after this bead is in.
pub fn Thread.gap_after(self, bead: Int) -> Size {
  claim @first <= result <= @end
  claim every slot in @first..@end { (@seats[slot] <= bead) == (slot < result) }

  @first + @seats[@first..@end].partition_point(seat => seat <= bead)
}

// The column and the row of one of its slots.
pub fn Thread.crossing(self, slot: Int) -> (Int, Int) {
  if @axis == :warp { (@place, slot) } else { (slot, @place) }
}

// The way from its head to its tail, when the cloth is flat.
pub fn Thread.direction(self) -> Vector {
  if @axis == :warp { Vector { y: 1.0 } } else { Vector { x: 1.0 } }
}

// The stretches of loose yarn, from head to tail.
pub fn Thread.loose_stretches(self) -> List<Stretch> {
  var stretches = List<Stretch>()
  var from = 0, is_from_fixed = false
  for seat in @seats[@first..@end] {
    if seat - from > (if is_from_fixed { 1 } else { 0 }) {
      stretches.push(Stretch { from, to: seat, is_from_fixed, is_to_fixed: true })
    }

    from = seat
    is_from_fixed = true
  }

  if from < @length - 1 {
    stretches.push(Stretch { from, to: @length - 1, is_from_fixed, is_to_fixed: false })
  }

  stretches
}

pub fn Thread.loops(self) -> List<Stretch> {
  @loose_stretches().filter(stretch => stretch.is_loop())
}

// The `length` loose beads that hang out past the outermost `slot` on one side. They start next to
// the bead `root`, which is in that slot, and their numbers go up or down by `step`.
pub data End { side: Side, slot: Int, root: Int, step: Int, length: Int, outward: Vector }

// The bead that's `count` out from the root.
pub fn End.bead(self, count: Int) -> Int { @root + count * @step }

pub fn Thread.end_on(self, side: Side) -> End {
  require not @is_free()

  @ends()[Int(side)]
}

// A thread that's free has none.
pub fn Thread.ends(self) -> List<End> {
  if @is_free() { return [] }
  (head, tail) = (@seats[@first], @seats[@end - 1])
  [
    End { side: :head, slot: @first, root: head, step: -1, length: head, outward: -@direction() },
    End {
      side: :tail,
      slot: @end - 1,
      root: tail,
      step: 1,
      length: @tail_length(),
      outward: @direction(),
    },
  ]
}
