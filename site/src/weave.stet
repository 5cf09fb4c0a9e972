// The rules of the blanket: which threads cross where, how hard they grip, and when one slides.
// Nothing outside this file can change a Weave's threads. `pull` is the only way to slide one,
// and `darn` is the only way to put one back.
import ./plaid { Axis, Dye, Plaid }
import ./thread { Side, Thread }

// Forces are in grams.
pub const grip_per_crossing = 3

// The number of beads that hang out at each end of a new thread.
pub const fringe = 5

// A thread's id is its position in `threads`, which has the warps and then the wefts.
pub type Weave {
  pub readonly plaid: Plaid,
  pub readonly columns: Size,
  pub readonly rows: Size,
  pub readonly threads: List<Thread>,
}
  claim @threads.size == @columns + @rows
  // A thread lies where its id says. The drawing goes by the thread's axis and place, and the grip
  // by its id, so this is what keeps the two in step.
  claim every id in 0..@columns { is_strung(@threads[id], :warp, id, slots: @rows) }
  claim every id in @columns..@threads.size {
    is_strung(@threads[id], :weft, id - @columns, slots: @columns)
  }
  // These cover any method that's added later too.
  claim every method { @has_same_yarn_as(old self) }
  claim every method except [darn, trade_places] {
    @keeps_order_of(old self) and @is_left_of(old self)
  }

spec fn is_strung(thread: Thread, axis: Axis, place: Int, slots: Int) -> Bool {
  thread.axis == axis
    and thread.place == place
    and thread.seats.size == slots
    and thread.length == slots + 2 * fringe
}

pub fn Weave.new(plaid: Plaid, columns: u8, rows: u8) -> Weave {
  claim result.plaid == plaid and result.columns == columns and result.rows == rows
  claim result.is_new() and result.has_plaid_dyes()

  warps = List.filled_by(columns, x => Thread(:warp, x, plaid.dye_at(x, columns), rows, fringe))
  wefts = List.filled_by(rows, y => Thread(:weft, y, plaid.dye_at(y, rows), columns, fringe))
  Weave { plaid, columns, rows, threads: warps + wefts }
}

pub fn Weave.has_warp(self, column: Int, row: Int) -> Bool {
  0 <= column < @columns and 0 <= row < @rows and @threads[column].covers(row)
}

pub fn Weave.has_weft(self, column: Int, row: Int) -> Bool {
  0 <= column < @columns and 0 <= row < @rows and @threads[@columns + row].covers(column)
}

pub fn Weave.crosses(self, column: Int, row: Int) -> Bool {
  @has_warp(column, row) and @has_weft(column, row)
}

// Which thread is seen from above at this spot. The plaid is drawn from this and nothing else.
pub fn Weave.showing(self, column: Int, row: Int) -> Axis? {
  // Only a thread that's there is shown, and the grass shows only where neither is.
  claim if result == :warp { @has_warp(column, row) }
  claim if result == :weft { @has_weft(column, row) }
  claim (result is none) == not (@has_warp(column, row) or @has_weft(column, row))
  claim if @crosses(column, row) { result == @plaid.binding.top(column, row) }

  match (@has_warp(column, row), @has_weft(column, row)) {
    (true, true) => @plaid.binding.top(column, row)
    (true, false) => :warp
    (false, true) => :weft
    (false, false) => none
  }
}

// Whether another thread crosses this one, and so grips it, at one of its slots.
pub fn Weave.holds(self, id: Size, slot: Int) -> Bool {
  if id < @columns { @crosses(id, slot) } else { @crosses(slot, id - @columns) }
}

// The combined grip of the crossings that still hold a thread.
pub fn Weave.grip(self, id: Size) -> Int {
  claim result == grip_per_crossing * range_list(0, @slot_count(id)).count(slot => @holds(id, slot))

  var crossings = 0
  for slot in 0..@slot_count(id) {
    if @holds(id, slot) { crossings += 1 }
  }

  crossings * grip_per_crossing
}

fn Weave.slot_count(self, id: Size) -> Size {
  if id < @columns { @rows } else { @columns }
}

// The dye that the fresh blanket had in this thread's row or column.
pub fn Weave.fresh_dye(self, id: Size) -> Dye {
  @plaid.dye_at(@threads[id].place, if id < @columns { @columns } else { @rows })
}

// It has all of its crossings.
pub spec fn Weave.is_whole(self) -> Bool {
  claim if result {
    every column in 0..@columns {
      every row in 0..@rows { @crosses(column, row) }
    }
  }

  every thread in @threads { thread.first == 0 and thread.end == thread.seats.size }
}

// It's whole, with the full fringe at both ends of every thread.
pub spec fn Weave.is_new(self) -> Bool {
  @is_whole() and every thread in @threads {
    every slot, seat in thread.seats { seat == slot + fringe }
  }
}

// Each thread has the dye that the plaid has in its row or column.
pub spec fn Weave.has_plaid_dyes(self) -> Bool {
  every thread in @threads {
    thread.dye == @plaid.dye_at(thread.place, if thread.axis == :warp { @columns } else { @rows })
  }
}

// It's from the same loom as `earlier`, with as many warps and as many wefts of each dye. That
// counts those that are in the cloth, lying free and on the ball.
pub spec fn Weave.has_same_yarn_as(self, earlier: Weave) -> Bool {
  @plaid == earlier.plaid
    and @columns == earlier.columns
    and @rows == earlier.rows
    and every axis: Axis {
      every dye: Dye { @count_of(axis, dye) == earlier.count_of(axis, dye) }
    }
}

spec fn Weave.count_of(self, axis: Axis, dye: Dye) -> Int {
  @threads.count(thread => thread.axis == axis and thread.dye == dye)
}

// Every crossing here was also in `earlier`, with the same thread on top.
pub spec fn Weave.keeps_order_of(self, earlier: Weave) -> Bool {
  @plaid == earlier.plaid
    and @columns == earlier.columns
    and @rows == earlier.rows
    and every column in 0..@columns {
      every row in 0..@rows {
        if @crosses(column, row) {
          earlier.crosses(column, row) and @showing(column, row) == earlier.showing(column, row)
        }
      }
    }
}

// It has the same threads as `earlier`, and none is back in a slot that it had left.
pub spec fn Weave.is_left_of(self, earlier: Weave) -> Bool {
  @threads.size == earlier.threads.size
    and every id in 0..@threads.size { @threads[id].is_left_of(earlier.threads[id]) }
}

// Since `earlier`, no other thread's yarn has moved, and no crossing of two others has been lost.
pub spec fn Weave.has_moved_only(self, id: Size, earlier: Weave) -> Bool {
  @is_left_of(earlier)
    and (every other in 0..@threads.size {
      other == id or identical(@threads[other].seats, earlier.threads[other].seats)
    })
    and every column in 0..@columns {
      every row in 0..@rows {
        if column != id and @columns + row != id {
          @crosses(column, row) == earlier.crosses(column, row)
        }
      }
    }
}

// Pulls on one side of a thread, at a gap. If that beats the grip, one bead comes out there and the
// result is true.
pub fn Weave.pull(edit self, id: Size, gap: Size, side: Side, force: Int) -> Bool {
  require id < @threads.size
  claim result == (force > old @grip(id) and old @threads[id].has_leg(gap, side))
  claim if not result { identical(self, old self) }
  claim if result { @threads[id].has_slid_from(old @threads[id], gap, side) }

  // No other thread is dragged along with it.
  claim @threads.size == old @threads.size
  claim every other in 0..@threads.size {
    other == id or identical(@threads[other], old @threads[other])
  }

  if force <= @grip(id) or not @threads[id].has_leg(gap, side) { return false }
  @threads[id].slide(gap, side)
  true
}

// Either the thread is free, or the woven part of it begins and ends at a crossing.
pub spec fn Weave.has_held_ends(self, id: Size) -> Bool {
  require id < @threads.size

  thread = @threads[id]
  thread.is_free() or (@holds(id, thread.first) and @holds(id, thread.end - 1))
}

// Past its outermost crossing, nothing holds a thread in place, so that part becomes fringe. A
// thread with no crossings at all comes free.
pub fn Weave.loosen_ends(edit self, id: Size) {
  require id < @threads.size

  // No crossing is lost, no yarn moves, and every other thread is left exactly as it was.
  claim (old self).keeps_order_of(self)
  claim @threads.size == old @threads.size
  claim identical(@threads[id].seats, old @threads[id].seats)
  claim every other in 0..@threads.size {
    other == id or identical(@threads[other], old @threads[other])
  }

  claim @has_held_ends(id)

  var first = @threads[id].first, end = @threads[id].end
  while first < end and not @holds(id, first) { first += 1 }
  while first < end and not @holds(id, end - 1) { end -= 1 }
  @threads[id].keep_only(first, end)
}

// A crossing that's given up may have been the outermost of either of its threads.
pub fn Weave.loosen_all_ends(edit self) {
  claim (old self).keeps_order_of(self) and @threads.size == old @threads.size
  claim every id in 0..@threads.size {
    @has_held_ends(id) and identical(@threads[id].seats, old @threads[id].seats)
  }

  for id in 0..@threads.size { @loosen_ends(id) }
}

// The id of the thread that runs the other way at one of this thread's slots.
pub fn Weave.crosser(self, id: Size, slot: Size) -> Size {
  if id < @columns { @columns + slot } else { slot }
}

// Whether a needle would find something to cross at a slot. Either the other thread is there, or it
// stops in the very next place and has a loose end to weave in.
pub fn Weave.can_cross(self, id: Size, slot: Size) -> Bool {
  (other, place) = (@threads[@crosser(id, slot)], @threads[id].place)
  other.covers(place)
    or ((other.covers(place - 1) or other.covers(place + 1)) and other.reaches(place))
}

// Whether there's something to cross at an empty slot, and yarn that reaches it.
pub fn Weave.can_darn(self, id: Size, slot: Size) -> Bool {
  (@threads[id].is_free() or @threads[id].reaches(slot)) and @can_cross(id, slot)
}

// Some place in this thread's row or column is empty, and has something to cross.
pub spec fn Weave.has_run(self, id: Size) -> Bool {
  require id < @threads.size

  any slot in 0..@threads[id].seats.size { not @threads[id].covers(slot) and @can_cross(id, slot) }
}

// There's no place left where a needle could make a crossing.
pub spec fn Weave.is_mended(self) -> Bool {
  every id, thread in @threads {
    every slot in 0..thread.seats.size { not @can_darn(id, slot) }
  }
}

// Nothing that was in the cloth in `earlier` has slid, left a slot or changed its dye, and every
// crossing that was there still is, with the same thread on top.
pub spec fn Weave.has_only_gained_on(self, earlier: Weave) -> Bool {
  earlier.keeps_order_of(self)
    and @threads.size == earlier.threads.size
    and every id, was in earlier.threads { was.is_free() or @threads[id].has_grown_from(was) }
}

// Weaves a thread in as far as a slot, and crosses the other thread there. A free thread starts
// there, with the bead that the loom put in that slot.
pub fn Weave.darn(edit self, id: Size, slot: Size) {
  require id < @threads.size and slot < @slot_count(id) and @can_cross(id, slot)
  require @threads[id].is_free() or @threads[id].reaches(slot)
  claim @has_only_gained_on(old self)
  claim @holds(id, slot) and not old @holds(id, slot)
  claim @threads[id].dye == old @threads[id].dye
  claim if old @threads[id].is_free() { @threads[id].seats[slot] == slot + fringe }
  claim every other in 0..@threads.size {
    other == id or other == @crosser(id, slot) or identical(@threads[other], old @threads[other])
  }

  (crosser, place) = (@crosser(id, slot), @threads[id].place)
  if not @threads[crosser].covers(place) { @threads[crosser].weave_to(place) }
  if @threads[id].is_free() {
    @threads[id].start_at(slot, slot + fringe)
  } else {
    @threads[id].weave_to(slot)
  }
}

// Any free weft fits any empty row, and any free warp any empty column.
pub fn Weave.trade_places(edit self, a: Size, b: Size) {
  require a < @threads.size and b < @threads.size and @threads[a].axis == @threads[b].axis
  require @threads[a].is_free() and @threads[b].is_free()
  claim @has_only_gained_on(old self) and @keeps_order_of(old self)
  claim @threads[a].is_free() and @threads[a].dye == old @threads[b].dye
  claim @threads[b].is_free() and @threads[b].dye == old @threads[a].dye
  claim every other in 0..@threads.size {
    other == a or other == b or identical(@threads[other], old @threads[other])
  }

  for_a = @threads[b].moved_to(@threads[a].place)
  for_b = @threads[a].moved_to(@threads[b].place)
  @threads[a] = for_a
  @threads[b] = for_b
}

pub fn Weave.free_count(self) -> Size { @threads.count(thread => thread.is_free()) }
