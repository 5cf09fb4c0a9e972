// The whole blanket as it lies on the grass.
import ./ball { Ball }
import ./drape { Drape }
import ./fraying { Nail, fray }
import ./gather { gather, slacken }
import ./leg { force_of }
import ./noise { ease }
import ./parting { part }
import ./pinch { Pinch, stays_in_hand }
import ./plaid { Axis, Dye, Plaid }
import ./spacing { Spacing }
import ./strand { Strand }
import ./surface { Surface }
import ./thread { Side, Thread }
import ./vector { Vector }
import ./weave { Weave, fringe }

// A yank can draw a thread no faster than this.
const most_beads_per_tick = 2

pub type Blanket {
  pub readonly weave: Weave,
  drape: Drape,
  pub readonly surface: Surface,
  pub readonly strands: List<Strand>,
  spacings: List<Spacing>,
  pub readonly ball: Ball,
}
  // There's a strand and a spacing for each of the weave's threads, with the same id.
  claim @strands.size == @weave.threads.size and @spacings.size == @weave.threads.size
  claim every id, thread in @weave.threads { @strands[id].beads.size == thread.length }
  // A thread that nothing crosses any more is free, and so is any part past its last crossing.
  claim every id in 0..@weave.threads.size { @weave.has_held_ends(id) }
  // The ball takes no yarn from a thread that's still in the cloth.
  claim @ball.thread_count() == @weave.threads.size
  claim every id, thread in @weave.threads { thread.is_free() or @ball.wound(id) == 0 }
  claim every method { @weave.has_same_yarn_as(old @weave) }
  claim every method except [darn] {
    @weave.keeps_order_of(old @weave) and @weave.is_left_of(old @weave)
  }
  // Fraying, parting, smoothing, settling, letting go and whatever is added later.
  claim every method except [tease_out_loop, tug, slide, darn] { identical(@weave, old @weave) }

pub fn Blanket.new(plaid: Plaid, columns: u8, rows: u8) -> Blanket {
  require columns > 0, rows > 0
  claim result.weave.is_new() and result.weave.plaid == plaid
  claim result.weave.has_plaid_dyes()
  claim result.weave.columns == columns and result.weave.rows == rows

  weave = Weave(plaid, columns, rows)
  surface = Surface(columns, rows)
  strands = List.filled_by(weave.threads.size, id => Strand(weave.threads[id], surface, id))
  spacings = weave.threads.map(thread => Spacing(thread.seats.size))
  Blanket { spacings, drape: Drape(weave), ball: Ball(weave), weave, surface, strands }
}

// Draws a small loop out of the middle stripe, and returns where its tip is. That takes only the
// thread's own fringe, so the plaid is still whole.
pub fn Blanket.tease_out_loop(edit self) -> Vector {
  // No hand is pulling here, so this can't be used on a blanket that has been touched.
  proved require @weave.is_new() and @weave.columns >= 3 and @weave.rows >= 2
  claim @weave.is_whole()

  id = @weave.columns + @weave.rows / 2 - 1
  gap = @weave.columns * 3 / 8
  draw_in_fringe(edit @weave, id, gap, :head)
  draw_in_fringe(edit @weave, id, gap, :tail)

  @strands[id].seat(@weave.threads[id], @surface)
  @strands[id].lay_loop(@weave.threads[id].seats[gap - 1], @weave.threads[id].seats[gap])
}

fn draw_in_fringe(edit weave: Weave, id: Size, gap: Size, side: Side) {
  proved require id < weave.threads.size and weave.is_whole()
  proved require weave.threads[id].has_leg(gap, side)
  proved require weave.threads[id].slack(gap, side) == fringe
  claim weave.is_whole() and weave.keeps_order_of(old weave) and weave.is_left_of(old weave)
  claim every other: Side {
    if other != side and weave.threads[id].has_leg(gap, other) {
      weave.threads[id].slack(gap, other) == (old weave).threads[id].slack(gap, other)
    }
  }

  for drawn in 0..fringe {
    invariant weave.threads[id].slack(gap, side) == fringe - drawn

    _ = weave.pull(id, gap, side, weave.grip(id) + 1)
  }
}

pub spec fn Blanket.can_be_held_by(self, pinch: Pinch) -> Bool {
  pinch.id < @weave.threads.size and pinch.fits(@weave.threads[pinch.id])
}

// Whether the stretch between these fingers and the cloth is more than their thread's grip holds.
pub spec fn Blanket.is_beaten_by(self, pinch: Pinch) -> Bool {
  require pinch.id < @weave.threads.size

  force_of(pinch.legs(@weave.threads[pinch.id], @strands[pinch.id])) > @weave.grip(pinch.id)
}

// Pulls on a thread for one tick, and returns how many beads slid out.
pub fn Blanket.tug(edit self, edit pinch: Pinch) -> Int {
  proved require @can_be_held_by(pinch)
  claim @can_be_held_by(pinch)
  claim (result > 0) == (old self).is_beaten_by(old pinch)
  claim if result == 0 { identical(@weave, old @weave) }
  claim if result > 0 { @weave != old @weave }
  claim if (old pinch).is_unmoved() { result == 0 and pinch.is_unmoved() }
  claim 0 <= result <= most_beads_per_tick
  claim pinch.id == old pinch.id and identical(pinch.at, old pinch.at)
  claim @weave.has_moved_only(pinch.id, old @weave)

  id = pinch.id
  var slid = 0
  while slid < most_beads_per_tick and @slide(edit pinch) { slid += 1 }

  legs = pinch.legs(@weave.threads[id], @strands[id])
  gather(edit @drape, @surface, @weave.threads[id], legs, pinch.at)
  pinch.take_in(@weave.threads[id], legs, is_sliding: slid > 0)
  if slid > 0 { @drape.retie(@weave) }
  pinch.drag(@weave.threads[id], edit @strands[id])
  slid
}

// Offers the weave the pull that the fingers now have, on the tighter of the legs.
fn Blanket.slide(edit self, edit pinch: Pinch) -> Bool {
  proved require @can_be_held_by(pinch)
  claim @can_be_held_by(pinch)
  claim result == (old self).is_beaten_by(old pinch)
  claim if not result { identical(self, old self) }
  claim if (old pinch).is_unmoved() { not result and pinch.is_unmoved() }
  claim pinch.id == old pinch.id and identical(pinch.at, old pinch.at)
  claim @weave.has_moved_only(pinch.id, old @weave)

  // Each bead has to beat the grip by itself, so one pull can't carry a second along with it.
  claim Weave.pull.calls.size <= 1

  // With these, a second slide in the same tick can't undo the first.
  spec was = old @weave.threads[pinch.id]
  spec gap = (old pinch).gap(was)
  claim if result { @weave.threads[pinch.id].has_given(was, gap) }
  claim @weave.threads[pinch.id].has_left_a_slot(was) or pinch.gap(@weave.threads[pinch.id]) == gap

  id = pinch.id
  legs = pinch.legs(@weave.threads[id], @strands[id])
  pinch.force = force_of(legs)
  tighter = legs.max_by(leg => leg.stretch.ordered_bits()) else return false
  feeder = pinch.next_loop(@weave.threads[id], tighter.side)
  if not @weave.pull(id, pinch.gap(@weave.threads[id]), tighter.side, pinch.force) { return false }

  proof stays_in_hand(pinch, @weave.threads[id], was, tighter.side)
  pinch.slip_force = pinch.force
  if feeder is some(yarn) { @strands[id].draw_in(yarn, tighter.side) }
  @strands[id].seat(@weave.threads[id], @surface)
  @weave.loosen_all_ends()
  pinch.drop_free_side(@weave.threads[id])
  true
}

pub fn Blanket.let_go(edit self, pinch: Pinch) {
  slacken(edit @drape, @surface, @weave.threads[pinch.id])
  if pinch.held_loop(@weave.threads[pinch.id]) is some(yarn) {
    @strands[pinch.id].spring_back(yarn)
  }

  @strands[pinch.id].disturb()
  @ball.wait_again(pinch.id)
}

// Puts every free thread on the ball at once.
pub fn Blanket.wind_up(edit self) {
  claim @is_wound_up()

  for id, thread in @weave.threads {
    if not thread.is_free() or @is_on_ball(id) { continue }
    @ball.wind_up(id, thread)

    // Nothing else would tell `settle` that the picture has changed.
    @drape.disturb()
  }
}

// No thread is lying free.
pub spec fn Blanket.is_wound_up(self) -> Bool {
  every id, thread in @weave.threads { not thread.is_free() or @is_on_ball(id) }
}

pub fn Blanket.is_on_ball(self, id: Size) -> Bool { @ball.has_all_of(id, @weave.threads[id]) }

// The ids of the warps or the wefts of one dye that are on the ball.
pub fn Blanket.spares(self, axis: Axis, dye: Dye) -> List<Int> {
  claim every id in result {
    0 <= id < @weave.threads.size and @is_on_ball(id) and @weave.threads[id].dye == dye
  }

  List.filled_by(@weave.threads.size, id => id).filter(id => {
    @weave.threads[id].axis == axis and @weave.threads[id].dye == dye and @is_on_ball(id)
  })
}

// Makes one crossing, with a needle that's going toward `side`. A row or a column that's wholly
// empty gets a thread of `dye` from the ball.
pub fn Blanket.darn(edit self, id: Size, slot: Size, side: Side, dye: Dye) {
  require id < @weave.threads.size
  claim @weave.has_only_gained_on(old @weave)
  claim @weave.holds(id, slot) and not old @weave.holds(id, slot)
  claim if old @weave.threads[id].is_free() { @weave.threads[id].dye == dye }
  claim if (old self).is_wound_up() { @is_wound_up() }

  if @weave.threads[id].is_free() {
    spare = @spares(@weave.threads[id].axis, dye).first() else panic("the ball has such a thread")
    @weave.trade_places(id, spare)
    @ball.unwind(id, @weave.threads[id])
    @strands[id] = loom_strand(@weave.threads[id], @surface, id)
  }

  @weave.darn(id, slot)
  for moved in [id, @weave.crosser(id, slot)] {
    @strands[moved].ride(@weave.threads[moved], @surface)
    @drape.tie_along(@weave.threads[moved])
  }

  thread = @weave.threads[id]
  @strands[id].sweep_aside(thread.end_on(side), inward_from(@weave, thread))
  @drape.disturb()
}

// Once the needle is done, a thread that's where the loom had it gets the loom's fringe.
pub fn Blanket.finish_darn(edit self, id: Size, side: Side) {
  end = @weave.threads[id].end_on(side)
  if end.root != end.slot + fringe { return }
  @strands[id].lay_like(loom_strand(@weave.threads[id], @surface, id), end)
}

// How a thread would lie if it were in all of its slots, as the loom left it.
fn loom_strand(thread: Thread, surface: Surface, id: Size) -> Strand {
  Strand(Thread(thread.axis, thread.place, thread.dye, u8(thread.seats.size), fringe), surface, id)
}

// The way across a thread that leads toward the middle of the blanket.
fn inward_from(weave: Weave, thread: Thread) -> Vector {
  match thread.axis {
    :warp => Vector { x: if thread.place < weave.columns / 2 { 1.0 } else { -1.0 } }
    :weft => Vector { y: if thread.place < weave.rows / 2 { 1.0 } else { -1.0 } }
  }
}

// Rubs the fringe for one tick.
pub fn Blanket.fray(edit self, nail: Nail) {
  for id, thread in @weave.threads {
    if fray(thread, edit @strands[id], edit @spacings[id], nail) { @drape.disturb() }
  }
}

// Pushes a finger between the threads for one tick.
pub fn Blanket.part(edit self, finger: Vector) {
  center = finger - @drape.offset_near(finger)
  if not (0.0 <= center.x < F64(@weave.columns - 1) and 0.0 <= center.y < F64(@weave.rows - 1)) {
    return
  }

  for id, thread in @weave.threads { part(edit @spacings[id], thread, center) }
  @drape.disturb()
}

// Whether some thread is woven in at this point, going by the pull on the cloth but not its folds.
pub fn Blanket.has_cloth_at(self, point: Vector) -> Bool {
  flat = point - @drape.offset_near(point)
  @weave.showing(flat.x.round().to_int_clamped(), flat.y.round().to_int_clamped()) is not none
}

// Presses a palm on the blanket for one tick.
pub fn Blanket.smooth(edit self, center: Vector, radius: F64) {
  for at in 0..@surface.spots.size {
    share = 0.3 * pressure(@surface.spots[at].at, center, radius)
    if share == 0.0 { continue }
    @drape.release(at, share)
    @surface.flatten(at, share)
    (column, row) = (at % @weave.columns, at / @weave.columns)
    step = u8((share * 60.0).to_int_clamped(0, 255))
    @spacings[column].ease_back(row, step)
    @spacings[@weave.columns + row].ease_back(column, step)
    @drape.disturb()
  }

  for id, thread in @weave.threads { @strands[id].straighten(thread, center, radius) }
}

// A hand presses evenly, except near its edge.
fn pressure(point: Vector, center: Vector, radius: F64) -> F64 {
  ease((radius + 1.0 - point.distance_to(center)) / 3.0)
}

// Lets a tick pass, and returns whether anything moved.
pub fn Blanket.settle(edit self, held: Pinch? = none) -> Bool {
  has_cloth_moved = not @drape.is_still
  if has_cloth_moved {
    @drape.tick()
    @surface.follow(@drape, @spacings, is_creasing: held is not none)
  }

  var has_yarn_moved = false
  for id, thread in @weave.threads {
    edit strand = @strands[id]

    // The loose yarn of a thread that's held is left to `tug`.
    if held is some(pinch) and pinch.id == id {
      if has_cloth_moved {
        strand.ride(thread, @surface, held_loop: pinch.held_loop(thread))
      }

      if not strand.is_settled() { has_yarn_moved = true }
      continue
    }

    if has_cloth_moved { strand.ride(thread, @surface) }
    if thread.is_free() {
      if @ball.reel_in(id, thread, edit strand) { has_yarn_moved = true }
    } else if not strand.is_settled() {
      strand.follow(thread.loose_stretches())
      has_yarn_moved = true
    }
  }

  has_cloth_moved or has_yarn_moved
}
