// A blanket and the hand that plays with it. This is all of the simulation, and it knows nothing of
// the browser.
import ./blanket { Blanket }
import ./fraying { Nail }
import ./mending
import ./needle { Needle }
import ./notice { Notice }
import ./picking { pinch_at }
import ./pinch { Pinch }
import ./plaid { Dye, Plaid }
import ./readout { Readout }
import ./runs { Run, run_at }
import ./tool { Tool }
import ./vector { Vector }

pub const ticks_per_second = 60.0

// A thread slips and sticks by turns, so it's called sliding for this long after each slip.
const slip_ticks = 12

pub type Gesture =
  | resting
  | pinching(Pinch)
  | fraying(last_at: Vector)
  | parting
  | smoothing
  | darning(Needle)

// The threads of one dye that are on the ball.
pub data Skein { key dye: Dye, wefts: Size, warps: Size }

pub type Picnic {
  pub readonly blanket: Blanket,
  // This is none while the hand is away from the page.
  pub readonly hand: Vector? = none,
  pub readonly tool: Tool,
  pub readonly gesture: Gesture = :resting,
  // The tip of the loop that a fresh blanket has, until the blanket is first touched.
  pub readonly invitation: Vector?,
  slip_ticks_left: Int = 0,
  // The dye that was picked to darn with, until it runs out.
  picked_dye: Dye? = none,
  // Why the last press with Darn did nothing, or what Mend has to report.
  pub readonly notice: Notice? = none,
  // The threads that the last Mend left with a run, but for those that have been pinched since, or
  // have come free.
  pub readonly marked: List<Int> = [],
}
  // A pinch holds one of this blanket's threads, and pulls from where the hand is.
  claim if @gesture is :pinching(pinch) {
    @blanket.can_be_held_by(pinch) and identical(@hand, some(pinch.at))
  }
  // Only Darn has a needle, and while it's the tool every free thread is on the ball.
  claim if @gesture is :darning(_) { @tool == :darn }
  claim if @tool == :darn { @blanket.is_wound_up() and @gesture is not :pinching(_) }
  claim every method { @blanket.weave.has_same_yarn_as(old @blanket.weave) }
  // A needle only adds to the weave, and nothing else adds to it or changes a dye.
  claim every method except [mend] {
    if old @gesture is :darning(_) {
      @blanket.weave.has_only_gained_on(old @blanket.weave)
    } else {
      @blanket.weave.keeps_order_of(old @blanket.weave)
        and @blanket.weave.is_left_of(old @blanket.weave)
    }
  }
  claim every method except [tick, work, mend] { identical(@blanket.weave, old @blanket.weave) }
  // No mark is left on an empty row or column, where the next thread would inherit it.
  claim every id in @marked {
    0 <= id < @blanket.weave.threads.size and not @blanket.weave.threads[id].is_free()
  }
  // Only Mend makes a mark, and changing tools, pointing, letting go or resizing loses none.
  claim every method except [mend] {
    every id in @marked { (old @marked).has(id) }
  }
  claim every method except [press, tick, work, mend] { @marked == old @marked }

pub fn Picnic.new(plaid: Plaid, columns: u8, rows: u8, tool: Tool) -> Picnic {
  require columns >= 3, rows >= 2
  claim result.blanket.weave.is_whole() and result.blanket.weave.plaid == plaid
  claim result.blanket.weave.has_plaid_dyes()
  claim result.blanket.weave.columns == columns and result.blanket.weave.rows == rows
  claim result.marked.is_empty()

  var blanket = Blanket(plaid, columns, rows)
  invitation = blanket.tease_out_loop()
  Picnic { blanket, tool, invitation }
}

pub fn Picnic.choose_tool(edit self, tool: Tool) {
  @lift()
  if tool == :darn { @blanket.wind_up() }
  @tool = tool
  @notice = none
}

pub fn Picnic.pick_dye(edit self, dye: Dye) {
  @picked_dye = dye
  @notice = none
  @forget_spent_dye()
}

fn Picnic.forget_spent_dye(edit self) {
  if not @skeins().any(skein => skein.dye == @picked_dye) { @picked_dye = none }
}

// The yarn that Darn offers.
pub fn Picnic.skeins(self) -> List<Skein> {
  Dye.all
    .map(dye => {
      Skein {
        dye,
        wefts: @blanket.spares(:weft, dye).size,
        warps: @blanket.spares(:warp, dye).size,
      }
    })
    .filter(skein => skein.wefts + skein.warps > 0)
}

// This is none only if the ball is empty.
pub fn Picnic.chosen_dye(self) -> Dye? { @picked_dye else (try @skeins().first()).dye }

// A hand that's at the window's edge goes on pulling a thread that it has drawn out.
pub fn Picnic.move_hand(edit self, to: Vector, is_at_edge: Bool = false) {
  // A notice doesn't hold for another run.
  if @notice is not none and run_at(@blanket, to) is some(run) and @chosen_run() != run {
    @notice = none
  }

  @hand = to
  if edit @gesture is :pinching(pinch) { pinch.move(to, is_at_edge) }
}

pub fn Picnic.press(edit self) {
  claim @is_not_pulling()
  claim every id in old @marked { @marked.has(id) == (@pinch()?.id != id) }

  at = @hand else return
  @lift()
  @gesture = match @tool {
    :pinch => if pinch_at(@blanket, at) is some(pinch) { :pinching(pinch) } else { :resting }
    :fray => :fraying(at)
    :part => :parting
    :smooth => :smoothing
    :darn => @thread_needle(at)
  }

  if @gesture != :resting { @invitation = none }
  if @pinch() is some(pinch) { @marked.retain(id => id != pinch.id) }
}

fn Picnic.thread_needle(edit self, at: Vector) -> Gesture {
  @notice = none
  needle = Needle(@blanket, at, @chosen_dye()) catch refusal {
    @notice = :refusal(refusal)
    return :resting
  }

  :darning(needle)
}

// Darns every run at once, if Darn is the tool.
pub fn Picnic.mend(edit self) {
  claim @blanket.weave.has_only_gained_on(old @blanket.weave)
  claim if old @tool != :darn { identical(self, old self) }
  claim if old @tool == :darn { @tool == :darn and @gesture == :resting }
  claim if old @tool == :darn {
    every id in 0..@blanket.weave.threads.size { @marked.has(id) == @blanket.weave.has_run(id) }
  }

  // So a second press, straight after the first, changes nothing in the blanket.
  claim if old @tool == :darn { @blanket.weave.is_mended() }
  claim if old @blanket.weave.is_mended() { identical(@blanket, old @blanket) }

  if @tool != :darn { return }
  @lift()
  report = mending.mend(edit @blanket)
  @marked = mending.threads_to_mark(report)
  @notice = report.map(told => Notice.report(told))
  @forget_spent_dye()
}

pub fn Picnic.lift(edit self) {
  if @gesture is :pinching(pinch) { @blanket.let_go(pinch) }
  @gesture = :resting
  @slip_ticks_left = 0
}

pub fn Picnic.withdraw_hand(edit self) {
  @lift()
  @hand = none
}

// Unless `earlier` was darning, the weave has changed exactly if it had a pinch that beat its
// thread's grip, and then only that thread has moved.
spec fn Picnic.follows_the_pull(self, earlier: Picnic) -> Bool {
  (weave, was) = (@blanket.weave, earlier.blanket.weave)
  if earlier.gesture is :pinching(pinch) and earlier.blanket.is_beaten_by(pinch) {
    weave != was and weave.has_moved_only(pinch.id, was)
  } else {
    earlier.gesture is :darning(_) or identical(weave, was)
  }
}

// Either no thread is held, or the hand is still where it took hold.
spec fn Picnic.is_not_pulling(self) -> Bool {
  if @gesture is :pinching(pinch) { pinch.is_unmoved() } else { true }
}

// Lets a tick pass, and returns whether anything moved.
pub fn Picnic.tick(edit self) -> Bool {
  claim @follows_the_pull(old self)
  claim every id, thread in @blanket.weave.threads {
    if (old @marked).has(id) and not thread.is_free() { @marked.has(id) }
  }

  // Taking hold of a thread never slides it, however long it's held and however the cloth lies.
  claim if (old self).is_not_pulling() and old @gesture is not :darning(_) {
    @is_not_pulling() and identical(@blanket.weave, old @blanket.weave)
  }

  if @hand is some(at) { @work(at) }
  @blanket.settle(held: @pinch())
}

fn Picnic.work(edit self, at: Vector) {
  claim @follows_the_pull(old self)

  match edit @gesture {
    :resting => return
    :pinching(pinch) => {
      slid = @blanket.tug(edit pinch)
      @slip_ticks_left = if slid > 0 { slip_ticks } else { max(@slip_ticks_left - 1, 0) }
      @marked.retain(id => not @blanket.weave.threads[id].is_free())
    }
    :fraying(last_at) => {
      @blanket.fray(Nail { at, stroke: at - last_at, radius: @tool.radius })
      last_at = at
    }
    :parting => @blanket.part(at)
    :smoothing => @blanket.smooth(at, @tool.radius)
    :darning(needle) => {
      needle.sew(edit @blanket)
      @forget_spent_dye()
    }
  }
}

pub fn Picnic.has_just_slipped(self) -> Bool { @slip_ticks_left == slip_ticks }

pub fn Picnic.pinch(self) -> Pinch? {
  if @gesture is :pinching(pinch) { pinch } else { none }
}

// The thread that's held, or else the one that a press would take.
pub fn Picnic.chosen_thread(self) -> Size? {
  if @tool != :pinch { return none }
  (@pinch() else try pinch_at(@blanket, try @hand)).id
}

// The run that a press would take.
pub fn Picnic.chosen_run(self) -> Run? {
  if @tool != :darn or @gesture != :resting { return none }
  run_at(@blanket, try @hand)
}

pub fn Picnic.readout(self, id: Size) -> Readout {
  is_sliding = @slip_ticks_left > 0
  pull = if is_sliding { @pinch()?.slip_force } else { @pinch()?.force }
  Readout(@blanket.weave, id, pull, is_sliding)
}
