// The needle, which weaves along one run for as long as the hand stays down.
import ./blanket { Blanket }
import ./plaid { Axis, Dye }
import ./runs { Run, run_at }
import ./thread { Side }
import ./vector { Vector }
import ./weave { Weave }

// That's 30 places a second.
const ticks_per_place = 2

// Why a press can do nothing.
pub type Refusal = no_run | no_yarn(Dye, Axis) | too_short

pub type Needle {
  pub readonly id: Size,
  pub readonly dye: Dye,
  // It goes from the slot `start` toward `side`, and makes its last crossing in the last of
  // `places`.
  start: Size,
  side: Side,
  places: Int = 0,
  ticks: Int = 0,
}

// Threads a needle for the run at a point. `chosen` is none only if the ball is empty.
pub fn Needle.new(blanket: Blanket, at: Vector, chosen: Dye?) -> Needle {
  run = run_at(blanket, at) else fail Refusal.no_run
  thread = blanket.weave.threads[run.id]
  var dye = thread.dye
  if thread.is_free() {
    dye = chosen else panic("the thread that left this run is on the ball")
    if blanket.spares(thread.axis, dye).is_empty() { fail Refusal.no_yarn(dye, thread.axis) }
  }

  needle = Needle.along(blanket.weave, run, heading_of(blanket, run, at), dye)
  if needle.places == 0 { fail Refusal.too_short }
  needle
}

// A needle that goes along a run toward `side`, as far as its yarn reaches.
pub fn Needle.along(weave: Weave, run: Run, side: Side, dye: Dye) -> Needle {
  var needle = Needle {
    id: run.id,
    dye,
    start: if side == :tail { run.first } else { run.end - 1 },
    side,
  }

  for place in 0..run.end - run.first {
    if weave.can_darn(run.id, needle.slot_at(place)) { needle.places = place + 1 }
  }

  needle
}

// A new thread starts from the end nearer the hand, and an old one goes on from where it stops.
fn heading_of(blanket: Blanket, run: Run, at: Vector) -> Side {
  (thread, path) = (blanket.weave.threads[run.id], run.path(blanket))
  is_toward_tail = if thread.is_free() {
    path[0].distance_to(at) <= path[path.size - 1].distance_to(at)
  } else {
    run.first == thread.end
  }

  if is_toward_tail { :tail } else { :head }
}

fn Needle.slot_at(self, place: Int) -> Int {
  if @side == :tail { @start + place } else { @start - place }
}

pub fn Needle.is_done(self) -> Bool { @ticks == @places * ticks_per_place }

// Where its eye is and which way it's going, or none once it's done.
pub fn Needle.pose(self, blanket: Blanket) -> (Vector, Vector)? {
  if @is_done() { return none }
  thread = blanket.weave.threads[@id]
  heading = if @side == :tail { thread.direction() } else { -thread.direction() }
  at = blanket.surface.point(thread, @slot_at(@ticks / ticks_per_place))
  (at + heading * (F64(@ticks % ticks_per_place) / F64(ticks_per_place)), heading)
}

// Goes on for one tick.
pub fn Needle.sew(edit self, edit blanket: Blanket) {
  claim blanket.weave.has_only_gained_on(old blanket.weave)
  claim blanket.weave.has_same_yarn_as(old blanket.weave)
  claim if (old blanket).is_wound_up() { blanket.is_wound_up() }

  if @is_done() { return }
  (place, is_arriving) = (@ticks / ticks_per_place, @ticks % ticks_per_place == 0)
  @ticks += 1
  if not (is_arriving and blanket.weave.can_cross(@id, @slot_at(place))) { return }
  blanket.darn(@id, @slot_at(place), @side, @dye)
  if place == @places - 1 { blanket.finish_darn(@id, @side) }
}
