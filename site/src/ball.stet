// The ball of yarn at the blanket's corner. A free thread that's put down is wound onto it, so that
// it doesn't lie about and hide the plaid. Darning takes it off again.
import ./plaid { Dye }
import ./strand { Strand }
import ./thread { Stretch, Thread }
import ./vector { Vector }
import ./weave { Weave }

// A thread is left lying for this long first, in case someone wants to pick it up again.
const patience_ticks = 45

const reel_speed = 1.0
const beads_per_layer = 30

// How far one thread has got on its way to the ball.
data Reel { waited: Int = 0, wound: Int = 0 }

pub type Ball {
  pub readonly center: Vector,
  // The dye of each layer of yarn, from the core outward.
  pub readonly layers: List<Dye> = [],
  beads: Int = 0,
  reels: List<Reel>,
}

pub fn Ball.new(weave: Weave) -> Ball {
  center = Vector { x: F64(weave.columns) + 2.4, y: F64(weave.rows) + 2.4 }
  Ball { center, reels: List.filled(weave.threads.size, Reel {}) }
}

pub fn Ball.radius(self) -> F64 { 1.0 + 0.2 * F64(@beads).pow(0.3) }

pub spec fn Ball.thread_count(self) -> Int { @reels.size }

// How many of a thread's beads are on the ball, counting from its head.
pub fn Ball.wound(self, id: Size) -> Int { @reels[id].wound }

pub fn Ball.has_all_of(self, id: Size, thread: Thread) -> Bool { @wound(id) == thread.length }

pub fn Ball.wait_again(edit self, id: Size) { @reels[id].waited = 0 }

// No other thread has been wound on or taken off since `earlier`.
spec fn Ball.has_changed_only(self, id: Size, earlier: Ball) -> Bool {
  @reels.size == earlier.reels.size
    and every other in 0..@reels.size { other == id or @wound(other) == earlier.wound(other) }
}

// Takes a tick's worth of a free thread, and returns false if there's none of it left to take.
pub fn Ball.reel_in(edit self, id: Size, thread: Thread, edit strand: Strand) -> Bool {
  lead = @reels[id].wound
  if lead == thread.length { return false }
  @reels[id].waited += 1
  if @reels[id].waited < patience_ticks { return true }

  way = @center - strand.beads[lead]
  strand.move(lead, strand.beads[lead] + way.unit() * min(way.length(), reel_speed))
  strand.follow([
    Stretch { from: lead, to: thread.length - 1, is_from_fixed: true, is_to_fixed: false },
  ])
  if way.length() <= reel_speed + 0.01 { @wind_bead(id, thread.dye) }
  true
}

// Takes all that's left of a free thread at once.
pub fn Ball.wind_up(edit self, id: Size, thread: Thread) {
  claim @has_all_of(id, thread) and @has_changed_only(id, old self)

  while not @has_all_of(id, thread) { @wind_bead(id, thread.dye) }
}

fn Ball.wind_bead(edit self, id: Size, dye: Dye) {
  if @reels[id].wound % beads_per_layer == 0 { @layers.push(dye) }
  @reels[id].wound += 1
  @beads += 1
}

// Gives up a whole thread, from the outermost layers that have its dye.
pub fn Ball.unwind(edit self, id: Size, thread: Thread) {
  require @has_all_of(id, thread)
  claim @wound(id) == 0 and @has_changed_only(id, old self)

  for _ in 0..thread.length.ceil_div(beads_per_layer) {
    layer = @layers.find_last_where(dye => dye == thread.dye) else panic("the thread was wound on")
    @layers.remove(layer)
  }

  @reels[id] = Reel {}
  @beads -= thread.length
}
