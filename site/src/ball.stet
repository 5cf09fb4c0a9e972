// The ball of yarn at the blanket's corner. A free thread that's put down is wound onto it, so that
// it doesn't lie about and hide the plaid.
import ./plaid { Dye }
import ./strand { Strand }
import ./thread { Stretch, Thread }
import ./vector { Vector }
import ./weave { Weave }

// A thread is left lying for this long first, in case someone wants to pick it up again.
const patience_ticks = 45

const reel_speed = 1.0
const beads_per_layer = 30

// How far one thread has got on its way to the ball.
data Reel { waited: Int = 0, wound: Int = 0 }

pub type Ball {
  pub readonly center: Vector,
  // The dye of each layer of yarn, from the core outward.
  pub readonly layers: List<Dye> = [],
  beads: Int = 0,
  reels: List<Reel>,
}

pub fn Ball.new(weave: Weave) -> Ball {
  center = Vector { x: F64(weave.columns) + 2.4, y: F64(weave.rows) + 2.4 }
  Ball { center, reels: List.filled(weave.threads.size, Reel {}) }
}

pub fn Ball.radius(self) -> F64 { 1.0 + 0.2 * F64(@beads).pow(0.3) }

pub spec fn Ball.thread_count(self) -> Int { @reels.size }

// How many of a thread's beads are on the ball, counting from its head.
pub fn Ball.wound(self, id: Size) -> Int { @reels[id].wound }

pub fn Ball.wait_again(edit self, id: Size) { @reels[id].waited = 0 }

// Takes a tick's worth of a free thread, and returns false if there's none of it left to take.
pub fn Ball.reel_in(edit self, id: Size, thread: Thread, edit strand: Strand) -> Bool {
  lead = @reels[id].wound
  if lead == thread.length { return false }
  @reels[id].waited += 1
  if @reels[id].waited < patience_ticks { return true }

  way = @center - strand.beads[lead]
  strand.move(lead, strand.beads[lead] + way.unit() * min(way.length(), reel_speed))
  strand.follow([
    Stretch { from: lead, to: thread.length - 1, is_from_fixed: true, is_to_fixed: false },
  ])
  if way.length() <= reel_speed + 0.01 {
    if lead % beads_per_layer == 0 { @layers.push(thread.dye) }
    @reels[id].wound += 1
    @beads += 1
  }

  true
}
