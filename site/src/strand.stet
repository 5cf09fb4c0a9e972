// Where each bead of a thread is. The woven ones go with the cloth, and the loose ones are dragged
// along after them, like a chain on a rough floor. A loop is only dragged by the fingers, and
// otherwise keeps the shape that `loops` gives it.
import ./loops
import ./noise { drift, ease, speckle }
import ./surface { Surface }
import ./thread { End, Side, Stretch, Thread }
import ./vector { Vector }

// A strand is left alone once nothing has disturbed it for this many ticks.
const settling_ticks = 12
const least_move = 0.004

const carried_beads = 30
const short_end = 10

// Yarn that's waiting to be darned in lies about this far from its run, so that the run can be
// seen.
const waiting_distance = 2.6

pub type Strand {
  pub readonly beads: List<Vector>,
  seed: Int,
  // How far each end has come untwisted, from 0 to 1.
  fray: [F64; 2] = [0.0, 0.0],
  unsettled_ticks: Int = 0,
}
  claim every method { @beads.size == old @beads.size }

// Lays a new thread's fringe out on the grass, a little untidily.
pub fn Strand.new(thread: Thread, surface: Surface, seed: Int) -> Strand {
  claim result.beads.size == thread.length

  var beads = List.filled(thread.length, Vector {})
  for end in thread.ends() {
    sway = 0.1 * drift(F64(seed) / 3.5, F64(end.slot)) + 0.06 * speckle(seed, end.slot)
    var at = copy surface.point(thread, end.slot), heading = end.outward
    for count in 1..=end.length {
      heading = heading.turned(Vector.from_angle(sway))
      at += heading
      beads[end.bead(count)] = at
    }
  }

  var strand = Strand { beads, seed }
  strand.seat(thread, surface)
  strand
}

// Brings an end halfway to lying in loose waves, ahead of its root and over to one side. Left to
// trail behind a needle, it would hide the new stitches.
pub fn Strand.sweep_aside(edit self, end: End, aside: Vector) {
  root = copy @beads[end.root]
  for count in 1..=end.length {
    bead = end.bead(count)
    distance = waiting_distance * ease(F64(count) / 6.0) * (1.0 + 0.3 * (F64(bead) / 2.2).sin())
    @move(bead, @beads[bead].toward(root + end.outward * F64(count) + aside * distance, 0.5))
  }
}

// Lays one end where the same beads of another strand are.
pub fn Strand.lay_like(edit self, other: Strand, end: End) {
  for count in 1..=end.length {
    bead = end.bead(count)
    @move(bead, other.beads[bead])
  }
}

pub fn Strand.is_settled(self) -> Bool { @unsettled_ticks == 0 }

pub fn Strand.fray_of(self, side: Side) -> F64 { @fray[Int(side)] }

pub fn Strand.untwist(edit self, side: Side, amount: F64) {
  @fray[Int(side)] = min(@fray_of(side) + amount, 1.0)
}

// Puts the woven beads in their slots.
pub fn Strand.seat(edit self, thread: Thread, surface: Surface) {
  for slot in thread.first..thread.end { @move(thread.seats[slot], surface.point(thread, slot)) }
}

// Moves with the cloth. The fringe is stiff enough to be carried along, where a long end is not.
// Each loop but the one that's held goes with its roots.
pub fn Strand.ride(edit self, thread: Thread, surface: Surface, held_loop: Stretch? = none) {
  for end in thread.ends() {
    shift = surface.point(thread, end.slot) - @beads[end.root]
    if shift.length() < least_move { continue }
    for count in 1..=min(end.length, carried_beads) {
      @beads[end.bead(count)] += shift * (1.0 - F64(count) / F64(carried_beads))
    }
  }

  carried = thread.loops().filter(yarn => yarn != held_loop)
  roots = carried.map(yarn => (@beads[yarn.from], @beads[yarn.to]))
  @seat(thread, surface)
  for i, yarn in carried {
    (first, last) = (@beads[yarn.from] - roots[i].0, @beads[yarn.to] - roots[i].1)
    loops.carry(edit @beads, yarn, first, last)
  }
}

// Lays a loop between two woven beads, and returns where its tip is.
pub fn Strand.lay_loop(edit self, from: Int, to: Int) -> Vector {
  loops.lay_teardrop(edit @beads, from, to)
  @unsettled_ticks = 0
  @beads[(from + to) / 2]
}

pub fn Strand.spring_back(edit self, yarn: Stretch) { loops.spring_back(edit @beads, yarn) }

pub fn Strand.draw_in(edit self, yarn: Stretch, side: Side) {
  loops.draw_in(edit @beads, yarn, side)
}

// Lines each loose end up with its thread, where a palm is on it.
pub fn Strand.straighten(edit self, thread: Thread, center: Vector, radius: F64) {
  for end in thread.ends() {
    var heading = end.outward, before = @beads[end.root], is_pressed = false
    for count in 1..=end.length {
      bead = end.bead(count)
      (was, leader) = (@beads[bead], @beads[bead - end.step])

      // A short end turns all the way to its tip, or it would be left with a kink.
      is_pressed = was.distance_to(center) < radius or (is_pressed and end.length <= short_end)
      heading = if is_pressed {
        (was - before).unit().toward(heading, 0.6).unit()
      } else {
        (was - leader).unit()
      }

      @move(bead, leader + heading)
      before = was
    }
  }
}

pub fn Strand.move(edit self, bead: Int, to: Vector) {
  if @beads[bead].distance_to(to) < least_move { return }
  @beads[bead] = to
  @disturb()
}

pub fn Strand.disturb(edit self) { @unsettled_ticks = settling_ticks }

// Lets each end among these stretches trail after whatever holds it. Loops are left as they lie.
pub fn Strand.follow(edit self, stretches: [Stretch]) {
  if @is_settled() { return }
  @unsettled_ticks -= 1
  for stretch in stretches {
    match (stretch.is_from_fixed, stretch.is_to_fixed) {
      (true, false) => @trail(stretch.from, stretch.to)
      (false, true) => @trail(stretch.to, stretch.from)
      else => continue
    }
  }
}

// Brings the held beads to the fingers, unless they're still woven in. The thread's ends follow,
// and so does the loop that's held.
pub fn Strand.drag(edit self, thread: Thread, held_beads: [Int], held_loop: Stretch?, to: Vector) {
  var stretches = thread.loose_stretches().filter(yarn => not yarn.is_loop() or yarn == held_loop)
  for bead in held_beads {
    if thread.is_woven(bead) { continue }
    @move(bead, to)
    stretches = stretches.flat_map(stretch => stretch.held_at(bead))
  }

  if @is_settled() { return }
  for stretch in stretches {
    if stretch.is_loop() { @hang(stretch.from, stretch.to) }
  }

  @follow(stretches)
}

// Yarn that's held at both ends is straight if it's taut. Otherwise each end drags it in turn. Its
// curl keeps that from ever settling, and would spin a loop, so only `drag` uses this.
fn Strand.hang(edit self, from: Int, to: Int) {
  (start, finish) = (@beads[from], @beads[to])
  if start.distance_to(finish) >= F64(to - from) {
    for bead in from + 1..to {
      @beads[bead] = start.toward(finish, F64(bead - from) / F64(to - from))
    }

    return
  }

  for _ in 0..3 {
    @trail(from, to - 1)
    @trail(to, from + 1)
  }
}

// Brings each bead from `lead` to `last` back to one bead's length from the one before it.
fn Strand.trail(edit self, lead: Int, last: Int) {
  step = if last < lead { -1 } else { 1 }
  var heading: Vector? = none
  for count in 1..=(last - lead).abs() {
    bead = lead + count * step
    link = @beads[bead] - @beads[bead - step]
    var direction = link.unit()

    // The grass holds still yarn as it is, but yarn that moves takes up its own curl.
    if heading is some(before) {
      curl = Vector.from_angle(0.75 * drift(F64(bead) / 6.0, F64(@seed)) * F64(step))
      freedom = min((link.length() - 1.0).abs(), 0.4)
      direction = direction.toward(before.turned(curl), freedom).unit()
    }

    @beads[bead] = @beads[bead - step] + direction
    heading = direction
  }
}
