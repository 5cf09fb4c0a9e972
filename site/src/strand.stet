// Where each bead of a thread is. The woven ones go with the cloth, and the loose ones are dragged
// along after them, like a chain on a rough floor.
import math { pi, tau }
import ./noise { drift, ease, speckle }
import ./surface { Surface }
import ./thread { End, Side, Stretch, Thread }
import ./vector { Vector }

// A strand is left alone once nothing has disturbed it for this many ticks.
const settling_ticks = 12
const least_move = 0.004

const carried_beads = 30
const short_end = 10

// A loop that lies open bows out to each side by up to this share of its length.
const teardrop_width = 0.16

// Yarn that's waiting to be darned in lies about this far from its run, so that the run can be
// seen.
const waiting_distance = 2.6

pub type Strand {
  pub readonly beads: List<Vector>,
  seed: Int,
  // How far each end has come untwisted, from 0 to 1.
  fray: [F64; 2] = [0.0, 0.0],
  unsettled_ticks: Int = 0,
}
  claim every method { @beads.size == old @beads.size }

// Lays a new thread's fringe out on the grass, a little untidily.
pub fn Strand.new(thread: Thread, surface: Surface, seed: Int) -> Strand {
  claim result.beads.size == thread.length

  var beads = List.filled(thread.length, Vector {})
  for end in thread.ends() {
    sway = 0.1 * drift(F64(seed) / 3.5, F64(end.slot)) + 0.06 * speckle(seed, end.slot)
    var at = copy surface.point(thread, end.slot), heading = end.outward
    for count in 1..=end.length {
      heading = heading.turned(Vector.from_angle(sway))
      at += heading
      beads[end.root + count * end.step] = at
    }
  }

  var strand = Strand { beads, seed }
  strand.seat(thread, surface)
  strand
}

// Lays the beads between two woven ones in a teardrop, and returns where its tip is.
pub fn Strand.lay_loop(edit self, from: Int, to: Int) -> Vector {
  (start, finish, size) = (@beads[from], @beads[to], F64(to - from))
  for bead in from + 1..to {
    share = F64(bead - from) / size
    rise = (share * pi).sin()
    outline = Vector {
      x: -teardrop_width * rise * (share * tau).sin() + 0.1 * rise,
      y: -0.42 * rise,
    }

    @beads[bead] = start.toward(finish, share) + outline * size
  }

  @unsettled_ticks = 0
  @beads[(from + to) / 2]
}

// Brings an end halfway to lying in loose waves, ahead of its root and over to one side. Left to
// trail behind a needle, it would hide the new stitches.
pub fn Strand.sweep_aside(edit self, end: End, aside: Vector) {
  root = copy @beads[end.root]
  for count in 1..=end.length {
    bead = end.root + count * end.step
    distance = waiting_distance * ease(F64(count) / 6.0) * (1.0 + 0.3 * (F64(bead) / 2.2).sin())
    @move(bead, @beads[bead].toward(root + end.outward * F64(count) + aside * distance, 0.5))
  }
}

// Lays one end where the same beads of another strand are.
pub fn Strand.lay_like(edit self, other: Strand, end: End) {
  for count in 1..=end.length {
    bead = end.root + count * end.step
    @move(bead, other.beads[bead])
  }
}

pub fn Strand.is_settled(self) -> Bool { @unsettled_ticks == 0 }

pub fn Strand.fray_of(self, side: Side) -> F64 { @fray[Int(side)] }

pub fn Strand.untwist(edit self, side: Side, amount: F64) {
  @fray[Int(side)] = min(@fray_of(side) + amount, 1.0)
}

// Puts the woven beads in their slots.
pub fn Strand.seat(edit self, thread: Thread, surface: Surface) {
  for slot in thread.first..thread.end { @move(thread.seats[slot], surface.point(thread, slot)) }
}

// Moves with the cloth. The fringe is stiff enough to be carried along, where a long end is not.
// A loop goes with its roots, unless the fingers have it by `held_bead`.
pub fn Strand.ride(edit self, thread: Thread, surface: Surface, held_bead: Int? = none) {
  for end in thread.ends() {
    shift = surface.point(thread, end.slot) - @beads[end.root]
    if shift.length() < least_move { continue }
    for count in 1..=min(end.length, carried_beads) {
      @beads[end.root + count * end.step] += shift * (1.0 - F64(count) / F64(carried_beads))
    }
  }

  loops = thread.loops().filter(yarn => not (held_bead is some(bead) and yarn.has_yarn_after(bead)))
  roots = loops.map(yarn => (@beads[yarn.from], @beads[yarn.to]))
  @seat(thread, surface)
  for i, yarn in loops {
    (first, last) = (@beads[yarn.from] - roots[i].0, @beads[yarn.to] - roots[i].1)
    for bead in yarn.from + 1..yarn.to { @beads[bead] += first.toward(last, share_of(yarn, bead)) }
  }
}

// How far along a stretch one of its beads is, from 0 to 1.
fn share_of(yarn: Stretch, bead: Int) -> F64 { F64(bead - yarn.from) / F64(yarn.to - yarn.from) }

// A loop that was stretched in the fingers bows open as it springs back.
pub fn Strand.spring_back(edit self, yarn: Stretch) {
  (start, finish, size) = (@beads[yarn.from], @beads[yarn.to], F64(yarn.to - yarn.from))
  bow = (length_of(@beads[yarn.from..yarn.to + 1]) - size).clamp(0.0, teardrop_width * size)
  var aside = (@beads[(yarn.from + yarn.to) / 2] - start.toward(finish, 0.5)).unit().sideways()
  if (start + aside).distance_to(finish) < (start - aside).distance_to(finish) { aside = -aside }
  for bead in yarn.from + 1..yarn.to {
    share = share_of(yarn, bead)
    @beads[bead] += aside * (bow * (share * pi).sin() * (share * tau).sin())
  }

  @refit(yarn, yarn)
}

// A loop gives up one bead, to yarn that's sliding out of the cloth from this `side` of the
// fingers.
pub fn Strand.draw_in(edit self, yarn: Stretch, side: Side) {
  @refit(yarn, match side {
    :head => Stretch { ..yarn, to: yarn.to - 1 }
    :tail => Stretch { ..yarn, from: yarn.from + 1 }
  })
}

// Spreads a loop's beads evenly round the outline that it had, and shrinks that if they can't fill
// it. So it keeps its shape, and points the same way.
fn Strand.refit(edit self, was: Stretch, yarn: Stretch) {
  outline: List<Vector> = @beads[was.from..was.to + 1]
  length = length_of(outline)
  scale = min(F64(yarn.to - yarn.from) / length, 1.0)
  for bead in yarn.from + 1..yarn.to {
    share = share_of(yarn, bead)
    base = outline[0].toward(outline[outline.size - 1], share)
    @beads[bead] = base.toward(point_along(outline, share * length), scale)
  }
}

fn length_of(path: [Vector]) -> F64 {
  List.filled_by(path.size - 1, i => path[i].distance_to(path[i + 1])).sum()
}

fn point_along(path: [Vector], distance: F64) -> Vector {
  var left = distance
  for i in 1..path.size {
    link = path[i - 1].distance_to(path[i])
    if left < link { return path[i - 1].toward(path[i], left / link) }
    left -= link
  }

  path[path.size - 1]
}

// Lines each loose end up with its thread, where a palm is on it.
pub fn Strand.straighten(edit self, thread: Thread, center: Vector, radius: F64) {
  for end in thread.ends() {
    var heading = end.outward, before = @beads[end.root], is_pressed = false
    for count in 1..=end.length {
      bead = end.root + count * end.step
      (was, leader) = (@beads[bead], @beads[bead - end.step])

      // A short end turns all the way to its tip, or it would be left with a kink.
      is_pressed = was.distance_to(center) < radius or (is_pressed and end.length <= short_end)
      heading = if is_pressed {
        (was - before).unit().toward(heading, 0.6).unit()
      } else {
        (was - leader).unit()
      }

      @move(bead, leader + heading)
      before = was
    }
  }
}

pub fn Strand.move(edit self, bead: Int, to: Vector) {
  if @beads[bead].distance_to(to) < least_move { return }
  @beads[bead] = to
  @disturb()
}

pub fn Strand.disturb(edit self) { @unsettled_ticks = settling_ticks }

// Lets the loose yarn follow whatever holds it.
pub fn Strand.follow(edit self, stretches: [Stretch]) {
  if @is_settled() { return }
  @unsettled_ticks -= 1
  for stretch in stretches {
    match (stretch.is_from_fixed, stretch.is_to_fixed) {
      (true, true) => @hang(stretch.from, stretch.to)
      (true, false) => @trail(stretch.from, stretch.to)
      (false, true) => @trail(stretch.to, stretch.from)
      (false, false) => continue
    }
  }
}

// Yarn that's held at both ends is straight if it's taut. Otherwise each end drags it in turn. Its
// curl keeps that from ever settling, and would spin a loop, so this is only for yarn in the
// fingers.
fn Strand.hang(edit self, from: Int, to: Int) {
  (start, finish) = (@beads[from], @beads[to])
  if start.distance_to(finish) >= F64(to - from) {
    for bead in from + 1..to {
      @beads[bead] = start.toward(finish, F64(bead - from) / F64(to - from))
    }

    return
  }

  for _ in 0..3 {
    @trail(from, to - 1)
    @trail(to, from + 1)
  }
}

// Brings each bead from `lead` to `last` back to one bead's length from the one before it.
fn Strand.trail(edit self, lead: Int, last: Int) {
  step = if last < lead { -1 } else { 1 }
  var heading: Vector? = none
  for count in 1..=(last - lead).abs() {
    bead = lead + count * step
    link = @beads[bead] - @beads[bead - step]
    var direction = link.unit()

    // The grass holds still yarn as it is, but yarn that moves takes up its own curl.
    if heading is some(before) {
      curl = Vector.from_angle(0.75 * drift(F64(bead) / 6.0, F64(@seed)) * F64(step))
      freedom = min((link.length() - 1.0).abs(), 0.4)
      direction = direction.toward(before.turned(curl), freedom).unit()
    }

    @beads[bead] = @beads[bead - step] + direction
    heading = direction
  }
}
