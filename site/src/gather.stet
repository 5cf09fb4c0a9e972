// A thread that's pulled, but held, takes up its stretch by bunching the cloth along itself.
import ./drape { Drape }
import ./leg { Leg }
import ./noise { ease }
import ./surface { Surface }
import ./thread { Thread }
import ./vector { Vector }

// The cloth is bunched over at most this many crossings, most tightly at the pinch.
const gather_length = 36.0

// Threads can't be packed closer than this share of their usual spacing.
const tightest = 0.5

// The cloth at the pinch is also drawn toward the fingers, by up to this much.
const greatest_tug = 2.2
const tug_length = 14.0

pub fn gather(edit drape: Drape, surface: Surface, thread: Thread, legs: [Leg], fingers: Vector) {
  for slot in 0..thread.seats.size {
    if not thread.covers(slot) { drape.release(surface.index(thread, slot), 0.25) }
  }

  for leg in legs {
    stretch = max(leg.stretch, 0.0)
    (step, count) = match leg.side {
      :head => (-1, leg.slot - thread.first + 1)
      :tail => (1, thread.end - leg.slot)
    }

    length = min(F64(count), gather_length)
    squeeze = min(2.0 * stretch / length, 1.0 - tightest)
    tug = (fingers - surface.point(thread, leg.slot)).unit() * min(0.4 * stretch, greatest_tug)
    var taken_up = 0.0
    for depth in 0..count {
      bunched = thread.direction() * (-F64(step) * taken_up)
      tugged = tug * (1.0 - ease(F64(depth) / tug_length))
      drape.snag(surface.index(thread, leg.slot + depth * step), bunched + tugged)
      taken_up += squeeze * max(1.0 - F64(depth) / length, 0.0)
    }
  }
}

// A thread that's let go keeps the cloth puckered, though less tightly.
pub fn slacken(edit drape: Drape, surface: Surface, thread: Thread) {
  for slot in 0..thread.seats.size {
    drape.release(surface.index(thread, slot), if thread.covers(slot) { 0.6 } else { 1.0 })
  }
}
