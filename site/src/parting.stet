// Pushing threads apart, to open a gap between them.
import ./noise { ease }
import ./spacing { Spacing, pitch }
import ./thread { Thread }
import ./vector { Vector }

// At its middle, a gap's sides are pushed out by this many threads' widths. It narrows to a slit
// over `taper` threads.
const widest_push = 2.7
const taper = 9.5

// A crossing moves no more than this in a tick, so a gap is seen to open.
const push_per_tick = 40

// Wedges apart the crossings on one thread. `center` is the finger's place in the flat cloth.
pub fn part(edit spacing: Spacing, thread: Thread, center: Vector) {
  (along, across) = if thread.axis == :warp { (center.y, center.x) } else { (center.x, center.y) }
  before = along.floor().to_int(0, spacing.shifts.size - 2) else return
  offset = (F64(thread.place) - across.floor() - 0.5).abs()
  if offset >= taper { return }
  push = (widest_push * F64(pitch) * ease(1.0 - offset / taper).pow(1.5)).to_int_clamped(0, 1000)
  spacing.push_back(before, i16(max(-push, spacing.shifts[before] - push_per_tick)))
  spacing.push_forward(before + 1, i16(min(push, spacing.shifts[before + 1] + push_per_tick)))
}
