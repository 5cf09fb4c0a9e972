// Cuts the woven part of the blanket into pieces to draw, from the threads that are there.
import ./blanket { Blanket }
import ./noise { speckle }
import ./pinch { Pinch }
import ./thread { Thread }
import ./vector { Vector }
import ./weave { Weave }
import ./yarn { Piece, Shape, color_of }

// A stitch reaches no farther than this from its crossing. Any more yarn than that is a bridge.
const longest_reach = 0.7

// A stitch is one piece if that's at least this share of its length by way of the crossing.
const straightness = 0.96

// The pieces that pass underneath come first, so that the others are stamped over them.
pub fn stitches(blanket: Blanket, pinch: Pinch?) -> List<Piece> {
  // Nothing is cut for a thread where it has gone.
  claim before stitch(_, id, slot, _, _) { blanket.weave.threads[id].covers(slot) }
  claim before bridge(_, thread, slot) {
    blanket.weave.threads.has(thread) and thread.covers(slot) and thread.covers(slot + 1)
  }

  // Nor is a gap bridged where the yarn has gone out into a loop.
  claim before bridge(_, thread, slot) { thread.seats[slot + 1] == thread.seats[slot] + 1 }

  var under = List<Piece>(), over = List<Piece>()
  for id, thread in blanket.weave.threads {
    held_bead = if pinch?.id == id { pinch?.head_bead } else { none }
    for slot in thread.first..thread.end {
      if runs_on(thread, slot, held_bead) and bridge(blanket, thread, slot) is some(piece) {
        under.append(piece.subdivided())
      }

      spot = blanket.surface.point(thread, slot)
      if not is_under(blanket.weave, id, slot) {
        lay(edit over, stitch(blanket, id, slot, shape_on_top(blanket.weave, id, slot), 1.0), spot)
      } else if is_exposed(blanket, id, slot, slot - 1) or is_exposed(blanket, id, slot, slot + 1) {
        lay(edit under, stitch(blanket, id, slot, :level, 0.85), spot)
      }
    }
  }

  under + over
}

// Whether the yarn goes straight from this slot to the next. If it's out in a loop, or up in the
// fingers, it's drawn with the loose yarn.
fn runs_on(thread: Thread, slot: Int, held_bead: Int?) -> Bool {
  bead = thread.seats[slot]
  thread.covers(slot + 1) and thread.seats[slot + 1] == bead + 1 and held_bead != bead
}

// At a sharp bend, one straight piece would cut the corner and miss its own crossing, so that the
// thread underneath showed there. Such a stitch is laid in two halves that meet at the crossing.
fn lay(edit pieces: List<Piece>, piece: Piece, spot: Vector) {
  claim every i in (old pieces).size..pieces.size { pieces[i].color == piece.color }

  detour = piece.from.distance_to(spot) + spot.distance_to(piece.to)
  if piece.from.distance_to(piece.to) >= straightness * detour {
    pieces.push(piece)
    return
  }

  pieces.push(Piece {
    ..piece,
    to: spot,
    shape: if piece.shape.dives_before { :rising } else { :level },
  })

  pieces.push(Piece {
    ..piece,
    from: spot,
    shape: if piece.shape.dives_after { :sinking } else { :level },
  })
}

fn is_under(weave: Weave, id: Size, slot: Int) -> Bool {
  // A thread is underneath only where the loom put it under another that's still there.
  spec binding = weave.plaid.binding
  claim if id < weave.columns {
    result == (weave.crosses(id, slot) and binding.top(id, slot) == :weft)
  }

  claim if id >= weave.columns {
    result
      == (weave.crosses(slot, id - weave.columns)
        and binding.top(slot, id - weave.columns) == :warp)
  }

  thread = weave.threads[id]
  (column, row) = thread.crossing(slot)
  thread.covers(slot) and weave.showing(column, row) != thread.axis
}

// Tight cloth hides the yarn between two crossings, and leaving that out halves the work.
fn is_exposed(blanket: Blanket, id: Size, slot: Int, neighbor: Int) -> Bool {
  (thread, surface) = (blanket.weave.threads[id], blanket.surface)
  not blanket.weave.holds(id, neighbor)
    or surface.point(thread, slot).distance_to(surface.point(thread, neighbor)) > 1.12
}

fn shape_on_top(weave: Weave, id: Size, slot: Int) -> Shape {
  match (is_under(weave, id, slot - 1), is_under(weave, id, slot + 1)) {
    (false, false) => :level
    (true, false) => :rising
    (false, true) => :sinking
    (true, true) => :arched
  }
}

// The piece of a thread that's in one slot, from halfway to the slot before to halfway to the next.
fn stitch(blanket: Blanket, id: Size, slot: Int, shape: Shape, shade: F64) -> Piece {
  claim any color_of(dye, _, _) returned color {
    dye == blanket.weave.threads[id].dye and result.color == color
  }

  thread = blanket.weave.threads[id]
  (column, row) = thread.crossing(slot)
  spot = blanket.surface.spots[blanket.surface.index(thread, slot)]

  // In a run nothing presses the yarn flat, so it's thin, and the sun gets through it.
  is_in_run = not blanket.weave.crosses(column, row)

  // Each bead has its own shade, so the yarn can be seen to move when it slides.
  heather = 1.0 + 0.04 * speckle(id, thread.seats[slot]) + 0.03 * speckle(id, -1)
  light = spot.light * heather * shade
  Piece {
    from: halfway(blanket, thread, slot, slot - 1),
    to: halfway(blanket, thread, slot, slot + 1),
    width: if is_in_run { 0.66 } else { blanket.surface.room(thread, slot).clamp(0.5, 0.9) + 0.08 },
    color: if is_in_run {
      color_of(thread.dye, 0.5 + light * 0.6, wash: 0.6)
    } else {
      color_of(thread.dye, light)
    },
    shape,
  }
}

fn halfway(blanket: Blanket, thread: Thread, slot: Int, neighbor: Int) -> Vector {
  here = blanket.surface.point(thread, slot)
  if not thread.covers(neighbor) {
    return here + thread.direction() * (F64(neighbor - slot) / 2.0)
  }

  there = blanket.surface.point(thread, neighbor)
  here.toward(there, min(0.5, longest_reach / here.distance_to(there)))
}

// The bare yarn between a slot and the next, where their crossings have been pushed apart.
fn bridge(blanket: Blanket, thread: Thread, slot: Int) -> Piece? {
  claim if result is some(piece) {
    any color_of(dye, _, _) returned color { dye == thread.dye and piece.color == color }
  }

  (here, there) = (blanket.surface.point(thread, slot), blanket.surface.point(thread, slot + 1))
  length = here.distance_to(there)
  if length <= 2.0 * longest_reach { return none }
  Piece {
    from: here.toward(there, 0.5 / length),
    to: there.toward(here, 0.5 / length),
    width: blanket.surface.room(thread, slot).clamp(0.55, 0.7),
    color: color_of(thread.dye, blanket.surface.spots[blanket.surface.index(thread, slot)].light),
  }
}
