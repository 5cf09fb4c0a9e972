// Paints the woven part of the blanket, a stitch at a time, from the threads that are there.
import ./blanket { Blanket }
import ./brush { Brush, Piece }
import ./noise { speckle }
import ./thread { Thread }
import ./yarn { Shape }

type Layer = under | over

pub fn paint_cloth(brush: Brush, blanket: Blanket) {
  brush.clear()
  for layer in Layer.all {
    for id, thread in blanket.weave.threads {
      for slot in thread.first..thread.end {
        if is_under(blanket, thread, slot) == (layer == :under) {
          brush.stamp(stitch(blanket, id, slot, layer))
        }
      }
    }
  }
}

fn is_under(blanket: Blanket, thread: Thread, slot: Int) -> Bool {
  (column, row) = thread.crossing(slot)
  thread.covers(slot) and blanket.weave.showing(column, row) != thread.axis
}

// The piece of a thread that's in one slot, from halfway to the slot before to halfway to the next.
fn stitch(blanket: Blanket, id: Size, slot: Int, layer: Layer) -> Piece {
  (thread, surface) = (blanket.weave.threads[id], blanket.surface)
  (column, row) = thread.crossing(slot)
  spot = surface.spots[row * blanket.weave.columns + column]
  before = if thread.covers(slot - 1) {
    surface.point(thread, slot - 1)
  } else {
    spot.at - thread.direction()
  }

  after = if thread.covers(slot + 1) {
    surface.point(thread, slot + 1)
  } else {
    spot.at + thread.direction()
  }

  is_in_run = not blanket.weave.crosses(column, row)

  // Each bead has its own shade, so the yarn can be seen to move when it slides.
  heather = 1.0 + 0.04 * speckle(id, thread.seats[slot]) + 0.03 * speckle(id, -1)
  Piece {
    from: spot.at.toward(before, 0.5),
    to: spot.at.toward(after, 0.5),
    width: if is_in_run { 0.62 } else { 0.96 },
    dye: thread.dye,
    light: spot.light * heather * (if layer == :under { 0.72 } else { 1.0 }),
    shape: match layer {
      :under => :level
      :over =>
        shape_between(is_under(blanket, thread, slot - 1), is_under(blanket, thread, slot + 1))
    },
    is_pale: is_in_run,
  }
}

table shape_between(is_under_before: Bool, is_under_after: Bool) -> Shape {
  false | false => :level
  true  | false => :rising
  false | true  => :sinking
  true  | true  => :arched
}
