// Cuts the yarn that isn't woven in, which is the fringe and whatever has been pulled out, into
// pieces to draw.
import ./blanket { Blanket }
import ./fibers { fibers }
import ./fraying { frayed_beads }
import ./noise { speckle }
import ./pinch { Pinch }
import ./plaid { Dye }
import ./strand { Strand }
import ./thread { Side, Stretch, Thread }
import ./vector { Vector }
import ./weave { fringe }
import ./yarn { Color, Piece, Shape, color_of }

const shadow = Color { red: 8, green: 10, blue: 14, opacity: 84 }
const shadow_offset = Vector { x: 0.18, y: 0.38 }

// A rim sets loose yarn off from cloth of its own color. It's this many times as wide as the yarn.
const rim_width = 1.55
const pale_rim = Color { red: 255, green: 246, blue: 222 }
const dark_rim = Color { red: 36, green: 24, blue: 18 }

// Yarn that has been pulled out comes last, with its shadow and its rim, so that it lies over the
// fringe.
pub fn loose_yarn(blanket: Blanket, pinch: Pinch?) -> List<Piece> {
  var fringes = List<Piece>(), pulled = List<Piece>()
  for id, thread in blanket.weave.threads {
    for whole in thread.loose_stretches() {
      stretch = Stretch { ..whole, from: max(whole.from, blanket.ball.wound(id)) }
      if stretch.from >= stretch.to { continue }
      pieces = cut(thread, blanket.strands[id], stretch, id)
      if is_fringe(blanket, id, stretch) and pinch?.id != id {
        fringes.append(pieces)
      } else {
        pulled.append(set_off(pieces, thread.dye))
      }
    }
  }

  if pinch is some(held) { pulled.append(lifted_stitch(blanket, held)) }
  fringes + pulled
}

// Before a pinched stitch has slid it has no loose beads, and is only stretched up to the fingers.
fn lifted_stitch(blanket: Blanket, pinch: Pinch) -> List<Piece> {
  (thread, beads) = (blanket.weave.threads[pinch.id], blanket.strands[pinch.id].beads)
  if not (thread.is_woven(pinch.head_bead) and thread.is_woven(pinch.tail_bead)) { return [] }
  edge = thread.direction() * 0.2
  legs = [beads[pinch.head_bead] + edge, beads[pinch.tail_bead] - edge].map(from => {
    Piece { from, to: pinch.at, width: 0.6, color: color_of(thread.dye, 1.1) }
  })

  set_off(legs, thread.dye)
}

fn set_off(pieces: [Piece], dye: Dye) -> List<Piece> {
  short_pieces = pieces.flat_map(piece => piece.subdivided())
  color = if is_pale(dye) { dark_rim } else { pale_rim }
  rims = short_pieces.map(piece => Piece { ..piece, width: piece.width * rim_width, color })
  short_pieces.map(shadow_of) + rims + short_pieces
}

fn is_pale(dye: Dye) -> Bool { 3 * dye.red + 6 * dye.green + dye.blue > 1280 }

// A fringe is an end that hangs off the cloth, and reaches no farther than the loom left it.
fn is_fringe(blanket: Blanket, id: Size, stretch: Stretch) -> Bool {
  if stretch.is_from_fixed == stretch.is_to_fixed { return false }
  (thread, beads) = (blanket.weave.threads[id], blanket.strands[id].beads)
  end = thread.end_on(if stretch.is_to_fixed { :head } else { :tail })
  slots_past = if end.side == :head { end.slot } else { thread.seats.size - 1 - end.slot }
  if end.length > slots_past + fringe { return false }

  // A fold can bring the first bead of any fringe over the edge of the cloth.
  for count in min(2, end.length)..=end.length {
    if blanket.has_cloth_at(beads[end.bead(count)]) { return false }
  }

  true
}

fn shadow_of(piece: Piece) -> Piece {
  from = piece.from.toward(piece.to, 0.1) + shadow_offset
  to = piece.to.toward(piece.from, 0.1) + shadow_offset
  Piece { from, to, width: piece.width * rim_width, color: shadow }
}

// A point for each bead. A woven end starts at the edge of its crossing, so as not to cover that.
fn path_of(thread: Thread, strand: Strand, stretch: Stretch) -> List<Vector> {
  var path: List<Vector> = strand.beads[stretch.from..stretch.to + 1]
  for i in 1..path.size - 1 { path[i] += crimp(strand, stretch.from + i) }
  if stretch.is_from_fixed { path[0] += thread.direction() * 0.55 }
  if stretch.is_to_fixed { path[path.size - 1] -= thread.direction() * 0.55 }
  path
}

// Yarn that was once woven stays wavy, unless it's pulled tight.
fn crimp(strand: Strand, bead: Int) -> Vector {
  if bead < fringe or bead >= strand.beads.size - fringe { return Vector {} }
  chord = strand.beads[bead + 1] - strand.beads[bead - 1]
  slackness = ((2.06 - chord.length()) / 0.06).clamp(0.0, 1.0)
  chord.unit().sideways() * (0.2 * slackness * (F64(bead) * 1.25).sin())
}

// An end that's frayed is drawn as fibers, and the rest as whole yarn.
fn cut(thread: Thread, strand: Strand, stretch: Stretch, id: Int) -> List<Piece> {
  path = path_of(thread, strand, stretch)
  links = path.size - 1
  head_links = frayed_links(strand, :head, stretch.from == 0 and not stretch.is_from_fixed, links)
  tail_links = frayed_links(strand, :tail, not stretch.is_to_fixed, links - head_links)
  var pieces = List<Piece>()
  for i in head_links..links - tail_links {
    pieces.push(whole_link(thread, id, stretch.from + i, path[i], path[i + 1]))
  }

  if head_links > 0 {
    pieces.append(fibers(path[..head_links + 1].reversed(), strand.fray_of(:head), thread.dye, id))
  }

  if tail_links > 0 {
    pieces.append(fibers(path[links - tail_links..], strand.fray_of(:tail), thread.dye, -id))
  }

  pieces
}

fn frayed_links(strand: Strand, side: Side, has_tip: Bool, links: Int) -> Int {
  if has_tip and strand.fray_of(side) > 0.06 { min(frayed_beads, links) } else { 0 }
}

fn whole_link(thread: Thread, id: Int, bead: Int, from: Vector, to: Vector) -> Piece {
  color = color_of(thread.dye, 1.1 + 0.03 * speckle(id, bead) + 0.04 * speckle(id, -1))
  shape: Shape = if bead == 0 {
    :rising
  } else if bead == thread.length - 2 {
    :sinking
  } else {
    :level
  }

  Piece { from, to, width: 0.72, color, shape }
}
