// Paints what shows where the hand is and what it would take.
import browser
import math { tau }
import ./brush { Brush }
import ./picnic { Picnic }
import ./vector { Vector }

pub fn paint_hand(brush: Brush, picnic: Picnic, chosen: Size?) {
  brush.clear()
  at = picnic.hand else return
  brush.start_at()
  if picnic.gesture == :resting and chosen is some(id) {
    paint_glow(brush.pen, picnic.blanket.strands[id].beads)
  }

  paint_ring(brush.pen, at, picnic.tool.radius, is_pressed: picnic.gesture != :resting)
}

fn paint_glow(pen: CanvasRenderingContext2D, beads: [Vector]) {
  pen.begin_path()
  for bead in beads { pen.line_to(bead.x, bead.y) }
  stroke(pen, "rgb(255 250 225 / 0.3)", 1.0)
  stroke(pen, "rgb(255 252 240 / 0.7)", 0.12)
}

fn paint_ring(pen: CanvasRenderingContext2D, at: Vector, radius: F64, is_pressed: Bool) {
  pen.begin_path()
  pen.arc(at.x, at.y, if is_pressed { radius - 0.35 } else { radius }, 0, tau)
  pen.fill_style = "rgb(255 250 240 / {if is_pressed { 0.16 } else { 0.06 }})"
  pen.fill()
  stroke(pen, "rgb(20 16 10 / 0.45)", 0.34)
  stroke(pen, "#fffaf0", 0.16)
}

fn stroke(pen: CanvasRenderingContext2D, color: Str, width: F64) {
  pen.stroke_style = color
  pen.line_width = width
  pen.stroke()
}
