// Paints what shows where the hand is and what it would take, and the marks that Mend has left.
import browser
import math { tau }
import ./brush { Brush }
import ./picnic { Picnic }
import ./plaid { Dye }
import ./vector { Vector }

const needle_length = 5.0

pub fn paint_hand(brush: Brush, picnic: Picnic, chosen: Size?) {
  brush.clear()
  brush.start_at()
  paint_marks(brush.pen, picnic)
  at = picnic.hand else return
  if picnic.gesture == :resting and chosen is some(id) {
    paint_glow(brush.pen, picnic.blanket.strands[id].beads)
  }

  if picnic.chosen_run() is some(run) {
    paint_run(brush.pen, run.path(picnic.blanket), picnic.blanket.weave.threads[run.id].direction())
  }

  if picnic.gesture is :darning(needle) and needle.pose(picnic.blanket) is some((eye, heading)) {
    paint_needle(brush.pen, eye, heading, needle.dye)
  }

  paint_ring(brush.pen, at, picnic.tool.radius, is_pressed: picnic.gesture != :resting)
}

// A mark outlines its thread, in a color that no dye has and with a dark edge. The middle is wiped
// out, so that the yarn shows through, and so this has to be painted first.
fn paint_marks(pen: CanvasRenderingContext2D, picnic: Picnic) {
  pen.begin_path()
  for id in picnic.marked {
    beads = picnic.blanket.strands[id].beads
    pen.move_to(beads[0].x, beads[0].y)
    for bead in beads { pen.line_to(bead.x, bead.y) }
  }

  stroke(pen, "#10141c", 1.9)
  stroke(pen, "#2ff3ff", 1.5)
  pen.global_composite_operation = :destination_out
  stroke(pen, "black", 0.85)
  pen.global_composite_operation = :source_over
}

fn paint_glow(pen: CanvasRenderingContext2D, beads: [Vector]) {
  trace_line(pen, beads)
  stroke(pen, "rgb(255 250 225 / 0.3)", 1.0)
  stroke(pen, "rgb(255 252 240 / 0.7)", 0.12)
}

// A run is pale already, so it gets a dark edge too. The ends are drawn out, since it may have only
// one place.
fn paint_run(pen: CanvasRenderingContext2D, path: [Vector], direction: Vector) {
  trace_line(pen, [path[0] - direction * 0.3] + path + [path[path.size - 1] + direction * 0.3])
  stroke(pen, "rgb(20 16 10 / 0.45)", 1.5)
  stroke(pen, "rgb(255 250 225 / 0.6)", 1.0)
  stroke(pen, "#fffaf0", 0.16)
}

fn paint_needle(pen: CanvasRenderingContext2D, eye: Vector, heading: Vector, dye: Dye) {
  (aside, shoulder) = (heading.sideways() * 0.3, eye + heading * (needle_length * 0.6))
  (butt, tip) = (eye - heading * 0.8, eye + heading * needle_length)
  trace_line(pen, [tip, shoulder + aside, butt + aside, butt - aside, shoulder - aside, tip])
  stroke(pen, "#20242b", 0.4)
  pen.fill_style = "#e6edf3"
  pen.fill()
  trace_line(pen, [eye - heading * 0.3, eye + heading * 0.5])
  stroke(pen, "{dye.css_color()}", 0.34)
}

fn trace_line(pen: CanvasRenderingContext2D, points: [Vector]) {
  pen.begin_path()
  for point in points { pen.line_to(point.x, point.y) }
}

fn paint_ring(pen: CanvasRenderingContext2D, at: Vector, radius: F64, is_pressed: Bool) {
  pen.begin_path()
  pen.arc(at.x, at.y, if is_pressed { radius - 0.35 } else { radius }, 0, tau)
  pen.fill_style = "rgb(255 250 240 / {if is_pressed { 0.16 } else { 0.06 }})"
  pen.fill()
  stroke(pen, "rgb(20 16 10 / 0.45)", 0.34)
  stroke(pen, "#fffaf0", 0.16)
}

fn stroke(pen: CanvasRenderingContext2D, color: Str, width: F64) {
  pen.stroke_style = color
  pen.line_width = width
  pen.stroke()
}
