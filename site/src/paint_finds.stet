// Paints the small things that lie under the blanket, for whoever peeks.
import browser
import math { tau }
import ./brush { Brush }
import ./paint_meadow { fill_oval, paint_clover }
import ./vector { Vector }

// Each place is a share of the blanket's width and of its height.
table Find     | x: F64 | y: F64 | angle: F64 {
  ladybird     | 0.5    | 0.5    | 0.6
  shy_ladybird | 0.86   | 0.8    | 3.9
  coin         | 0.2    | 0.3    | 0.3
  lucky_clover | 0.76   | 0.24   | 0.4
  button       | 0.14   | 0.76   | 0.2
  strawberry   | 0.62   | 0.78   | -0.5
  ants         | 0.36   | 0.7    | -0.6
  more_ants    | 0.46   | 0.18   | 2.8
}

pub fn paint_finds(brush: Brush, columns: Int, rows: Int) {
  pen = brush.pen
  for find in Find.all {
    brush.start_at(Vector { x: find.x * F64(columns - 1), y: find.y * F64(rows - 1) })
    pen.rotate(find.angle)
    pen.scale(1.35, 1.35)
    match find {
      :ladybird | :shy_ladybird => paint_ladybird(pen)
      :coin => paint_coin(pen)
      :lucky_clover => paint_clover(pen, 4)
      :button => paint_button(pen)
      :strawberry => paint_strawberry(pen)
      :ants | :more_ants => paint_ants(pen)
    }
  }
}

const black = "#1d1613"

fn paint_ladybird(pen: CanvasRenderingContext2D) {
  fill_oval(pen, black, 0.8, 0.0, 0.36, 0.42)
  fill_oval(pen, "#ee3b24", 0.0, 0.0, 0.86, 0.74)
  fill_oval(pen, black, 0.0, 0.0, 0.86, 0.03)
  for side in [-1.0, 1.0] {
    fill_oval(pen, "#fff", 0.97, side * 0.2, 0.07, 0.09)
    for (x, y) in [(0.42, 0.28), (-0.02, 0.46), (-0.42, 0.24)] {
      fill_oval(pen, black, x, y * side, 0.14, 0.14)
    }
  }
}

fn paint_coin(pen: CanvasRenderingContext2D) {
  fill_oval(pen, "#9a6f1b", 0.06, 0.08, 1.2, 1.2)
  fill_oval(pen, "#f3d268", 0.0, 0.0, 1.2, 1.2)
  fill_oval(pen, "#d6a937", 0.0, 0.0, 0.98, 0.98)
  for _ in 0..5 {
    pen.rotate(tau / 5.0)
    fill_oval(pen, "#fbe79a", 0.38, 0.0, 0.36, 0.15)
  }
}

fn paint_button(pen: CanvasRenderingContext2D) {
  fill_oval(pen, "#8ec9ea", 0.0, 0.0, 1.1, 1.1)
  fill_oval(pen, "#5ba3d0", 0.0, 0.0, 0.84, 0.84)
  for _ in 0..4 {
    pen.rotate(tau / 4.0)
    fill_oval(pen, "#1f3d1a", 0.36, 0.0, 0.13, 0.13)
  }
}

fn paint_strawberry(pen: CanvasRenderingContext2D) {
  fill_oval(pen, "#e2273a", 0.0, -0.25, 1.0, 0.75)
  fill_oval(pen, "#e2273a", 0.0, 0.25, 0.74, 1.0)
  for seed in 0..14 {
    at = Vector.from_angle(F64(seed) * 2.4) * (0.21 * F64(seed).sqrt())
    fill_oval(pen, "#ffe9a3", at.x, at.y, 0.04, 0.07)
  }

  pen.translate(0, -0.9)
  for _ in 0..5 {
    pen.rotate(tau / 5.0)
    fill_oval(pen, "#7cc45a", 0.3, 0.0, 0.34, 0.13)
  }
}

fn paint_ants(pen: CanvasRenderingContext2D) {
  pen.translate(-3.4, 0)
  for _ in 0..5 {
    for x in [-0.16, 0.0, 0.16] { fill_oval(pen, black, x, 0.0, 0.025, 0.34) }
    fill_oval(pen, black, -0.38, 0.0, 0.24, 0.16)
    fill_oval(pen, black, 0.0, 0.0, 0.18, 0.09)
    fill_oval(pen, black, 0.3, 0.0, 0.13, 0.12)
    fill_oval(pen, "#f6dfa8", 0.56, 0.0, 0.18, 0.22)
    pen.translate(1.7, 0)
    pen.rotate(0.12)
  }
}
