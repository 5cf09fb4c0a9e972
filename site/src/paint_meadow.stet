// Paints the grass, which lies under everything and never moves.
import browser
import math { tau }
import random { Rng }
import ./brush { Brush }
import ./camera { Camera }
import ./noise { drift }
import ./vector { Vector }

const blade_shades = 9

pub fn paint_meadow(brush: Brush, camera: Camera) {
  var rng = random.new(7)
  (width, height) = (camera.screen.width, camera.screen.height)
  area = width * height / (camera.scale * camera.scale)
  brush.pen.fill_style = "#3d6b2c"
  brush.pen.fill_rect(0, 0, brush.pen.canvas.width, brush.pen.canvas.height)
  for shade in 0..blade_shades {
    brush.start_at()
    brush.pen.fill_style = "hsl({104 - shade * 3} {40 + shade}% {24 + shade * 3}%)"
    for _ in 0..(area * 0.26).to_int_clamped(0, 4000) {
      root = anywhere(camera, edit rng)

      // The sunniest blades grow in patches.
      if F64(shade) < 7.5 + 3.0 * drift(root.x / 13.0, root.y / 13.0) {
        paint_blade(brush.pen, root, edit rng)
      }
    }
  }

  for _ in 0..(area / 260.0).to_int_clamped(0, 80) {
    brush.start_at(anywhere(camera, edit rng))
    brush.pen.rotate(rng.float() * tau)
    size = 0.7 + 0.5 * rng.float()
    brush.pen.scale(size, size)
    if rng.chance(0.45) { paint_daisy(brush.pen) } else { paint_clover(brush.pen, 3) }
  }
}

fn anywhere(camera: Camera, edit rng: Rng) -> Vector {
  x = (rng.float() * 1.04 - 0.02) * camera.screen.width
  y = (rng.float() * 1.04 - 0.02) * camera.screen.height
  camera.to_ground(Vector { x, y })
}

fn paint_blade(pen: CanvasRenderingContext2D, root: Vector, edit rng: Rng) {
  lean = -1.3 + 0.9 * drift(root.x / 9.0 + 40.0, root.y / 9.0) + 0.55 * rng.normal()
  reach = Vector.from_angle(lean) * (1.4 + 1.8 * rng.float())
  side = reach.unit().sideways() * (0.1 + 0.08 * rng.float())
  bend = root + reach * 0.55 + side * (3.0 * rng.normal())
  pen.begin_path()
  pen.move_to(root.x - side.x, root.y - side.y)
  pen.quadratic_curve_to(bend.x - side.x, bend.y - side.y, root.x + reach.x, root.y + reach.y)
  pen.quadratic_curve_to(bend.x + side.x, bend.y + side.y, root.x + side.x, root.y + side.y)
  pen.fill()
}

pub fn fill_oval(pen: CanvasRenderingContext2D, color: Str, x: F64, y: F64, long: F64, short: F64) {
  pen.fill_style = color
  pen.begin_path()
  pen.ellipse(x, y, long, short, 0, 0, tau)
  pen.fill()
}

fn paint_daisy(pen: CanvasRenderingContext2D) {
  fill_oval(pen, "rgb(20 40 10 / 0.3)", 0.0, 0.0, 1.3, 1.3)
  for petal in 0..14 {
    pen.rotate(tau / 14.0)
    fill_oval(pen, if petal % 2 == 0 { "#fffdf4" } else { "#ebe9dc" }, 0.72, 0.0, 0.52, 0.15)
  }

  fill_oval(pen, "#dc9f1c", 0.0, 0.0, 0.38, 0.38)
  fill_oval(pen, "#f8cf3e", -0.04, -0.04, 0.28, 0.28)
}

pub fn paint_clover(pen: CanvasRenderingContext2D, leaves: Int) {
  fill_oval(pen, "rgb(20 40 10 / 0.3)", 0.0, 0.0, 1.1, 1.1)
  for _ in 0..leaves {
    pen.rotate(tau / F64(leaves))
    fill_oval(pen, "#4f9a50", 0.6, -0.16, 0.46, 0.27)
    fill_oval(pen, "#5dab5a", 0.6, 0.16, 0.46, 0.27)
    fill_oval(pen, "#a5d69a", 0.52, 0.0, 0.07, 0.26)
  }
}
