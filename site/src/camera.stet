// How the blanket is fitted to the window. On the ground, distances are in threads' widths, and the
// first warp crosses the first weft at the origin.
import ./vector { Vector }
import ./weave { fringe }

// A blanket is never thrown down quite straight.
const tilt = -0.028
const upright_heading = Vector.from_angle(tilt)

// It's given a quarter turn if that makes its threads a quarter wider, but for rounding.
const least_gain_to_turn = 1.25 - 1e-12

// The room that's left for the fringe and a little grass, in threads' widths, on both sides
// together.
const border = 2.0 * F64(fringe) + 3.0

// A hand that's within this many pixels of the window's edge has run out of room to pull.
const edge_width = 20.0

pub data Screen { width: F64, height: F64, pixel_ratio: F64 = 1.0 }

// Anywhere beyond the edge counts too.
pub fn Screen.is_at_edge(self, pixel: Vector) -> Bool {
  min(pixel.x, @width - pixel.x) <= edge_width or min(pixel.y, @height - pixel.y) <= edge_width
}

// The pixels that the title and the controls take, above and below the blanket. The sizes at
// which they change are the same in style.css.
fn Screen.bars(self) -> (F64, F64) {
  // Under 443 pixels, stacked labels would leave the smallest blanket less than 7 for each thread.
  is_low = (@height < 500.0 and @width >= 600.0) or (@height < 443.0 and @width >= 568.0)
  if is_low { return (40.0, 62.0) }
  if @width < 780.0 { (100.0, 140.0) } else { (56.0, 104.0) }
}

fn Screen.clear_height(self) -> F64 {
  (top, bottom) = @bars()
  max(@height - top - bottom, 60.0)
}

// How many warps and wefts fill this screen while each is still wide enough to pinch.
pub fn Screen.thread_counts(self) -> (u8, u8) {
  pitch = max((@width * @clear_height()).sqrt() / 78.0, 8.5)
  columns = min(@width / pitch - border, 72.0)
  rows = min(@clear_height() / pitch - border, 56.0)
  (even_count(columns), even_count(rows))
}

// The stripes are symmetrical only if the count is even.
fn even_count(count: F64) -> u8 { u8((count / 2.0).to_int_clamped(8, 100) * 2) }

// How wide the threads can be, with this many across the screen and this many down it.
fn Screen.scale_for(self, across: Int, down: Int) -> F64 {
  min(max(@width, 60.0) / (F64(across) + border), @clear_height() / (F64(down) + border))
}

// `scale` is the number of pixels across a thread, and `origin` is in pixels too.
pub data Camera { screen: Screen, origin: Vector, scale: F64, heading: Vector }

pub fn Camera.new(screen: Screen, columns: Int, rows: Int) -> Camera {
  (upright, turned) = (screen.scale_for(columns, rows), screen.scale_for(rows, columns))
  (scale, heading) = if turned >= upright * least_gain_to_turn {
    (turned, upright_heading.sideways())
  } else {
    (upright, upright_heading)
  }

  center = Vector { x: screen.width / 2.0, y: screen.bars().0 + screen.clear_height() / 2.0 }
  middle = Vector { x: F64(columns - 1), y: F64(rows - 1) } / 2.0
  Camera { screen, origin: center - middle.turned(heading) * scale, scale, heading }
}

pub fn Camera.to_screen(self, point: Vector) -> Vector { @origin + point.turned(@heading) * @scale }

pub fn Camera.to_ground(self, pixel: Vector) -> Vector {
  (pixel - @origin).turned(Vector { x: @heading.x, y: -@heading.y }) / @scale
}

// Where a step of some threads' widths leads from a pixel. It doesn't turn with the blanket, and
// it's cut short at the window's edge.
pub fn Camera.step_from(self, pixel: Vector, step: Vector) -> Vector {
  aim = pixel + step.turned(upright_heading) * @scale
  reached = Vector { x: aim.x.clamp(0.0, @screen.width), y: aim.y.clamp(0.0, @screen.height) }

  // Steps follow the tilted threads, so those that are blocked would creep along the edge.
  is_blocked = pixel.distance_to(reached) < 2.0 * tilt.abs() * pixel.distance_to(aim)
  if is_blocked { pixel } else { reached }
}
