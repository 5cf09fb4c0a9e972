// Lets a canvas's own calls draw in the ground's units.
import browser
import ./camera { Camera }
import ./vector { Vector }

pub type Brush {
  pub readonly pen: CanvasRenderingContext2D,
  // Where the ground's origin is on the canvas, and where one step along its x axis leads.
  pub readonly origin: Vector,
  pub readonly step: Vector,
}

// This sizes the canvas to the screen, which also wipes it.
pub fn Brush.new(canvas: HTMLCanvasElement, camera: Camera, ratio: F64) -> Brush {
  canvas.width = max((camera.screen.width * ratio).round(), 1.0)
  canvas.height = max((camera.screen.height * ratio).round(), 1.0)
  pen = canvas.get_context("2d") else panic("the canvas has a 2D context")
  pen.line_cap = :round
  pen.line_join = :round
  Brush { pen, origin: camera.origin * ratio, step: camera.heading * (camera.scale * ratio) }
}

pub fn Brush.clear(self) {
  @pen.reset_transform()
  @pen.clear_rect(0, 0, @pen.canvas.width, @pen.canvas.height)
}

// Has the pen measure from a point on the ground, in threads' widths.
pub fn Brush.start_at(self, point: Vector = Vector {}) {
  at = @origin + point.turned(@step)
  @pen.set_transform(@step.x, @step.y, -@step.y, @step.x, at.x, at.y)
}
