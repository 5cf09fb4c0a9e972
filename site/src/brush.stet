// Draws on a canvas in the ground's own units.
import browser
import ./camera { Camera }
import ./plaid { Dye }
import ./vector { Vector }
import ./yarn { Shape, Sheet }

// The sheet of yarn pictures, ready to be stamped from.
pub data Stamps { sheet: Sheet, image: OffscreenCanvas }

pub fn Stamps.new(sheet: Sheet) -> Stamps {
  image = OffscreenCanvas(sheet.width(), sheet.height())
  pen = image.get_context("2d") else panic("a new canvas has a 2D context")
  pen.put_image_data(ImageData(Uint8ClampedArray(sheet.pixels()), sheet.width()), 0, 0)
  Stamps { sheet, image }
}

// A straight piece of yarn.
pub data Piece {
  from: Vector,
  to: Vector,
  width: F64,
  dye: Dye,
  light: F64,
  shape: Shape = :level,
  is_pale: Bool = false,
}

pub type Brush {
  pub readonly pen: CanvasRenderingContext2D,
  stamps: Stamps,
  // Where the ground's origin is on the canvas, and where one step along its x axis leads.
  origin: Vector,
  step: Vector,
}

// This sizes the canvas to the screen, which also wipes it.
pub fn Brush.new(canvas: HTMLCanvasElement, camera: Camera, stamps: Stamps) -> Brush {
  ratio = camera.screen.pixel_ratio
  canvas.width = (camera.screen.width * ratio).round()
  canvas.height = (camera.screen.height * ratio).round()
  pen = canvas.get_context("2d") else panic("the canvas has a 2D context")
  pen.line_cap = :round
  pen.line_join = :round
  Brush {
    pen,
    stamps,
    origin: camera.origin * ratio,
    step: camera.heading * (camera.scale * ratio),
  }
}

pub fn Brush.clear(self) {
  @pen.reset_transform()
  @pen.clear_rect(0, 0, @pen.canvas.width, @pen.canvas.height)
}

// Has the pen's own calls measure from a point on the ground, in threads' widths.
pub fn Brush.start_at(self, point: Vector = Vector {}) {
  at = @origin + point.turned(@step)
  @pen.set_transform(@step.x, @step.y, -@step.y, @step.x, at.x, at.y)
}

pub fn Brush.stamp(self, piece: Piece) {
  sheet = @stamps.sheet
  along = (piece.to - piece.from).turned(@step)
  middle = piece.from.toward(piece.to, 0.5).turned(@step)
  thickness = piece.width / yarn.body_share * @step.length() / max(along.length(), 1e-6)
  @pen.set_transform(
    along.x * yarn.piece_length,
    along.y * yarn.piece_length,
    -along.y * thickness,
    along.x * thickness,
    @origin.x + middle.x,
    @origin.y + middle.y,
  )
  (left, top) = (sheet.left_of(piece.shape, piece.light), sheet.top_of(piece.dye, piece.is_pale))
  @pen.draw_image(@stamps.image, left, top, sheet.piece_width, sheet.piece_height, -0.5, -0.5, 1, 1)
}
