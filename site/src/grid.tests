// Where each place of a blanket is in a window. The page tests find all their places here, and
// count rows and columns from 1, as a person would.
import ./camera { Camera, Screen }
import ./picnic { Picnic }
import ./vector { Vector }

pub data Grid { width: Int, height: Int, columns: u8, rows: u8 }

pub const laptop = Grid(1280, 800)    // 72 columns and 42 rows
pub const tablet = Grid(800, 520)     // 72 and 28, which is quicker to paint
pub const phone = Grid(390, 800)      // 32 and 52
pub const narrowest = Grid(320, 568)  // 24 and 24
pub const lowest = Grid(568, 320)     // 52 and 16

// The blanket that's woven for a window of this size.
pub fn Grid.new(width: Int, height: Int) -> Grid {
  (columns, rows) = Screen { width: F64(width), height: F64(height) }.thread_counts()
  Grid { width, height, columns, rows }
}

// The same blanket, once the window has changed.
pub fn Grid.resized(self, width: Int, height: Int) -> Grid { Grid { ..self, width, height } }

pub fn Grid.camera(self) -> Camera {
  Camera(Screen { width: F64(@width), height: F64(@height) }, @columns, @rows)
}

// The pixel at which a crossing of the flat cloth is drawn. Column 0 is in the left fringe, and
// row 0 in the top one.
pub fn Grid.at(self, column: Int, row: Int) -> Vector { @between(F64(column), F64(row)) }

// The same for a place that needn't be a crossing.
pub fn Grid.between(self, column: F64, row: F64) -> Vector {
  @camera().to_screen(Vector { x: column - 1.0, y: row - 1.0 })
}

// The pixels of a row's first `count` crossings.
pub fn Grid.along_row(self, row: Int, count: Int) -> List<Vector> {
  List.filled_by(count, i => @at(i + 1, row))
}

pub fn Grid.down_column(self, column: Int, count: Int) -> List<Vector> {
  List.filled_by(count, i => @at(column, i + 1))
}

// The ids of the threads in a column and in a row.
pub fn Grid.warp(self, column: Size) -> Size {
  require 1 <= column <= @columns

  column - 1
}

pub fn Grid.weft(self, row: Size) -> Size {
  require 1 <= row <= @rows

  @columns + row - 1
}

// The pixels of each thread's beads on a fresh blanket, by its id. A fringe lies untidily, so
// only this can say just where it is.
pub fn Grid.fresh_yarn(self) -> List<List<Vector>> {
  (blanket, camera) = (Picnic(:hamper, @columns, @rows, :pinch).blanket, @camera())
  blanket.strands.map(strand => strand.beads.map(bead => camera.to_screen(bead)))
}
