// Where each crossing of the cloth is seen, and how brightly it's lit.
import ./thread { Thread }
import ./vector { Vector }

pub data Spot { at: Vector, light: F64 = 1.0 }

// The spots are listed a row at a time.
pub type Surface { columns: Size, rows: Size, pub readonly spots: List<Spot> }

pub fn Surface.new(columns: Size, rows: Size) -> Surface {
  spots = List.filled_by(columns * rows, i => {
    Spot { at: Vector { x: F64(i % columns), y: F64(i / columns) } }
  })

  Surface { columns, rows, spots }
}

// Where one of a thread's slots is.
pub fn Surface.point(self, thread: Thread, slot: Int) -> read Vector {
  (column, row) = thread.crossing(slot)
  @spots[row * @columns + column].at
}
