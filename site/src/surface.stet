// Where each crossing of the cloth is seen, and how brightly it's lit.
import ./drape { Drape }
import ./folds { Folds }
import ./noise { drift }
import ./spacing { Spacing, pitch }
import ./thread { Thread }
import ./vector { Vector }

// The blanket is seen from a little to one side, so a height shows as a shift of this much.
const parallax = Vector { x: -0.26, y: -0.36 }

// The sun is in the top left corner. These say how much a slope toward it brightens the cloth.
const sun = Vector { x: 0.44, y: 0.44 }

pub data Spot { at: Vector, light: F64 = 1.0 }

// The lists go a row at a time.
pub type Surface {
  columns: u8,
  rows: u8,
  pub readonly spots: List<Spot>,
  heights: List<F64>,
  // The lumps in the ground, which only shade the cloth.
  lumps: List<F64>,
  folds_x: Folds,
  folds_y: Folds,
}

pub fn Surface.new(columns: u8, rows: u8) -> Surface {
  size = Int(columns) * rows
  places = List.filled_by(size, at => Vector { x: F64(at % columns), y: F64(at / columns) })
  lumps = places.map(place => 0.07 * drift(place.x / 9.0 + place.y / 20.0, place.y / 7.0))
  Surface {
    columns,
    rows,
    spots: List.filled_by(size, at => Spot { at: places[at], light: 1.0 + lumps[at] }),
    heights: List.filled(size, 0.0),
    lumps,
    folds_x: Folds(size, at => (at % columns, at / columns)),
    folds_y: Folds(size, at => (at / columns, at % columns)),
  }
}

pub fn Surface.index(self, thread: Thread, slot: Int) -> Int {
  if thread.axis == :warp { slot * @columns + thread.place } else { thread.place * @columns + slot }
}

// Where one of a thread's slots is.
pub fn Surface.point(self, thread: Thread, slot: Int) -> read Vector {
  @spots[@index(thread, slot)].at
}

// How much room a thread has before it touches a neighbor, at one of its slots.
pub fn Surface.room(self, thread: Thread, slot: Int) -> F64 {
  (stride, count) = if thread.axis == :warp {
    (1, Int(@columns))
  } else {
    (Int(@columns), Int(@rows))
  }

  if not (0 < thread.place < count - 1) { return 1.0 }
  at = @index(thread, slot)
  here = @spots[at].at
  min(here.distance_to(@spots[at - stride].at), here.distance_to(@spots[at + stride].at))
}

pub fn Surface.flatten(edit self, at: Int, share: F64) {
  @folds_x.flatten(at, share)
  @folds_y.flatten(at, share)
}

// Only a pull leaves creases, so that smoothing one place doesn't crease the next.
pub fn Surface.follow(edit self, drape: Drape, spacings: [Spacing], is_creasing: Bool) {
  (xs, ys) = (drape.offsets_x(), drape.offsets_y())
  for row in 0..@rows {
    for column in 0..@columns {
      at = Int(row) * @columns + column
      squeeze_x = squeeze(@slope_x(xs, at, column), skew: @slope_y(xs, at, row))
      squeeze_y = squeeze(@slope_y(ys, at, row), skew: @slope_x(ys, at, column))
      @heights[at] =
        @folds_x.rise(at, squeeze_x, is_creasing) + @folds_y.rise(at, squeeze_y, is_creasing)
    }
  }

  for row in 0..@rows {
    for column in 0..@columns {
      at = Int(row) * @columns + column
      height = @heights[at]
      facing = sun.x * @slope_x(@heights, at, column) + sun.y * @slope_y(@heights, at, row)
      shift_x = F64(spacings[Int(@columns) + row].shifts[column]) / F64(pitch)
      shift_y = F64(spacings[column].shifts[row]) / F64(pitch)
      edit spot = @spots[at]
      spot.at.x = F64(column) + shift_x + xs[at] + parallax.x * height
      spot.at.y = F64(row) + shift_y + ys[at] + parallax.y * height
      spot.light =
        (1.0 + @lumps[at] + facing + 0.2 * height - 0.14 * height.abs()).clamp(0.34, 1.24)
    }
  }
}

// Skewed cloth is squeezed along one diagonal, so it folds too.
fn squeeze(stretch: F64, skew: F64) -> F64 { max(-stretch, 0.0) + 0.3 * skew.abs() }

fn Surface.slope_x(self, values: [F64], at: Int, column: u8) -> F64 {
  slope(values, at, 1, column > 0, column < @columns - 1)
}

fn Surface.slope_y(self, values: [F64], at: Int, row: u8) -> F64 {
  slope(values, at, @columns, row > 0, row < @rows - 1)
}

fn slope(values: [F64], at: Int, stride: u8, has_before: Bool, has_after: Bool) -> F64 {
  if not has_before { return values[at + stride] - values[at] }
  if not has_after { return values[at] - values[at - stride] }
  (values[at + stride] - values[at - stride]) / 2.0
}
