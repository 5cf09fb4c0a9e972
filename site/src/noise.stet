// Irregularity that's the same every time, so that nothing shimmers between frames.

// A number from -1 to 1 that looks unrelated to its neighbors'.
pub fn speckle(a: Int, b: Int) -> F64 {
  wave = (F64(a) * 12.9898 + F64(b) * 78.233).sin() * 43758.5453
  (wave - wave.floor()) * 2.0 - 1.0
}

// A number from -1 to 1 that drifts smoothly, and changes its mind about once in each unit.
pub fn drift(x: F64, y: F64) -> F64 {
  (column, row) = (x.floor().to_int_clamped(), y.floor().to_int_clamped())
  (across, down) = (ease(x - x.floor()), ease(y - y.floor()))
  upper = speckle(column, row) * (1.0 - across) + speckle(column + 1, row) * across
  lower = speckle(column, row + 1) * (1.0 - across) + speckle(column + 1, row + 1) * across
  upper * (1.0 - down) + lower * down
}

// Rises gently from 0 to 1 as `share` does, and is level outside that range.
pub fn ease(share: F64) -> F64 {
  t = share.clamp(0.0, 1.0)
  t * t * (3.0 - 2.0 * t)
}
