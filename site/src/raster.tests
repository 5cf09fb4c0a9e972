// Ten pixels to a thread, with the origin in the middle.
const raster = Raster {
  width: 40,
  height: 40,
  origin: Vector { x: 20.0, y: 20.0 },
  step: Vector { x: 10.0 },
}

const red = Color { red: 200, green: 0, blue: 0 }
const blue = Color { red: 0, green: 0, blue: 200 }
const across = Piece { from: Vector { x: -1.0 }, to: Vector { x: 1.0 }, width: 1.0, color: red }
const down = Piece { from: Vector { y: -1.0 }, to: Vector { y: 1.0 }, width: 1.0, color: blue }

fn seen(pieces: [Piece], x: Int, y: Int) -> Text {
  at = (y * 40 + x) * 4
  match render(raster, pieces)[at..at + 4] {
    [_, _, _, 0] => "clear"
    [r, 0, 0, 255] if r > 150 => "red"
    [0, 0, b, 255] if b > 150 => "blue"
    else => "mixed"
  }
}

test "the later piece is on top where two cross, and each shows beside the other" {
  expect seen([across, down], 20, 20) == "blue" and seen([down, across], 20, 20) == "red"
  expect seen([across, down], 12, 20) == "red" and seen([down, across], 20, 28) == "blue"
  expect seen([across, down], 12, 12) == "clear"
}

test "a faint piece tints what's under it" {
  expect seen([across, Piece { ..down, color: Color { ..blue, opacity: 100 } }], 20, 20) == "mixed"
}

test "a piece may be anywhere, of any size" (x: i8, y: i8, length: u8, width: u8) {
  from = Vector { x: F64(x), y: F64(y) } / 16.0
  piece = Piece {
    ..across,
    from,
    to: from + Vector { x: F64(length) / 8.0 },
    width: F64(width) / 64.0,
  }

  expect render(raster, [piece, down]).size == 40 * 40 * 4
}
