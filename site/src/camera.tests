const screens = [
  Screen { width: 1280.0, height: 800.0 },
  Screen { width: 390.0, height: 800.0 },
  Screen { width: 800.0, height: 390.0 },
  Screen { width: 3840.0, height: 2160.0 },
]

test "the blanket and its fringe fit on any screen, with threads wide enough to pinch" {
  screen = each(screens)
  (columns, rows) = screen.thread_counts()
  camera = Camera(screen, columns, rows)
  expect camera.scale >= 8.5
  for x in [-F64(fringe), F64(columns - 1 + fringe)] {
    for y in [-F64(fringe), F64(rows - 1 + fringe)] {
      pixel = camera.to_screen(Vector { x, y })
      expect 0.0 < pixel.x < screen.width and 0.0 < pixel.y < screen.height
    }
  }
}

test "the edge is the last 20 pixels on every side, and all that's beyond them" {
  (inset, is_edge) = each((-500.0, true), (0.0, true), (20.0, true), (20.5, false))
  (x, y) = each((inset, 400.0), (390.0 - inset, 400.0), (200.0, inset), (200.0, 800.0 - inset))
  expect screens[1].is_at_edge(Vector { x, y }) == is_edge
}

test "steps of any size end at the window's edge, and go no farther" {
  screen = each(screens)
  (columns, rows) = screen.thread_counts()
  camera = Camera(screen, columns, rows)
  step = each(Vector { x: 1.0 }, Vector { y: 1.0 }) * each(-4.0, -1.0, 1.0, 4.0)
  var pixel = camera.origin
  for _ in 0..200 { pixel = camera.step_from(pixel, step) }
  expect screen.is_at_edge(pixel) and camera.step_from(pixel, step) == pixel
  expect 0.0 <= pixel.x <= screen.width and 0.0 <= pixel.y <= screen.height

  // It can still go along the edge, either way.
  for way in [-1.0, 1.0] {
    expect camera.step_from(pixel, step.sideways() * way) != pixel
  }
}

test "a pixel leads back to the point that's drawn there" (x: i8, y: i8) {
  camera = Camera(screens[0], 72, 40)
  point = Vector { x: F64(x), y: F64(y) }
  expect camera.to_ground(camera.to_screen(point)).distance_to(point) < 1e-9
}

fn fresh_camera(width: Int, height: Int) -> Camera {
  screen = Screen { width: F64(width), height: F64(height) }
  (columns, rows) = screen.thread_counts()
  Camera(screen, columns, rows)
}

test "from 320x568 and 568x320 up, a fresh blanket's threads are at least 7 pixels wide" {
  set_time_limit(120s)
  for width in 320..=1000 {
    for height in 320..=1000 {
      if max(width, height) >= 568 { expect fresh_camera(width, height).scale >= 7.0 }
    }
  }
}

fn counts_at(width: F64, height: F64) -> (u8, u8) { Screen { width, height }.thread_counts() }

// Of the windows whose labels are stacked, 443 is the lowest that has room for its blanket.
test counts_at {
  390.0, 800.0  => (32, 52)
  800.0, 390.0  => (72, 20)
  580.0, 443.0  => (54, 16)
  580.0, 499.0  => (54, 16)
  1280.0, 800.0 => (72, 42)
}

// How wide the threads are if this many go across the screen, and this many down it.
fn widest(screen: Screen, across: Int, down: Int) -> F64 {
  min(screen.width / F64(across + 13), screen.clear_height() / F64(down + 13))
}

test "any blanket is turned clockwise just when that's a quarter wider, and is never mirrored" (
  before: (u8, u8),
  after: (u8, u8),
) {
  (columns, rows) = counts_at(320.0 + 5.0 * F64(before.0), 320.0 + 5.0 * F64(before.1))
  screen = Screen { width: 320.0 + 5.0 * F64(after.0), height: 320.0 + 5.0 * F64(after.1) }
  (upright, turned) = (widest(screen, columns, rows), widest(screen, rows, columns))
  (scale, weft_way, warp_way) = if turned - upright > upright / 4.0 - 1e-9 {
    (turned, Vector { y: 1.0 }, Vector { x: -1.0 })
  } else {
    (upright, Vector { x: 1.0 }, Vector { y: 1.0 })
  }

  camera = Camera(screen, columns, rows)
  expect camera.scale == scale
  for (step, way) in [(Vector { x: 1.0 }, weft_way), (Vector { y: 1.0 }, warp_way)] {
    expect ((camera.to_screen(step) - camera.origin) / scale).distance_to(way) < 0.03
    expect camera.to_ground(camera.to_screen(step)).distance_to(step) < 1e-9

    // An arrow key goes its own way on the screen, however the blanket lies.
    hand = Vector { x: 100.0, y: 100.0 }
    expect ((camera.step_from(hand, step) - hand) / scale).distance_to(step) < 0.03
  }

  middle = camera.to_screen(Vector { x: F64(columns - 1), y: F64(rows - 1) } / 2.0)
  expect middle.x.is_near(screen.width / 2.0, 1e-6)
  expect middle.y.is_near(screen.bars().0 + screen.clear_height() / 2.0, 1e-6)
}

test "a fresh blanket is never turned" {
  for width in 100..4000 by 13 {
    for height in 100..4000 by 13 { expect fresh_camera(width, height).heading.x > 0.99 }
  }
}
