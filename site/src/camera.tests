const screens = [
  Screen { width: 1280.0, height: 800.0 },
  Screen { width: 390.0, height: 800.0 },
  Screen { width: 800.0, height: 390.0 },
  Screen { width: 3840.0, height: 2160.0 },
]

test "the blanket and its fringe fit on any screen, with threads wide enough to pinch" {
  screen = each(screens)
  (columns, rows) = screen.thread_counts()
  camera = Camera(screen, columns, rows)
  expect camera.scale >= 8.5
  for x in [-F64(fringe), F64(columns - 1 + fringe)] {
    for y in [-F64(fringe), F64(rows - 1 + fringe)] {
      pixel = camera.to_screen(Vector { x, y })
      expect 0.0 < pixel.x < screen.width and 0.0 < pixel.y < screen.height
    }
  }
}

test "a pixel leads back to the point that's drawn there" (x: i8, y: i8) {
  camera = Camera(screens[0], 72, 40)
  point = Vector { x: F64(x), y: F64(y) }
  expect camera.to_ground(camera.to_screen(point)).distance_to(point) < 1e-9
}
