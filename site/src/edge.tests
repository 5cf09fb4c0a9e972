// Pulls that reach the window's edge, on the page.
import test_tabs { becomes_true }
import ./helpers { fresh_blanket, open_window, point, pulled_count, take_hold }
import ./vector { Vector }

with test_tabs

test "a fringe that's drawn straight to the edge of the window and held there comes right out" {
  set_time_limit(120s)
  (blanket, camera) = fresh_blanket(390, 800)
  tab = open_window(390, 800)
  start = camera.to_screen(blanket.strands[blanket.weave.columns + 5].beads[2])
  take_hold(tab, start)
  point(tab, Vector { ..start, x: 10.0 }, time: 0s)
  expect becomes_true(10s, () => pulled_count(tab) == 1)
}
