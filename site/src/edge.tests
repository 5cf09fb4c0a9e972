// Pulls that reach the window's edge, on the page.
import test_tabs { BrowserTab, becomes_true, css, wait }
import ./helpers { fresh_blanket, grams, open_window, point, pulled_count, take_hold, text_of }
import ./plaid { Axis }
import ./thread { Side }
import ./vector { Vector }

with test_tabs

table Edge | axis: Axis | side: Side | arrow: Str {
  left     | :weft      | :head      | "left"
  right    | :weft      | :tail      | "right"
  top      | :warp      | :head      | "up"
  bottom   | :warp      | :tail      | "down"
}

// The pixel at the middle of the sixth thread's fringe, and the one straight out from it that's
// `margin` short of the window's edge.
fn way_out(width: Int, height: Int, edge: Edge, margin: F64 = 10.0) -> (Vector, Vector) {
  (blanket, camera) = fresh_blanket(width, height)
  beads = blanket.strands[if edge.axis == :warp { 5 } else { blanket.weave.columns + 5 }].beads
  start = camera.to_screen(beads[if edge.side == :head { 2 } else { beads.size - 3 }])
  finish = match edge {
    :left => Vector { ..start, x: margin }
    :right => Vector { ..start, x: F64(width) - margin }
    :top => Vector { ..start, y: margin }
    :bottom => Vector { ..start, y: F64(height) - margin }
  }

  (start, finish)
}

// On the way, this checks that the gauge shows a winning pull whenever the thread is sliding.
fn comes_out(tab: BrowserTab) -> Bool {
  becomes_true(10s, () => {
    if text_of(tab, "#strain") == "Sliding" { expect grams(tab, "#pull") > grams(tab, "#grip") }
    pulled_count(tab) == 1
  })
}

test "a fringe that's drawn straight to the edge of the window and held there comes right out" {
  set_time_limit(600s)
  (width, height) =
    each((390, 800), (800, 390), (820, 1100), (1280, 800), (1440, 780), (1920, 1000))
  (start, finish) = way_out(width, height, each(Edge.all))
  tab = open_window(width, height)
  take_hold(tab, start)
  point(tab, finish, time: 0s)
  expect comes_out(tab)
}

test "a mouse or a finger goes on pulling from 20 pixels inside the edge to beyond it" {
  set_time_limit(240s)
  (edge, margin) =
    each((Edge.top, 20.0), (Edge.bottom, 20.0), (Edge.left, -12.0), (Edge.right, -12.0))
  (start, finish) = way_out(390, 800, edge, margin: margin)
  tab = open_window(390, 800)
  if each("mouse", "finger") == "mouse" {
    take_hold(tab, start)
    point(tab, finish, time: 0s)
  } else {
    tab.finger_down(css("#hand"), start.x, start.y)
    tab.finger_move(css("#hand"), finish.x, finish.y)
  }

  expect comes_out(tab)
}

// With Shift, a step is longer than the edge is wide.
test "the keyboard reaches every edge and pulls there, with steps of either size" {
  set_time_limit(240s)
  (edge, shift) = (each(Edge.all), each("", "shift+"))
  tab = open_window(800, 390)
  point(tab, way_out(800, 390, edge).0)
  tab.press("tab")
  tab.press("space")
  for _ in 0..16 { tab.press("{shift}{edge.arrow}") }
  expect comes_out(tab)
}
