// Pulls that reach the window's edge, on the page.
import test_tabs { BrowserTab, becomes_true, css, wait }
import ./grid { Grid, laptop, phone }
import ./helpers { open_window, point, take_hold }
import ./plaid { Axis }
import ./readings { grams, pulled_count, text_of }
import ./thread { Side }
import ./vector { Vector }

with test_tabs

table Edge | axis: Axis | side: Side | arrow: Str {
  left     | :weft      | :head      | "left"
  right    | :weft      | :tail      | "right"
  top      | :warp      | :head      | "up"
  bottom   | :warp      | :tail      | "down"
}

// The pixel at the middle of the sixth thread's fringe, and the one straight out from it that's
// `margin` short of the window's edge.
fn way_out(grid: Grid, edge: Edge, margin: F64 = 10.0) -> (Vector, Vector) {
  beads = grid.fresh_yarn()[if edge.axis == :warp { 5 } else { grid.columns + 5 }]
  start = copy beads[if edge.side == :head { 2 } else { beads.size - 3 }]
  finish = match edge {
    :left => Vector { ..start, x: margin }
    :right => Vector { ..start, x: F64(grid.width) - margin }
    :top => Vector { ..start, y: margin }
    :bottom => Vector { ..start, y: F64(grid.height) - margin }
  }

  (start, finish)
}

// On the way, this checks that the gauge shows a winning pull whenever the thread is sliding.
fn comes_out(tab: BrowserTab) -> Bool {
  becomes_true(10s, () => {
    if text_of(tab, "#strain") == "Sliding" { expect grams(tab, "#pull") > grams(tab, "#grip") }
    pulled_count(tab) == 1
  })
}

test "a fringe that's drawn straight to the edge of the window and held there comes right out" {
  set_time_limit(600s)
  (width, height) =
    each((390, 800), (800, 390), (820, 1100), (1280, 800), (1440, 780), (1920, 1000))
  grid = Grid(width, height)
  (start, finish) = way_out(grid, each(Edge.all))
  tab = open_window(grid)
  take_hold(tab, start)
  point(tab, finish, time: 0s)
  expect comes_out(tab)
}

// A test's pointer can't leave the window, so picnic.tests tries a hand that's beyond it.
test "a mouse or a finger goes on pulling anywhere in the last 20 pixels" {
  set_time_limit(240s)
  (edge, margin) = each((Edge.top, 20.0), (Edge.bottom, 20.0), (Edge.left, 1.0), (Edge.right, 1.0))
  (start, finish) = way_out(phone, edge, margin: margin)
  tab = open_window(phone)
  if each("mouse", "finger") == "mouse" {
    take_hold(tab, start)
    point(tab, finish, time: 0s)
  } else {
    tab.finger_down(css("#hand"), start.x, start.y)
    tab.finger_move(css("#hand"), finish.x, finish.y)
  }

  expect comes_out(tab)
}

// With Shift, a step is longer than the edge is wide.
test "the keyboard reaches every edge and pulls there, with steps of either size" {
  set_time_limit(240s)
  (edge, shift) = (each(Edge.all), each("", "shift+"))
  grid = Grid(800, 390)
  tab = open_window(grid)
  point(tab, way_out(grid, edge).0)
  tab.press("tab")
  tab.press("space")
  for _ in 0..16 { tab.press("{shift}{edge.arrow}") }
  expect comes_out(tab)
}

test "with the keyboard alone, the gauge goes from gathering to sliding to free" {
  set_time_limit(120s)
  tab = open_window(phone)
  tab.press("tab")

  // The hand starts at the loop, which is over column 13.
  for _ in 0..4 { tab.press("shift+left") }
  tab.press("space")
  for _ in 0..8 { tab.press("left") }
  var strains = List<Text>()
  for _ in 0..100 {
    wait(100ms)
    strain = text_of(tab, "#strain")
    if strains.last() != strain { strains.push(strain) }
  }

  expect strains == ["Gathering", "Sliding", "Free"] and text_of(tab, "#thread").ends_with("weft")
}

test "just taking hold of a fringe at the edge does nothing" {
  set_time_limit(120s)
  tip = phone.fresh_yarn()[32 + 5][0]
  expect tip.x < 20.0
  tab = open_window(phone)
  take_hold(tab, tip)
  expect not becomes_true(10s, () => text_of(tab, "#pull") != "Pull 0 g")
  expect text_of(tab, "#strain, #grip") == "Slack|Grip 96 g, from 32 crossings"
}

test "on a phone, a slip along the edge leaves a thread in, but a move outward or a long one doesn't" {
  set_time_limit(240s)
  (x, y, is_pulled) =
    each((17.0, 198.0, false), (17.0, 218.0, false), (7.0, 208.0, true), (17.0, 158.0, true))
  tab = open_window(phone)
  tab.finger_down(css("#hand"), 17.0, 208.0)
  wait(200ms)
  expect text_of(tab, "#thread") == "Gold weft"
  tab.finger_move(css("#hand"), x, y)
  expect comes_out(tab) == is_pulled
  if not is_pulled {
    expect text_of(tab, "header p, #grip")
      == "0 of 84 threads pulled out|Grip 96 g, from 32 crossings"
  }
}

test "away from the edge, a pucker can still be held" {
  set_time_limit(120s)
  start = way_out(laptop, :left).0
  tab = open_window(laptop)
  take_hold(tab, start)
  point(tab, start - Vector { x: 5.0 * laptop.camera().scale }, time: 10s)
  expect text_of(tab, "#strain, #grip") == "Gathering|Grip 216 g, from 72 crossings"
}

test "coming back from the edge, or letting go, stops a thread that's partway out" {
  set_time_limit(120s)
  (start, finish) = way_out(phone, :left)
  tab = open_window(phone)
  take_hold(tab, start)
  point(tab, finish)
  expect becomes_true(10s, () => grams(tab, "#grip") < 70)
  grip = text_of(tab, "#grip")
  expect grams(tab, "#grip") > 0
  if each("come back", "let go") == "come back" {
    point(tab, phone.at(1, 6), time: 5s)
    expect text_of(tab, "#grip") == grip
  }

  tab.pointer_up()
  wait(3s)

  // The pucker has moved the crossings, so this feels along the row for the weft.
  var grips = List<Text>()
  for step in 0..8 {
    point(tab, phone.between(1.0 + F64(step) / 2.0, 6.0))
    grips.push(text_of(tab, "#grip"))
  }

  expect grips.has(grip)
}
