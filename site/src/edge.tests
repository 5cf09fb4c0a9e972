// Pulls that reach the window's edge, first on the page and then without it.
import test_tabs { BrowserTab, becomes_true, css, wait }
import ./grid { Grid, laptop, phone }
import ./helpers { open_window, point, take_hold }
import ./picnic { Picnic }
import ./plaid { Axis }
import ./readings { grams, pulled_count, text_of }
import ./scenes { Step, stroke, take_step }
import ./thread { Side }
import ./vector { Vector }

table Edge | axis: Axis | side: Side | arrow: Str {
  left     | :weft      | :head      | "left"
  right    | :weft      | :tail      | "right"
  top      | :warp      | :head      | "up"
  bottom   | :warp      | :tail      | "down"
}

// The pixel at the middle of the sixth thread's fringe, and the one straight out from it that's
// `margin` short of the window's edge.
fn way_out(grid: Grid, edge: Edge, margin: F64 = 10.0) -> (Vector, Vector) {
  beads = grid.fresh_yarn()[if edge.axis == :warp { grid.warp(6) } else { grid.weft(6) }]
  start = copy beads[if edge.side == :head { 2 } else { beads.size - 3 }]
  finish = match edge {
    :left => Vector { ..start, x: margin }
    :right => Vector { ..start, x: F64(grid.width) - margin }
    :top => Vector { ..start, y: margin }
    :bottom => Vector { ..start, y: F64(grid.height) - margin }
  }

  (start, finish)
}

// On the way, this checks that the gauge shows a winning pull whenever the thread is sliding.
fn comes_out(tab: BrowserTab) -> Bool {
  becomes_true(10s, () => {
    if text_of(tab, "#strain") == "Sliding" { expect grams(tab, "#pull") > grams(tab, "#grip") }
    pulled_count(tab) == 1
  })
}

test "a fringe that's drawn straight to the edge of the window and held there comes right out"
    with test_tabs {
  set_time_limit(600s)
  (width, height) =
    each((390, 800), (800, 390), (820, 1100), (1280, 800), (1440, 780), (1920, 1000))
  grid = Grid(width, height)
  (start, finish) = way_out(grid, each(Edge.all))
  tab = open_window(grid)
  take_hold(tab, start)
  point(tab, finish, time: 0s)
  expect comes_out(tab)
}

// A test's pointer can't leave the window, so a hand that's beyond it is tried further down.
test "a mouse or a finger goes on pulling anywhere in the last 20 pixels" with test_tabs {
  set_time_limit(240s)
  (edge, margin) = each((Edge.top, 20.0), (Edge.bottom, 20.0), (Edge.left, 1.0), (Edge.right, 1.0))
  (start, finish) = way_out(phone, edge, margin: margin)
  tab = open_window(phone)
  if each("mouse", "finger") == "mouse" {
    take_hold(tab, start)
    point(tab, finish, time: 0s)
  } else {
    tab.finger_down(css("#hand"), start.x, start.y)
    tab.finger_move(css("#hand"), finish.x, finish.y)
  }

  expect comes_out(tab)
}

// With Shift, a step is longer than the edge is wide.
test "the keyboard reaches every edge and pulls there, with steps of either size" with test_tabs {
  set_time_limit(240s)
  (edge, shift) = (each(Edge.all), each("", "shift+"))
  grid = Grid(800, 390)
  tab = open_window(grid)
  point(tab, way_out(grid, edge).0)
  tab.press("tab")
  tab.press("space")
  for _ in 0..16 { tab.press("{shift}{edge.arrow}") }
  expect comes_out(tab)
}

test "with the keyboard alone, the gauge goes from gathering to sliding to free" with test_tabs {
  set_time_limit(120s)
  tab = open_window(phone)
  tab.press("tab")

  // The hand starts at the loop, which is over column 13.
  for _ in 0..4 { tab.press("shift+left") }
  tab.press("space")
  for _ in 0..8 { tab.press("left") }
  var strains = List<Text>()
  for _ in 0..100 {
    wait(100ms)
    strain = text_of(tab, "#strain")
    if strains.last() != strain { strains.push(strain) }
  }

  expect strains == ["Gathering", "Sliding", "Free"] and text_of(tab, "#thread").ends_with("weft")
}

test "just taking hold of a fringe at the edge does nothing" with test_tabs {
  set_time_limit(120s)
  tip = phone.fresh_yarn()[phone.weft(6)][0]
  expect tip.x < 20.0
  tab = open_window(phone)
  take_hold(tab, tip)
  expect not becomes_true(10s, () => text_of(tab, "#pull") != "Pull 0 g")
  expect text_of(tab, "#strain, #grip") == "Slack|Grip 96 g, from 32 crossings"
}

test "on a phone, a slip along the edge leaves a thread in, but a move outward or a long one doesn't"
    with test_tabs {
  set_time_limit(240s)
  (x, y, is_pulled) =
    each((17.0, 198.0, false), (17.0, 218.0, false), (7.0, 208.0, true), (17.0, 158.0, true))
  tab = open_window(phone)
  tab.finger_down(css("#hand"), 17.0, 208.0)
  wait(200ms)
  expect text_of(tab, "#thread") == "Gold weft"
  tab.finger_move(css("#hand"), x, y)
  expect comes_out(tab) == is_pulled
  if not is_pulled {
    expect text_of(tab, "header p, #grip")
      == "0 of 84 threads pulled out|Grip 96 g, from 32 crossings"
  }
}

test "away from the edge, a pucker can still be held" with test_tabs {
  set_time_limit(120s)
  start = way_out(laptop, :left).0
  tab = open_window(laptop)
  take_hold(tab, start)
  point(tab, start - Vector { x: 5.0 * laptop.camera().scale }, time: 10s)
  expect text_of(tab, "#strain, #grip") == "Gathering|Grip 216 g, from 72 crossings"
}

test "coming back from the edge, or letting go, stops a thread that's partway out" with test_tabs {
  set_time_limit(120s)
  (start, finish) = way_out(phone, :left)
  tab = open_window(phone)
  take_hold(tab, start)
  point(tab, finish)
  expect becomes_true(10s, () => grams(tab, "#grip") < 70)
  grip = text_of(tab, "#grip")
  expect grams(tab, "#grip") > 0
  if each("come back", "let go") == "come back" {
    point(tab, phone.at(1, 6), time: 5s)
    expect text_of(tab, "#grip") == grip
  }

  tab.pointer_up()
  wait(3s)

  // The pucker has moved the crossings, so this feels along the row for the weft.
  var grips = List<Text>()
  for step in 0..8 {
    point(tab, phone.between(1.0 + F64(step) / 2.0, 6.0))
    grips.push(text_of(tab, "#grip"))
  }

  expect grips.has(grip)
}

// Holds the pinch for up to ten seconds, and returns whether its thread has come free. The gauge
// has to show a winning pull in every tick that moves it.
fn comes_free(edit picnic: Picnic) -> Bool {
  id = picnic.pinch()?.id else panic("a thread is held")
  for _ in 0..600 {
    (before, grip) = (copy picnic.blanket.weave.threads[id], picnic.readout(id).grip)
    if before.is_free() { return true }
    _ = picnic.tick()

    // A tick can slide two beads, and the gauge shows the second, which had one crossing less.
    expect picnic.blanket.weave.threads[id] == before
      or picnic.readout(id).pull > max(grip - 3, picnic.readout(id).grip)
  }

  false
}

test "in any window, any fringe that's held at the edge or beyond it comes out in ten seconds" (
  extra_width: u8,
  extra_height: u8,
  choice: u8,
  is_head: Bool,
  beyond: u8,
) {
  set_time_limit(240s)
  grid = Grid(320 + 8 * Int(extra_width), 320 + 5 * Int(extra_height))
  (columns, rows, camera) = (grid.columns, grid.rows, grid.camera())
  var picnic = Picnic(:hamper, columns, rows, :pinch)
  thread = copy picnic.blanket.weave.threads[choice % (columns + rows)]
  end = thread.ends()[if is_head { 0 } else { 1 }]
  var at = picnic.blanket.surface.point(thread, end.slot) + end.outward
  picnic.move_hand(at)
  picnic.press()
  while not camera.screen.is_at_edge(camera.to_screen(at)) { at += end.outward * 0.1 }
  at += end.outward * (F64(beyond) / 10.0)
  picnic.move_hand(at, is_at_edge: camera.screen.is_at_edge(camera.to_screen(at)))
  expect comes_free(edit picnic)
  expect picnic.blanket.weave.free_count() == 1
}

test "however the blanket was left, a thread that's drawn out to the edge comes free" (
  steps: List<Step>,
  column: u8,
  row: u8,
) {
  set_time_limit(120s)
  var picnic = Picnic(:hamper, 24, 6, :pinch)
  for step in steps { take_step(edit picnic, step) }
  at = copy picnic.blanket.surface.spots[Int(row % 6) * 24 + column % 24].at
  stroke(edit picnic, :pinch, at, at, ticks: 0)
  pinch = picnic.pinch() else return
  (thread, strand) = (picnic.blanket.weave.threads[pinch.id], picnic.blanket.strands[pinch.id])
  leg = pinch.legs(thread, strand).first() else return
  outward = (at - strand.beads[thread.seats[leg.slot]]).unit()
  picnic.move_hand(at + outward * 1.5, is_at_edge: true)
  expect comes_free(edit picnic)
}

// Takes a weft of 32 crossings by its fringe, in a window whose edge is right there.
fn holding_at_edge() -> (Picnic, Vector) {
  var picnic = Picnic(:hamper, 32, 12, :pinch)
  start = copy picnic.blanket.strands[32 + 2].beads[1]
  picnic.move_hand(start, is_at_edge: true)
  picnic.press()
  (picnic, start)
}

test "the edge pulls only on a thread that has been drawn out by a width" {
  set_time_limit(120s)
  (drawn, is_pulled) = each((1.0, true), (0.95, false), (0.0, false), (-1.5, false))
  var (picnic, start) = holding_at_edge()
  picnic.move_hand(start - Vector { x: drawn }, is_at_edge: true)
  expect comes_free(edit picnic) == is_pulled
}

test "whichever way the hand moves, the edge pulls only once that's half a width farther out too" (
  choice: u8,
  is_head: Bool,
  depth: u8,
  x: i8,
  y: i8,
) {
  set_time_limit(240s)
  var picnic = Picnic(:hamper, 24, 24, :pinch)
  end = picnic.blanket.weave.threads[choice % 48].ends()[if is_head { 0 } else { 1 }]
  picnic.move_hand(
    picnic.blanket.strands[choice % 48].beads[end.root] + end.outward * F64(1 + depth % 5)
  )
  picnic.press()
  pinch = picnic.pinch() else panic("there's a fringe there")
  entry = picnic.blanket.weave.threads[pinch.id].end_on(end.side).root
  root = copy picnic.blanket.strands[pinch.id].beads[entry]
  to = pinch.start + Vector { x: F64(x), y: F64(y) } / 61.0
  farther = to.distance_to(root) - pinch.start.distance_to(root)

  // The cloth gives a little under a light pull, so this can't tell a move that's just too short.
  if 0.45 < farther < 0.5 { return }
  picnic.move_hand(to, is_at_edge: true)
  expect comes_free(edit picnic) == (to.distance_to(pinch.start) >= 1.0 and farther >= 0.5)
}

test "at the edge the pull climbs and the cloth gathers, and coming back gives that pull up" {
  set_time_limit(120s)
  var (picnic, start) = holding_at_edge()
  var pulls = List<Int>(), far_ends = List<F64>()
  for is_at_edge in [false, true, true, false, true] {
    picnic.move_hand(start - Vector { x: 1.5 }, is_at_edge: is_at_edge)
    for _ in 0..20 { _ = picnic.tick() }
    pulls.push(picnic.readout(34).pull)
    far_ends.push(picnic.blanket.surface.point(picnic.blanket.weave.threads[34], 31).x)
  }

  expect pulls[0] < pulls[1] < pulls[2] and far_ends[0] > far_ends[1] > far_ends[2]

  // By itself, the hand's 1.5 widths can pull with 30 g.
  expect pulls[3] <= 30 < pulls[1] and pulls[4] < pulls[2]
}

test "a pull at the edge doesn't stall when the cloth has come right up to the fingers" {
  var picnic = Picnic(:hamper, 24, 6, :pinch)
  stroke(edit picnic, :pinch, Vector { y: 2.0 }, Vector { y: 2.0 })
  picnic.move_hand(Vector { x: 1.5, y: 2.0 }, is_at_edge: true)
  expect comes_free(edit picnic)
}

test "going back to where it took hold stops the hand pulling, even if that's at the edge too" {
  var (picnic, start) = holding_at_edge()
  picnic.move_hand(start - Vector { x: 1.5 }, is_at_edge: true)
  for _ in 0..90 { _ = picnic.tick() }
  grip = picnic.readout(34).grip
  picnic.move_hand(start, is_at_edge: true)
  for _ in 0..90 { _ = picnic.tick() }
  expect 0 < grip < 96 and picnic.readout(34).grip == grip
}
