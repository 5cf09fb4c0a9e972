import ./picking { pinch_at }
import ./picnic { Picnic }
import ./scenes { expect_stillness, pull_out, stroke, without }

// Row 3 is thread 23. Its 20 crossings grip with 60 g, which is three threads' widths of stretch.
fn sample() -> Blanket { Blanket(:hamper, 20, 8) }

const weft = 23

fn take_hold(blanket: Blanket, at: Vector) -> Pinch {
  pinch_at(blanket, at) else panic("there's a thread there")
}

// Holds the fingers at one place, and returns how many beads slid.
fn hold(edit blanket: Blanket, edit pinch: Pinch, at: Vector, ticks: Int) -> Int {
  pinch.at = at
  var slid = 0
  for _ in 0..ticks {
    slid += blanket.tug(edit pinch)
    _ = blanket.settle(held: pinch)
  }

  slid
}

test "a pinch takes the thread that's on top, and nothing from bare grass" {
  expect take_hold(sample(), Vector { x: 7.2, y: 3.1 }).id == weft
  expect take_hold(sample(), Vector { x: 9.2, y: 3.1 }).id == 9
  expect pinch_at(sample(), Vector { x: -9.0, y: 3.0 }) is none
}

test "a pinch in a run takes the thread that's left there" {
  var blanket = sample()
  var pinch = take_hold(blanket, Vector { x: 7.0, y: 3.0 })
  _ = hold(edit blanket, edit pinch, Vector { x: 8.5, y: 40.0 }, 60)
  blanket.let_go(pinch)
  settle_fully(edit blanket)
  for warp in 0..20 {
    at = blanket.surface.point(blanket.weave.threads[warp], 3)
    held = take_hold(blanket, at)
    expect held.id == warp and held.head_bead == fringe + 3
  }
}

test "a loop that's pulled to one side draws yarn from the leg that's taut" {
  var blanket = sample()
  var pinch = take_hold(blanket, Vector { x: 8.0, y: 3.0 })
  pinch.at = Vector { x: 13.0, y: 3.0 }

  // The head's leg is stretched by 4 and the tail's by 3, so the head's gives first.
  expect blanket.slide(edit pinch)
  expect blanket.weave.threads[weft].seats[7..11] == [11, 12, 14, 15]
}

test "a gentle pull never slides a thread, however long it lasts" {
  var blanket = sample()
  var pinch = take_hold(blanket, blanket.strands[weft].beads[1])
  expect hold(edit blanket, edit pinch, Vector { x: -6.5, y: 3.0 }, 200) == 0
  expect 20 < pinch.force <= 60
  expect blanket.weave == sample().weave
}

test "a firmer pull slides it only until the pull no longer beats the grip" {
  var blanket = sample()
  var pinch = take_hold(blanket, blanket.strands[weft].beads[1])

  // The fingers move slowly, so that the cloth has time to give before the thread does.
  var slid = 0
  for step in 0..=75 {
    slid += hold(edit blanket, edit pinch, Vector { x: -4.0 - F64(step) / 10.0, y: 3.0 }, 5)
  }

  expect 3 <= slid <= 4
  expect 40 < pinch.force <= 60
}

test "a loop is drawn from both edges, and a long pull winds the whole thread out" {
  var blanket = sample()
  var pinch = take_hold(blanket, Vector { x: 8.0, y: 3.0 })
  _ = hold(edit blanket, edit pinch, Vector { x: 8.5, y: 14.0 }, 60)
  expect blanket.weave.threads[weft].first > 0 and blanket.weave.threads[weft].end < 20
  expect not blanket.weave.threads[weft].is_free()
  _ = hold(edit blanket, edit pinch, Vector { x: 8.5, y: 20.0 }, 120)
  expect blanket.weave.threads[weft].is_free() and blanket.weave.free_count() == 1
}

test "wherever the fingers go, a thread slides only under a pull that beats its grip" (
  start: (u8, u8),
  path: List<(i8, i8)>,
) {
  var blanket = Blanket(:hamper, 6, 5)
  var pinch = take_hold(blanket, Vector { x: F64(start.0 % 12) - 3.0, y: F64(start.1 % 5) })
  for (x, y) in path {
    pinch.at = Vector { x: F64(x), y: F64(y) } / 8.0
    before = copy blanket.weave
    force = force_of(pinch.legs(before.threads[pinch.id], blanket.strands[pinch.id]))
    _ = hold(edit blanket, edit pinch, copy pinch.at, 1)
    expect (blanket.weave != before) == (force > before.grip(pinch.id))
  }
}

fn span_of_row(blanket: Blanket, row: Int) -> F64 {
  thread = blanket.weave.threads[20 + row]
  blanket.surface.point(thread, 19).x - blanket.surface.point(thread, 0).x
}

fn darkest(blanket: Blanket) -> F64 {
  blanket.surface.spots.map(spot => spot.light).min() else panic("there are spots")
}

fn settle_fully(edit blanket: Blanket) { expect_stillness(300, () => blanket.settle()) }

test "a held thread gathers the cloth along itself into folds, and some of that stays" {
  var blanket = sample()
  var pinch = take_hold(blanket, blanket.strands[weft].beads[1])
  expect span_of_row(blanket, 3) == 19.0 and darkest(blanket) > 0.9
  for step in 0..=35 {
    expect hold(edit blanket, edit pinch, Vector { x: -4.0 - F64(step) / 10.0, y: 3.0 }, 5) == 0
  }

  // The yarn is stretched by a little over 2, and about half of that goes to tug the near edge out.
  gathered = span_of_row(blanket, 3)
  expect gathered < 18.2 and gathered < span_of_row(blanket, 7) and darkest(blanket) < 0.75
  blanket.let_go(pinch)
  settle_fully(edit blanket)
  expect gathered < span_of_row(blanket, 3) < 18.8
}

test "the cloth spreads out again once the thread is out" {
  var blanket = sample()
  var pinch = take_hold(blanket, Vector { x: 8.0, y: 3.0 })
  _ = hold(edit blanket, edit pinch, Vector { x: 8.5, y: 40.0 }, 60)
  blanket.let_go(pinch)
  settle_fully(edit blanket)
  expect span_of_row(blanket, 2).is_near(19.0, 0.5)
}

test "a free thread stays in the hand, and is wound onto the ball once it's put down" {
  var blanket = sample()
  var pinch = take_hold(blanket, Vector { x: 8.0, y: 3.0 })
  _ = hold(edit blanket, edit pinch, Vector { x: 8.5, y: 40.0 }, 200)
  expect blanket.weave.threads[weft].is_free() and blanket.ball.layers.is_empty()
  blanket.let_go(pinch)
  settle_fully(edit blanket)
  expect blanket.ball.wound(weft) == 30 and blanket.ball.layers == [:cream]
  expect pinch_at(blanket, blanket.ball.center) is none
}

test "a palm flattens the puckers and straightens the fringe, but moves no thread in the weave" {
  var blanket = sample()
  var pinch = take_hold(blanket, blanket.strands[weft].beads[1])
  _ = hold(edit blanket, edit pinch, Vector { x: -16.0, y: 9.0 }, 30)
  blanket.let_go(pinch)
  settle_fully(edit blanket)
  expect darkest(blanket) < 0.8
  pulled = copy blanket.weave

  // The pulled end is 21 beads long, so the palm has to go that far past the edge to reach its tip.
  for step in 0..200 {
    blanket.smooth(Vector { x: 25.0 - F64(step) / 4.0, y: 4.0 }, 7.0)
    _ = blanket.settle()
  }

  settle_fully(edit blanket)
  expect darkest(blanket) > 0.9 and span_of_row(blanket, 3).is_near(19.0, 0.05)
  expect blanket.strands[weft].beads[0].y.is_near(3.0, 1.0) and blanket.weave == pulled
}

test "rubbing frays the ends that it touches and loosens the edge there, but slides nothing" {
  var blanket = sample()
  for step in 0..60 {
    at = Vector { x: -3.0, y: 2.0 + F64(step % 2) }
    blanket.fray(Nail { at, stroke: Vector { y: 1.0 - 2.0 * F64(step % 2) }, radius: 3.0 })
    _ = blanket.settle()
  }

  expect blanket.strands[weft].fray_of(:head) == 1.0 and blanket.strands[weft].fray_of(:tail) == 0.0
  expect blanket.strands[27].fray_of(:head) == 0.0
  expect span_of_row(blanket, 3).is_near(20.3, 0.01) and blanket.weave == sample().weave
}

test "the next weft can still be pinched when taking out the first has lengthened the fringe" {
  var blanket = sample()
  var pinch = take_hold(blanket, Vector { x: 10.0 })
  _ = hold(edit blanket, edit pinch, Vector { x: 10.0, y: -40.0 }, 60)
  blanket.let_go(pinch)
  settle_fully(edit blanket)
  expect take_hold(blanket, blanket.surface.point(blanket.weave.threads[21], 9)).id == 21
}

test "the bare yarn across a parted gap can be pinched" {
  var blanket = Blanket(:hamper, 24, 20)
  for _ in 0..20 { blanket.part(Vector { x: 11.5, y: 9.5 }) }
  settle_fully(edit blanket)

  // These are the threads along the gap's top, and down its right side.
  expect pinch_at(blanket, Vector { x: 11.5, y: 6.3 })?.id == 24 + 9
  expect pinch_at(blanket, Vector { x: 14.7, y: 9.5 })?.id == 12
}

test "winding up gives the same ball as waiting does, however far a thread had got" {
  var picnic = Picnic(:hamper, 40, 8, :pinch)
  pull_out(edit picnic, 43, distance: 60.0)
  var blanket = copy picnic.blanket
  var waited = copy blanket
  settle_fully(edit waited)
  wound = each(0, 10, 40, 50)
  while blanket.ball.wound(43) < wound { _ = blanket.settle() }
  blanket.wind_up()
  expect blanket.ball.layers == [:cream, :cream] and blanket.spares(:weft, :cream) == [43]
  expect blanket.ball.radius() == waited.ball.radius() and blanket.spares(:warp, :cream) == []
}

// Rows 1 and 3 are scarlet and cream.
test "darning takes a thread off the ball, which shrinks and loses its dye" {
  var blanket = copy without([21, weft], columns: 20, rows: 8).blanket
  blanket.wind_up()
  radius = blanket.ball.radius()
  blanket.darn(21, 0, :tail, :cream)
  expect blanket.ball.layers == [:scarlet] and blanket.ball.radius() < radius
  expect blanket.spares(:weft, :scarlet) == [weft] and blanket.spares(:weft, :cream) == []
  blanket.darn(weft, 19, :head, :scarlet)
  expect blanket.ball.layers == [] and blanket.weave.free_count() == 0
}

test "darning ties the cloth together just as tying all of it afresh would" {
  var blanket = copy without([20, 4, 5], columns: 20, rows: 8).blanket
  blanket.wind_up()
  for (id, slot) in [(20, 2), (20, 3), (20, 6), (4, 7), (4, 6), (5, 0), (5, 1)] {
    blanket.darn(id, slot, :tail, blanket.weave.fresh_dye(id))
    var afresh = copy blanket.drape
    afresh.retie(blanket.weave)
    expect blanket.drape == afresh
  }
}

test "a darned thread is unfrayed, and once it's finished it lies as the loom's did" {
  // The loop has taken the fringe of `weft`, so this frays the other cream one.
  var picnic = Picnic(:hamper, 20, 8, :pinch)
  (fresh, id) = (copy picnic.blanket, weft + 1)
  stroke(edit picnic, :fray, Vector { x: -2.0, y: 4.0 }, Vector { x: -4.0, y: 4.0 })
  expect picnic.blanket.strands[id].fray_of(:head) > 0.5
  pull_out(edit picnic, id)
  var blanket = copy picnic.blanket
  blanket.wind_up()
  for _ in 0..100 {
    blanket.smooth(Vector { x: 10.0, y: 4.0 }, 20.0)
    _ = blanket.settle()
  }

  side = each(Side.all)
  for count in 0..20 {
    blanket.darn(id, if side == :tail { count } else { 19 - count }, side, :cream)
    for _ in 0..2 { _ = blanket.settle() }
  }

  blanket.finish_darn(id, side)
  settle_fully(edit blanket)
  expect blanket.weave == fresh.weave and blanket.strands[id].fray_of(:head) == 0.0
  for bead, at in fresh.strands[id].beads {
    expect blanket.strands[id].beads[bead].distance_to(at) < 0.05
  }
}
