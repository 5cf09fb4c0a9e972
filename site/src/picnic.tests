import ./ball_yarn { ball_yarn }
import ./loose_yarn { loose_yarn }
import ./plaid { Dye }
import ./scenes {
  Deeds, Step, carry_out, could_be, give_input, rest, smooth_flat, stroke, take_step,
}
import ./stitches { stitches }
import ./yarn { Piece }

test "whatever the hand does, only a pinch or a needle changes the weave, and it all comes to rest" (
  steps: List<Step>,
) {
  set_time_limit(120s)
  var picnic = Picnic(:hamper, 8, 6, :pinch)
  for step in steps {
    before = copy picnic.blanket.weave
    take_step(edit picnic, step)
    expect picnic.gesture is :pinching(_) | :darning(_) or picnic.blanket.weave == before
    pieces = picture_of(picnic)
    expect pieces.all(piece => piece.from.length() < 100.0 and piece.to.length() < 100.0)
  }

  rest(edit picnic)
}

test "pulling out every weft frees the warps too, and leaves only the ball" {
  var picnic = Picnic(:hamper, 8, 6, :pinch)
  for weft in 8..14 {
    // Weft 10 has the fresh blanket's loop in place of a fringe.
    picnic.move_hand(copy picnic.blanket.strands[weft].beads[if weft == 10 { 8 } else { 0 }])
    picnic.press()
    expect picnic.pinch()?.id == weft
    picnic.move_hand(Vector { x: -40.0 })
    for _ in 0..30 { _ = picnic.tick() }
    rest(edit picnic)
  }

  expect picnic.blanket.weave.free_count() == 14 and picnic.blanket.ball.layers.size == 14
  expect stitches(picnic.blanket, none).is_empty() and loose_yarn(picnic.blanket, none).is_empty()
}

fn picture_of(picnic: Picnic) -> List<Piece> {
  (blanket, pinch) = (picnic.blanket, picnic.pinch())
  stitches(blanket, pinch) + loose_yarn(blanket, pinch) + ball_yarn(blanket.ball)
}

// Yarn that's settling may creep by a fraction of a pixel.
fn looks_the_same(a: Piece, b: Piece) -> Bool {
  a.color == b.color and a.from.distance_to(b.from) < 0.05 and a.to.distance_to(b.to) < 0.05
}

// The page paints only after a tick that says something moved.
test "what was last painted is never out of date" (steps: List<Step>) {
  set_time_limit(120s)
  var picnic = Picnic(:hamper, 8, 6, :pinch)
  var painted = picture_of(picnic)
  for step in steps {
    give_input(edit picnic, step)
    for _ in 0..15 {
      if picnic.tick() { painted = picture_of(picnic) }
    }

    now = picture_of(picnic)
    expect now.size == painted.size
    for i, piece in now { expect looks_the_same(piece, painted[i]) }
  }
}

test "whatever is pulled out and darned, choosing Darn is painted, and it all comes to rest" (
  deeds: Deeds,
) {
  set_time_limit(120s)
  var picnic = Picnic(:hamper, 8, 6, :pinch)
  for deed in deeds { carry_out(edit picnic, deed) }
  picnic.lift()
  painted = picture_of(picnic)
  picnic.choose_tool(:darn)
  expect picture_of(picnic) == painted or picnic.tick()
  rest(edit picnic)
  expect picture_of(picnic).all(piece => piece.from.length() < 300.0 and piece.to.length() < 300.0)
}

test "the ball shows the dyes of the threads that went onto it, with the last on top" {
  var picnic = Picnic(:hamper, 24, 12, :pinch)
  for (id, dye) in [(4, Dye.navy), (1, Dye.gold), (7, Dye.scarlet)] {
    tip = copy picnic.blanket.strands[id].beads[0]
    stroke(edit picnic, :pinch, tip, tip - Vector { y: 50.0 })
    rest(edit picnic)
    top = ball_yarn(picnic.blanket.ball).last() else panic("there's yarn on the ball")
    expect could_be(top.color, dye, washes: (0, 12))
  }

  expect picnic.blanket.ball.layers == [:navy, :gold, :scarlet]
}

test "smoothing puts a frayed edge back, but not the twist in its ends, or a loop" {
  set_time_limit(120s)
  var picnic = Picnic(:hamper, 72, 42, :pinch)
  (warp, looped) = (14, 72 + 20)
  loops = picnic.blanket.weave.threads[looped].loops()
  stroke(edit picnic, :fray, Vector { x: 8.0, y: -3.0 }, Vector { x: 20.0, y: -3.0 })
  untwisted = picnic.blanket.strands[warp].fray_of(:head)
  expect untwisted > 0.5 and picnic.blanket.surface.spots[warp].at.y < -0.5
  smooth_flat(edit picnic)
  expect picnic.blanket.surface.spots[warp].at.distance_to(Vector { x: 14.0 }) < 0.1
  expect picnic.blanket.strands[warp].fray_of(:head) == untwisted
  expect loops.size == 1 and picnic.blanket.weave.threads[looped].loops() == loops
}

test "the gauge never says that a thread is sliding under a pull that's within its grip" {
  var picnic = Picnic(:hamper, 24, 12, :pinch)
  picnic.move_hand(copy picnic.blanket.strands[26].beads[0])
  picnic.press()
  var sliding_ticks = 0
  for tick in 0..200 {
    picnic.move_hand(Vector { x: -5.0 - F64(tick) / 15.0, y: 2.0 })
    _ = picnic.tick()
    readout = picnic.readout(26)
    if readout.strain == :sliding { sliding_ticks += 1 }
    expect (readout.strain == :sliding) == (readout.pull > readout.grip)
  }

  expect 0 < sliding_ticks < 200
}

// Each of a loop's two legs adds 20 g for each width that it's drawn. These wobbles are too small
// to start the fingers winding.
test "however the blanket was left, a pinch pulls only as hard as the hand has moved since" (
  steps: List<Step>,
  grabs: List<(u8, u8, i8)>,
) {
  set_time_limit(120s)
  var picnic = Picnic(:hamper, 8, 6, :pinch)
  for step in steps { take_step(edit picnic, step) }
  picnic.choose_tool(:pinch)
  for (thread, bead, wobble) in grabs {
    beads = picnic.blanket.strands[thread % 14].beads
    at = copy beads[Int(bead) % beads.size]
    picnic.move_hand(at)
    picnic.press()
    id = picnic.pinch()?.id else continue
    for moved in [0.0, F64(wobble) / 128.0] {
      before = copy picnic.blanket.weave
      picnic.move_hand(at + Vector.from_angle(F64(bead)) * moved)
      for _ in 0..8 {
        _ = picnic.tick()
        expect F64(picnic.readout(id).pull) <= 40.0 * moved.abs() + 1e-6
      }

      expect moved != 0.0 or picnic.blanket.weave == before
    }
  }
}

// The warp has to span the gap, where it lies stretched over more than six widths.
test "taking hold of a thread beside a parted gap doesn't slide it" {
  var picnic = Picnic(:hamper, 40, 28, :pinch)
  stroke(edit picnic, :part, Vector { x: 24.5, y: 16.5 }, Vector { x: 24.5, y: 16.5 })
  before = copy picnic.blanket.weave
  at = copy picnic.blanket.surface.point(before.threads[25], 16)
  stroke(edit picnic, :pinch, at, at)
  expect picnic.pinch()?.id == 25
  expect picnic.blanket.weave.threads[25] == before.threads[25]
  expect picnic.readout(25).strain == :slack
}

test "picking up a long end doesn't wind its thread out, until it's pulled" {
  var picnic = Picnic(:hamper, 40, 16, :pinch)
  tip = copy picnic.blanket.strands[45].beads[0]
  stroke(edit picnic, :pinch, tip, tip - Vector { x: 20.0 }, ticks: 0)
  rest(edit picnic)
  grip = picnic.blanket.weave.grip(45)
  at = copy picnic.blanket.strands[45].beads[0]
  expect grip > 0 and at.x < -16.0

  // A hand is never quite still.
  stroke(edit picnic, :pinch, at, at - Vector { x: 0.3 }, ticks: 200)
  expect picnic.pinch()?.id == 45 and picnic.blanket.weave.grip(45) == grip
  stroke(edit picnic, :pinch, at, at - Vector { x: 3.0 }, ticks: 200)
  expect picnic.blanket.weave.threads[45].is_free()
}
