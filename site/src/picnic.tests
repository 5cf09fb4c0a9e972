import ./ball_yarn { ball_yarn }
import ./loose_yarn { loose_yarn }
import ./scenes { Step, take_step }
import ./stitches { stitches }

fn comes_to_rest(edit picnic: Picnic) -> Bool {
  picnic.lift()
  for _ in 0..600 {
    if not picnic.tick() { return true }
  }

  false
}

test "whatever the hand does, only a pinch changes the weave, and it all comes to rest" (
  steps: List<Step>,
) {
  set_time_limit(120s)
  var picnic = Picnic(:hamper, 8, 6, :pinch)
  for step in steps {
    before = copy picnic.blanket.weave
    take_step(edit picnic, step)
    expect picnic.pinch() is not none or picnic.blanket.weave == before
    blanket = picnic.blanket
    pieces = stitches(blanket) + loose_yarn(blanket, picnic.pinch()) + ball_yarn(blanket.ball)
    expect pieces.all(piece => piece.from.length() < 100.0 and piece.to.length() < 100.0)
  }

  expect comes_to_rest(edit picnic)
}

test "pulling out every weft frees the warps too, and leaves only the ball" {
  var picnic = Picnic(:hamper, 8, 6, :pinch)
  for weft in 8..14 {
    // Weft 10 has the fresh blanket's loop in place of a fringe.
    picnic.move_hand(copy picnic.blanket.strands[weft].beads[if weft == 10 { 8 } else { 0 }])
    picnic.press()
    expect picnic.pinch()?.id == weft
    picnic.move_hand(Vector { x: -40.0 })
    for _ in 0..30 { _ = picnic.tick() }
    expect comes_to_rest(edit picnic)
  }

  expect picnic.blanket.weave.free_count() == 14 and picnic.blanket.ball.layers.size == 14
  expect stitches(picnic.blanket).is_empty() and loose_yarn(picnic.blanket, none).is_empty()
}
