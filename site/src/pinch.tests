// The proofs take the force as `legs` and `force_of` give it, so these work it out by hand.
import ./surface { Surface }

// A weft along y = 1, with beads 5 to 12 woven in at x = 0 to 7.
fn weft() -> Thread { Thread(:weft, 1, :gold, 8, 5) }

fn grams(thread: Thread, head_bead: Int, tail_bead: Int, x: F64, y: F64) -> Int {
  start = Vector { x: F64(head_bead - 5), y: 1.0 }
  pinch = Pinch { id: 0, head_bead, tail_bead, at: Vector { x, y }, start }
  force_of(pinch.legs(thread, Strand(thread, Surface(8, 3), 0)))
}

// From bead 1 there are 4 widths of yarn to the cloth, and the fingers have 1 more of play.
test "an end pulls with 20 g for each width that it's stretched, in any direction" {
  expect grams(weft(), 0, 1, -2.0, 1.0) == 0 and grams(weft(), 0, 1, -5.0, 1.0) == 0
  expect grams(weft(), 0, 1, -7.5, 1.0) == 50
  expect grams(weft(), 0, 1, -6.0, 9.0) == 100
  expect grams(weft(), 16, 17, 13.0, 9.0) == 100
}

test "a pinched stitch pulls with both legs together" {
  // The legs go to x = 2 and x = 3, so they're 3 and 3.16 long.
  expect grams(weft(), 7, 8, 2.0, 4.0) == 40 + 43
  expect grams(weft(), 7, 8, 2.5, 1.0) == 0
}

test "a slack leg takes nothing off a taut one, and yarn that has slid out eases the pull" {
  var thread = weft()
  for _ in 0..4 { thread.slide(3, :tail) }
  expect grams(thread, 7, 8, 2.0, 4.0) == 40
  thread.slide(3, :head)
  expect grams(thread, 7, 8, 2.0, 4.0) == 20
}

test "a free thread can't be pulled against anything" {
  var thread = weft()
  thread.keep_only(3, 3)
  expect grams(thread, 7, 8, 90.0, 90.0) == 0
}

test "only the stretch that the fingers have added counts" {
  strand = Strand(weft(), Surface(8, 3), 0)
  start = Vector { x: 2.0, y: 4.0 }
  var pinch = Pinch { id: 0, head_bead: 7, tail_bead: 8, at: start, start }
  expect force_of(pinch.legs(weft(), strand)) == 0
  pinch.at.y += 0.5
  expect force_of(pinch.legs(weft(), strand)) == 10 + 10
}
