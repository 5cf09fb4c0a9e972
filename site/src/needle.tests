import ./picnic { Picnic, Skein }
import ./plaid { Plaid }
import ./scenes { darn, draw_by, pull_out, rest, smooth_flat, stroke, take_thread, without }

// These blankets have 24 warps and 12 wefts. Their rows are navy at the top and the bottom, and
// row 6 is cream. The others that these tests use are scarlet.

fn span(picnic: Picnic, id: Size) -> (Int, Int) {
  thread = picnic.blanket.weave.threads[id]
  (thread.first, thread.end)
}

test "the needle starts from the nearer end, and keeps to its run and its pace wherever the hand goes" {
  set_time_limit(120s)
  (x, expected) = each((11.0, (0, 15)), (12.0, (9, 24)))
  var picnic = without([24 + 2, 24 + 8])
  smooth_flat(edit picnic)
  stroke(edit picnic, :darn, Vector { x, y: 2.0 }, Vector { x: 23.0 - x, y: 8.0 }, ticks: 10)
  expect span(picnic, 26) == expected and picnic.blanket.weave.threads[32].is_free()
  picnic.lift()
  for _ in 0..60 { _ = picnic.tick() }
  expect span(picnic, 26) == expected
}

test "the yarn that's still to go in lies ahead of the needle, and leaves the run in view" {
  var picnic = without([24 + 2])
  smooth_flat(edit picnic)
  darn(edit picnic, 3.0, 2.0, ticks: 24)
  for _ in 0..30 { _ = picnic.tick() }
  beads = picnic.blanket.strands[26].beads
  expect span(picnic, 26) == (0, 12) and beads[17..].all(bead => bead.x > 11.0)
  expect beads[21..].all(bead => 3.0 < bead.y < 7.0)
}

test "a thread stays on the ball until its first crossing" {
  var picnic = without([0, 1, 2, 24 + 2])
  darn(edit picnic, 6.0, 2.0, dye: :scarlet, ticks: 6)
  expect picnic.blanket.weave.free_count() == 4 and picnic.blanket.spares(:weft, :scarlet).size == 1
  darn(edit picnic, 6.0, 2.0, dye: :scarlet, ticks: 7)
  expect picnic.blanket.weave.free_count() == 3 and span(picnic, 26) == (3, 4)
}

test "the first dye is chosen until another is picked, and again once that has run out" {
  var picnic = without([24 + 2, 24 + 6, 11])
  picnic.choose_tool(:darn)
  expect picnic.skeins()
    == [Skein { dye: :scarlet, wefts: 1, warps: 0 }, Skein { dye: :cream, wefts: 1, warps: 1 }]
  expect picnic.chosen_dye() == :scarlet
  darn(edit picnic, 3.0, 2.0, dye: :cream)
  expect picnic.chosen_dye() == :cream
  darn(edit picnic, 11.0, 9.0)
  expect picnic.chosen_dye() == :scarlet

  // Cream's coming back doesn't make it the choice again.
  pull_out(edit picnic, 11)
  picnic.choose_tool(:darn)
  expect picnic.skeins().size == 2 and picnic.chosen_dye() == :scarlet
}

test "choosing Darn in the middle of a pull puts a free thread on the ball, from the fingers" {
  var picnic = without([24 + 2])
  _ = take_thread(edit picnic, 26)
  picnic.choose_tool(:darn)
  expect picnic.pinch() is none and picnic.skeins() == [Skein { dye: :scarlet, wefts: 1, warps: 0 }]
}

test "a short end is woven in by the threads that cross it, as far as it reaches" {
  var picnic = without([20, 21, 22, 23, 24 + 6])
  draw_by(edit picnic, 26, 7)
  smooth_flat(edit picnic)
  expect span(picnic, 26) == (0, 20) and picnic.blanket.weave.threads[26].end_on(:tail).length == 2

  // The warps go back first, and each takes in one more bead while there is one.
  for column in 20..24 {
    darn(edit picnic, F64(column), 9.0, dye: Plaid.hamper.dye_at(column, 24))
  }

  expect span(picnic, 26) == (0, 22)
  darn(edit picnic, 23.0, 2.0, dye: :cream)
  expect picnic.notice == :refusal(:too_short) and picnic.blanket.spares(:weft, :cream).size == 1
}

test "a thread's own end is woven in as far as it reaches, whichever dye is chosen" {
  var picnic = without([24 + 2, 24 + 6])
  darn(edit picnic, 2.0, 2.0, dye: :scarlet, ticks: 20)
  draw_by(edit picnic, 26, 8)
  smooth_flat(edit picnic)
  seats = copy picnic.blanket.weave.threads[26].seats[..10]
  darn(edit picnic, 23.0, 2.0, dye: :cream)
  weft = picnic.blanket.weave.threads[26]
  expect span(picnic, 26) == (0, 21) and weft.dye == :scarlet and weft.seats[..10] == seats
  expect picnic.skeins() == [Skein { dye: :cream, wefts: 1, warps: 0 }]
}

test "a refusal stays until the next press or choice, or until another run is pointed at" {
  var picnic = without([24 + 2, 11])
  darn(edit picnic, 3.0, 2.0, dye: :cream)
  picnic.move_hand(Vector { x: 4.0, y: 2.5 })
  picnic.move_hand(Vector { x: 4.0, y: 9.0 })
  picnic.withdraw_hand()
  expect picnic.notice == :refusal(:no_yarn(:cream, :weft))
  match each(0..3) {
    0 => picnic.pick_dye(:scarlet)
    1 => picnic.choose_tool(:darn)
    else => picnic.move_hand(Vector { x: 11.0, y: 9.0 })
  }

  expect picnic.notice is none
}

test "an end that's woven in at a lost edge keeps its shape, even if it was leaning" {
  var picnic = without([24])
  smooth_flat(edit picnic)
  tip = take_thread(edit picnic, 20)
  stroke(edit picnic, :pinch, tip, Vector { x: 24.5, y: -3.0 })
  rest(edit picnic)
  beads = copy picnic.blanket.strands[20].beads
  darn(edit picnic, 2.0, 0.0)
  now = picnic.blanket.strands[20].beads
  expect span(picnic, 20) == (0, 12) and beads[5].x > 20.4
  expect (now[0] - now[5]).distance_to(beads[0] - beads[5]) < 0.2
}
