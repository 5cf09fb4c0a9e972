import ./picnic { Picnic }
import ./scenes {
  darn, draw_by, press_mend, pull_out, rest, smooth_flat, stroke, take_thread, without,
}
import ./vector { Vector }

// These blankets have 24 warps and 12 wefts. Rows 5 and 6 and column 11 are cream, the other rows
// and columns 7 and 16 are scarlet, and column 3 is navy.

fn is_as_fresh(picnic: Picnic) -> Bool { picnic.blanket.weave == without([]).blanket.weave }

fn dyes_of(picnic: Picnic, ids: [Int]) -> List<Dye> {
  ids.map(id => picnic.blanket.weave.threads[id].dye)
}

test "every empty row and column gets its fresh dye, and can be pulled out and mended again" {
  var picnic = without([])
  for _ in 0..2 {
    for id in [24 + 2, 24 + 6, 24 + 8, 4] { pull_out(edit picnic, id) }
    picnic.choose_tool(:darn)
    picnic.pick_dye(:cream)
    picnic.mend()
    expect is_as_fresh(picnic) and picnic.notice is none
    expect picnic.blanket.ball.layers == [] and picnic.chosen_dye() is none
  }
}

test "lost edges and corners are rebuilt, even from a single crossing" {
  set_time_limit(120s)
  (column, row) = each((0, 0), (23, 11), (9, 7))
  var picnic = without([])
  for id in 0..36 {
    if id != column and id != 24 + row { pull_out(edit picnic, id) }
  }

  press_mend(edit picnic)
  expect picnic.blanket.weave == Weave(:hamper, 24, 12) and picnic.blanket.ball.layers == []
}

test "the hand lets go first, and the thread that it was darning is finished in its own dye" {
  var picnic = without([24 + 2, 24 + 6])
  picnic.choose_tool(:darn)
  picnic.pick_dye(:cream)
  at = Vector { x: each(2.0, 21.0), y: 2.0 }
  stroke(edit picnic, :darn, at, at, ticks: 0)
  expect picnic.blanket.weave.grip(26) == 30
  picnic.mend()
  expect picnic.gesture == :resting and picnic.blanket.weave.grip(26) == 72
  expect dyes_of(picnic, [26]) == [:cream]
}

test "with another tool Mend does nothing, and doesn't even let go" {
  var picnic = without([24 + 2])
  _ = take_thread(edit picnic, 4)
  before = copy picnic
  picnic.mend()
  expect picnic == before
}

test "a column whose dye was darned in elsewhere gets one that no other is waiting for" {
  var picnic = without([3, 7, 11, 16])
  darn(edit picnic, 3.0, 2.0, dye: :cream)
  press_mend(edit picnic)
  expect dyes_of(picnic, [3, 7, 11, 16]) == [:cream, :scarlet, :navy, :scarlet]
  expect picnic.notice == :report(:fell_short(Shortfall { shortage: none, has_swapped_dye: true }))
  expect picnic.blanket.weave.free_count() == 0

  for id in [3, 11] { pull_out(edit picnic, id) }
  press_mend(edit picnic)
  expect is_as_fresh(picnic) and picnic.notice is none
}

test "a thread that's too short goes as far as it reaches, and the rest is mended round it" {
  var picnic = without([24 + 2, 24 + 6, 22])
  darn(edit picnic, 2.0, 2.0, dye: :scarlet, ticks: 20)
  draw_by(edit picnic, 26, 8)
  for _ in 0..2 {
    press_mend(edit picnic)
    expect [26, 30, 22].map(id => picnic.blanket.weave.grip(id)) == [63, 72, 33]
    expect picnic.notice
      == :report(:fell_short(Shortfall { shortage: :runs_left_in([26]), has_swapped_dye: false }))
    expect picnic.blanket.weave.free_count() == 0
  }

  pull_out(edit picnic, 26)
  press_mend(edit picnic)
  expect is_as_fresh(picnic)
}

test "a mark outlasts a pull of any other thread, unless that sets its own thread free" {
  var picnic = without([])
  for id in [3, 7] { draw_by(edit picnic, id, 8) }
  press_mend(edit picnic)
  expect picnic.marked == [3, 7]
  _ = take_thread(edit picnic, 7)
  expect picnic.marked == [3]
  for row in 0..12 {
    if not picnic.blanket.weave.threads[3].is_free() { expect picnic.marked == [3] }
    pull_out(edit picnic, 24 + row)
  }

  expect picnic.marked == []
}

test "a corner that neither thread reaches isn't a run, but Mend still says that it fell short" {
  var picnic = without([24 + 2])
  draw_by(edit picnic, 24 + 11, 6)
  draw_by(edit picnic, 23, 6)
  press_mend(edit picnic)
  weave = picnic.blanket.weave
  expect weave.grip(24 + 2) == 72 and not weave.crosses(23, 11) and all_runs(weave) == []
  expect picnic.notice?.message() == "Some threads are too short to rebuild the edge."
}

test "with no run, nothing changes, and a fresh blanket keeps its invitation" {
  var picnic = without(each<List<Int>>([], List.filled_by(12, row => 24 + row)))
  picnic.choose_tool(:darn)
  before = copy picnic
  picnic.mend()
  expect picnic.blanket == before.blanket and picnic.invitation == before.invitation
  expect picnic.notice == :report(:nothing_to_mend)
}

// The most by which any bead of a thread lies differently in two blankets.
fn difference(a: Picnic, b: Picnic, id: Size) -> F64 {
  var most = 0.0
  for bead, at in a.blanket.strands[id].beads {
    most = max(most, at.distance_to(b.blanket.strands[id].beads[bead]))
  }

  most
}

test "a mended thread lies as one that's darned by hand, whether or not it was partly in" {
  set_time_limit(120s)
  (row, x, ticks) = (each(0, 2), each(2.0, 21.0), each(0, 20))
  var mended = without([24 + row])
  smooth_flat(edit mended)
  var by_hand = copy mended
  darn(edit by_hand, x, F64(row))
  darn(edit mended, x, F64(row), ticks: ticks)
  press_mend(edit mended)
  rest(edit by_hand)
  rest(edit mended)
  for id in 0..36 { expect difference(mended, by_hand, id) < 0.05 }
}

test "a fringe that's woven in at a lost edge keeps its shape, even beside a half-darned row" {
  var picnic = without([24, 24 + 1, 24 + 2])
  smooth_flat(edit picnic)
  darn(edit picnic, 2.0, 2.0, ticks: 44)
  tip = take_thread(edit picnic, 22)
  stroke(edit picnic, :pinch, tip, Vector { x: 28.0, y: -2.0 })
  rest(edit picnic)
  beads = copy picnic.blanket.strands[22].beads
  expect picnic.blanket.weave.threads[26].end == 22 and beads[0].x > beads[5].x + 2.0
  press_mend(edit picnic)
  rest(edit picnic)
  now = picnic.blanket.strands[22].beads
  expect is_as_fresh(picnic) and (now[0] - now[5]).distance_to(beads[0] - beads[5]) < 0.7
}

test "Mend leaves puckers, gaps, loops and frayed ends as they are" {
  set_time_limit(120s)
  var picnic = without([24, 24 + 8])
  stroke(edit picnic, :fray, Vector { x: 8.0, y: -3.0 }, Vector { x: 20.0, y: -3.0 })
  stroke(edit picnic, :part, Vector { x: 17.5, y: 7.5 }, Vector { x: 17.5, y: 7.5 })
  tip = take_thread(edit picnic, 26)
  stroke(edit picnic, :pinch, tip, tip - Vector { x: 3.0 })
  rest(edit picnic)
  before = copy picnic.blanket
  expect before.strands[14].fray_of(:head) > 0.5 and before.surface.spots[2 * 24 + 23].at.x < 22.5
  press_mend(edit picnic)
  expect is_as_fresh(picnic) and picnic.blanket.strands[29].beads == before.strands[29].beads
  expect picnic.blanket.strands[14].fray_of(:head) == before.strands[14].fray_of(:head)

  // The new threads tie the cloth together a little more tightly.
  rest(edit picnic)
  for at, spot in picnic.blanket.surface.spots {
    expect spot.at.distance_to(before.surface.spots[at].at) < 0.5
  }
}

// The cloth shifts a little as it's tied together again, and the loop goes with it.
test "a loop doesn't swing round when its thread's end is woven in" {
  set_time_limit(120s)
  var picnic = Picnic(:hamper, 72, 42, :pinch)
  for id in [72, 73, 74, 0, 1] {
    thread = copy picnic.blanket.weave.threads[id]
    end = thread.end_on(if id < 72 { :tail } else { :head })
    at = picnic.blanket.surface.point(thread, end.slot) + end.outward
    stroke(edit picnic, :pinch, at, at + end.outward * 100.0, ticks: 100)
    rest(edit picnic)
  }

  was = copy picnic.blanket.strands[72 + 20].beads
  press_mend(edit picnic)
  rest(edit picnic)
  expect picnic.blanket.weave.free_count() == 0
  now = picnic.blanket.strands[72 + 20].beads
  for bead in 27..37 {
    expect (now[bead] - now[26]).distance_to(was[bead] - was[26]) < 0.01
  }
}
