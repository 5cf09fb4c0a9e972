import ./picnic { Picnic, Skein }
import ./scenes { darn, draw_by, pull_out, smooth_flat, stroke, take_thread }
import ./vector { Vector }

// A blanket of 24 warps and 12 wefts, without some of its threads. Rows 5 and 6 and column 11 are
// cream, the other rows and columns 7 and 16 are scarlet, and column 3 is navy.
fn without(ids: [Int]) -> Picnic {
  var picnic = Picnic(:hamper, 24, 12, :pinch)
  for id in ids { pull_out(edit picnic, id) }
  picnic
}

fn press_mend(edit picnic: Picnic) {
  picnic.choose_tool(:darn)
  picnic.mend()
}

fn is_as_fresh(picnic: Picnic) -> Bool { picnic.blanket.weave == without([]).blanket.weave }

fn dyes_of(picnic: Picnic, ids: [Int]) -> List<Dye> {
  ids.map(id => picnic.blanket.weave.threads[id].dye)
}

test "every empty row and column gets its fresh dye, and can be pulled out and mended again" {
  var picnic = without([])
  for _ in 0..2 {
    for id in [24 + 2, 24 + 6, 24 + 8, 4] { pull_out(edit picnic, id) }
    picnic.choose_tool(:darn)
    picnic.pick_dye(:cream)
    picnic.mend()
    expect is_as_fresh(picnic) and picnic.refusal is none
    expect picnic.blanket.ball.layers == [] and picnic.chosen_dye() is none
  }
}

test "lost edges and corners are rebuilt, even from a single crossing" {
  set_time_limit(120s)
  (column, row) = each((0, 0), (23, 11), (9, 7))
  var picnic = without([])
  for id in 0..36 {
    if id != column and id != 24 + row { pull_out(edit picnic, id) }
  }

  press_mend(edit picnic)
  expect picnic.blanket.weave == Weave(:hamper, 24, 12) and picnic.blanket.ball.layers == []
}

test "the hand lets go first, and the thread that it was darning is finished in its own dye" {
  var picnic = without([24 + 2, 24 + 6])
  picnic.choose_tool(:darn)
  picnic.pick_dye(:cream)
  at = Vector { x: each(2.0, 21.0), y: 2.0 }
  stroke(edit picnic, :darn, at, at, ticks: 0)
  expect picnic.blanket.weave.grip(26) == 30
  picnic.mend()
  expect picnic.gesture == :resting and picnic.blanket.weave.grip(26) == 72
  expect dyes_of(picnic, [26]) == [:cream]
}

test "with another tool Mend does nothing, and doesn't even let go" {
  var picnic = without([24 + 2])
  _ = take_thread(edit picnic, 4)
  before = copy picnic
  picnic.mend()
  expect picnic == before
}

test "a column whose dye was darned in elsewhere gets one that no other is waiting for" {
  var picnic = without([3, 7, 11, 16])
  darn(edit picnic, 3.0, 2.0, dye: :cream)
  press_mend(edit picnic)
  expect dyes_of(picnic, [3, 7, 11, 16]) == [:cream, :scarlet, :navy, :scarlet]
  expect picnic.refusal == :dye_in_use and picnic.blanket.weave.free_count() == 0

  for id in [3, 11] { pull_out(edit picnic, id) }
  press_mend(edit picnic)
  expect is_as_fresh(picnic) and picnic.refusal is none
}

test "a thread that's too short goes as far as it reaches, and the rest is mended round it" {
  var picnic = without([24 + 2, 24 + 6, 22])
  darn(edit picnic, 2.0, 2.0, dye: :scarlet, ticks: 20)
  draw_by(edit picnic, 26, 8)
  for _ in 0..2 {
    press_mend(edit picnic)
    expect [26, 30, 22].map(id => picnic.blanket.weave.grip(id)) == [63, 72, 33]
    expect picnic.refusal == :too_short_to_mend and picnic.blanket.weave.free_count() == 0
  }

  pull_out(edit picnic, 26)
  press_mend(edit picnic)
  expect is_as_fresh(picnic)
}

test "with no run, nothing changes, and a fresh blanket keeps its invitation" {
  var picnic = without(each<List<Int>>([], List.filled_by(12, row => 24 + row)))
  picnic.choose_tool(:darn)
  before = copy picnic
  picnic.mend()
  expect picnic.blanket == before.blanket and picnic.invitation == before.invitation
  expect picnic.refusal == :no_run_to_mend
}
