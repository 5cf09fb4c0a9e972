// Four warps, with ids 0 to 3, and three wefts, with ids 4 to 6.
fn swatch() -> Weave { Weave(:hamper, 4, 3) }

// A line for each row, with "|" where a warp shows, "-" for a weft and "." for the grass.
fn picture(weave: Weave) -> Text {
  List
    .filled_by(weave.rows, row => {
      List
        .filled_by(weave.columns, column => match weave.showing(column, row) {
          some(:warp) => "|"
          some(:weft) => "-"
          none => "."
        })
        .join("")
    })
    .join(" ")
}

fn draw_out(edit weave: Weave, id: Size, beads: Int = 99) {
  for _ in 0..beads { _ = weave.pull(id, weave.threads[id].first, :tail, 1000) }
}

test "a pull that only equals the grip moves nothing" {
  var weave = swatch()
  expect weave.grip(5) == 12 and weave.grip(0) == 9
  expect not weave.pull(5, 0, :tail, 12)
  expect weave == swatch()
  expect weave.pull(5, 0, :tail, 13)
}

test "the grip falls as the end leaves its crossings" {
  var weave = swatch()
  draw_out(edit weave, 5, beads: fringe)
  expect weave.grip(5) == 12
  draw_out(edit weave, 5, beads: 1)
  expect weave.grip(5) == 9
  expect [0, 1, 2, 3].map(id => weave.grip(id)) == [9, 9, 9, 6]
}

test "a loop has to beat the crossings on both of its sides" {
  var weave = swatch()
  expect not weave.pull(5, 1, :head, 12)
  expect weave.pull(5, 1, :head, 13)
}

test "a run shows the threads that were underneath, and two runs meet at a hole" {
  var weave = swatch()
  expect picture(weave) == "||-- |--| --||"
  draw_out(edit weave, 5)
  expect picture(weave) == "||-- |||| --||"
  draw_out(edit weave, 1)
  expect picture(weave) == "|--- |.|| --||"
  expect weave.free_count() == 2
}

test "taking out the edge thread lengthens the fringe" {
  var weave = swatch()
  draw_out(edit weave, 4)
  weave.loosen_ends(2)
  expect weave.threads[2].first == 1 and weave.threads[2].seats[1] == fringe + 1
}

test "the warps come free when the last weft has gone" {
  var weave = swatch()
  for id in 4..7 { draw_out(edit weave, id) }
  for id in 0..4 { weave.loosen_ends(id) }
  expect weave.free_count() == 7 and picture(weave) == ".... .... ...."
}

// The model is a plain set of crossings, from which a pull may only remove its own thread's.
test "any pulls leave the crossings and grips that a plain model has" (
  pulls: List<(u8, u8, Side, u8)>,
) {
  var weave = swatch()
  var crossings = Set.of(List.filled_by(12, i => (i % 4, 4 + i / 4)))
  for (thread, gap, side, force) in pulls {
    id = Int(thread) % 7
    for _ in 0..4 {
      grip = 3 * crossings.count(((warp, weft)) => warp == id or weft == id)
      expect weave.grip(id) == grip
      if not weave.pull(id, gap % 5, side, force % 24) { continue }
      expect force % 24 > grip
      for slot in 0..4 {
        crossing = if id < 4 { (id, 4 + slot) } else { (slot, id) }
        if not weave.threads[id].covers(slot) { crossings.swap_remove(crossing) }
      }

      for other in 0..7 { weave.loosen_ends(other) }
    }

    for i in 0..12 {
      expect weave.crosses(i % 4, i / 4) == crossings.has((i % 4, 4 + i / 4))
    }
  }
}

test "a thread that's darned back in from either end lies as the loom's did" {
  var weave = swatch()
  draw_out(edit weave, 5)
  for slot in each([0, 1, 2, 3], [3, 2, 1, 0]) { weave.darn(5, slot) }
  expect weave == swatch()
}

test "a free thread can take the place of another, and gets the loom's order there" {
  var weave = Weave(:heather, 4, 4)
  for id in [4, 6] { draw_out(edit weave, id) }
  weave.trade_places(4, 6)
  for slot in 0..4 { weave.darn(4, slot) }
  expect weave.threads[4..].map(thread => thread.dye) == [:gold, :gold, :plum, :plum]
  expect picture(weave) == "||-- |--| |||| -||-" and weave.grip(4) == 12 and weave.grip(0) == 9
}

test "a lost edge can be crossed only in the row next to the cloth, which weaves its fringe in" {
  var weave = swatch()
  for id in [4, 5] { draw_out(edit weave, id) }
  weave.loosen_all_ends()
  expect not weave.can_cross(4, 2) and weave.can_cross(5, 2)
  weave.darn(5, 2)
  expect picture(weave) == ".... ..-. --||" and weave.can_cross(4, 2) and not weave.can_cross(4, 1)
}

test "there's nothing to cross next to a thread that has no loose end on that side" {
  var weave = swatch()
  draw_out(edit weave, 5, beads: fringe + 1)
  draw_out(edit weave, 3)
  expect [0, 1, 2].map(row => weave.can_cross(3, row)) == [true, false, true]
}
