// Compares darning and mending with a plain model of README.md's rules.
import random
import ./needle { Refusal }
import ./notice { Notice }
import ./picnic { Picnic, Skein }
import ./plaid { Axis, Dye, Plaid }
import ./runs { Run }
import ./scenes { Deed, Deeds, Hold, aim, carry_out, press_mend }

const columns = 8
const rows = 6

// A column or a row, with the bead that's in each of its places. An empty one has no dye.
data Lane { axis: Axis, dye: Dye?, beads: List<Int?> }

fn lanes_of(picnic: Picnic) -> List<Lane> {
  picnic.blanket.weave.threads.map(thread => Lane {
    axis: thread.axis,
    dye: if thread.is_free() { none } else { thread.dye },
    beads: List.filled_by(thread.seats.size, i => if thread.covers(i) {
      thread.seats[i]
    } else {
      none
    }),
  })
}

// The bead that a place has, or that a loose end would bring there from the very next place.
fn Lane.bead_for(self, place: Int) -> Int? {
  if @beads[place] is some(bead) { return bead }
  for step in [-1, 1] {
    if @beads.get(place - step) is some(some(bead)) and 0 <= bead + step < @beads.size + 10 {
      return bead + step
    }
  }

  none
}

// The lane that runs the other way at a place, and which of its places that is.
fn across(id: Int, place: Int) -> (Int, Int) {
  if id < columns { (columns + place, id) } else { (place, id - columns) }
}

fn has_something(lanes: [Lane], id: Int, place: Int) -> Bool {
  (other, other_place) = across(id, place)
  lanes[other].bead_for(other_place) is not none
}

fn runs_of(lanes: [Lane]) -> List<Run> {
  var runs = List<Run>()
  for id, lane in lanes {
    var first = 0, is_run = false
    for place in 0..=lane.beads.size {
      if lane.beads.get(place) is some(none) {
        is_run = is_run or has_something(lanes, id, place)
        continue
      }

      if is_run { runs.push(Run { id, first, end: place }) }
      first = place + 1
      is_run = false
    }
  }

  runs
}

// What the fresh blanket had, less what's in the cloth.
fn on_ball(plaid: Plaid, lanes: [Lane], axis: Axis, dye: Dye) -> Int {
  count = if axis == :warp { columns } else { rows }
  List.filled_by(count, place => plaid.dye_at(place, count)).count(dyed => dyed == dye)
    - lanes.count(lane => lane.axis == axis and lane.dye == dye)
}

fn skeins_of(plaid: Plaid, lanes: [Lane]) -> List<Skein> {
  Dye.all
    .map(dye => Skein {
      dye,
      wefts: on_ball(plaid, lanes, :weft, dye),
      warps: on_ball(plaid, lanes, :warp, dye),
    })
    .filter(skein => skein.wefts + skein.warps > 0)
}

// The lanes once a needle has been through `count` places of a run.
fn after_needle(lanes: [Lane], run: Run, is_forward: Bool, dye: Dye?, count: Int) -> List<Lane> {
  var result: List<Lane> = lanes, lane = copy lanes[run.id]
  is_new = lane.dye is none
  if is_new { lane.dye = dye }
  for i in 0..min(count, run.end - run.first) {
    place = if is_forward { run.first + i } else { run.end - 1 - i }
    is_crossing = has_something(lanes, run.id, place)
    if is_new and lane.beads.all(bead => bead is none) {
      if is_crossing { lane.beads[place] = place + 5 }
    } else {
      bead = lane.bead_for(place) else break
      lane.beads[place] = bead
    }

    // Yarn past the last crossing is still loose, so only a crossing puts it in the cloth.
    if not is_crossing { continue }
    (other, other_place) = across(run.id, place)
    result[other].beads[other_place] = lanes[other].bead_for(other_place)
    result[run.id] = lane
  }

  result
}

// Returns what came of it.
fn check_darn(edit picnic: Picnic, hold: Hold) -> Text {
  aim(edit picnic, hold)
  (plaid, lanes, dye) = (picnic.blanket.weave.plaid, lanes_of(picnic), picnic.chosen_dye())
  hand = picnic.hand else panic("the hand is pointing")
  is_near =
    runs_of(lanes).any(run => run.path(picnic.blanket).any(at => at.distance_to(hand) < 1.5))
  chosen = picnic.chosen_run()
  expect if chosen is some(run) { runs_of(lanes).has(run) } else { not is_near }
  var refusal: Refusal? = :no_run, expected = copy lanes, outcome = "no run"
  if chosen is some(run) {
    (lane, path) = (lanes[run.id], run.path(picnic.blanket))
    is_forward = if lane.dye is none {
      hand.distance_to(path[0]) <= hand.distance_to(path[path.size - 1])
    } else {
      run.first > 0
    }

    if lane.dye is none and dye is some(wanted) and on_ball(plaid, lanes, lane.axis, wanted) == 0 {
      refusal = :no_yarn(wanted, lane.axis)
      outcome = "no yarn"
    } else if after_needle(lanes, run, is_forward, dye, columns) == lanes {
      refusal = :too_short
      outcome = "too short"
    } else {
      refusal = none
      expected = after_needle(lanes, run, is_forward, dye, Int(hold.ticks % 20).ceil_div(2))
      outcome = if lane.dye is none { "new thread" } else { "own end" }
    }
  }

  picnic.press()
  for _ in 0..hold.ticks % 20 { _ = picnic.tick() }
  expect picnic.notice == refusal.map(why => Notice.refusal(why)) and lanes_of(picnic) == expected
  check_ball(picnic)
  outcome
}

fn check_ball(picnic: Picnic) {
  // No thread here is long enough to make a second layer on the ball.
  skeins = skeins_of(picnic.blanket.weave.plaid, lanes_of(picnic))
  expect picnic.skeins() == skeins
  expect picnic.blanket.ball.layers.sorted_by(layer => Int(layer))
    == skeins.flat_map(skein => List.filled(skein.wefts + skein.warps, skein.dye))
}

fn fresh_dye(plaid: Plaid, id: Int) -> Dye {
  if id < columns { plaid.dye_at(id, columns) } else { plaid.dye_at(id - columns, rows) }
}

// The lanes once every run has been darned, with no thought for what's on the ball.
fn after_mend(plaid: Plaid, lanes: [Lane]) -> List<Lane> {
  for run in runs_of(lanes) {
    is_forward = lanes[run.id].dye is none or run.first > 0
    darned = after_needle(lanes, run, is_forward, fresh_dye(plaid, run.id), columns)
    if darned != lanes { return after_mend(plaid, darned) }
  }

  lanes
}

// Returns what came of it.
fn check_mend(edit picnic: Picnic) -> Text {
  (plaid, before) = (picnic.blanket.weave.plaid, lanes_of(picnic))
  expected = after_mend(plaid, before)
  press_mend(edit picnic)
  lanes = lanes_of(picnic)
  expect lanes.map(lane => lane.beads) == expected.map(lane => lane.beads)
  for id, lane in before { expect lane.dye is none or lanes[id].dye == lane.dye }
  check_ball(picnic)

  // As many get their fresh dye as the ball had yarn for.
  filled = List
    .filled_by(lanes.size, id => id)
    .filter(id => before[id].dye is none and lanes[id].dye is not none)
  for axis in Axis.all {
    for dye in Dye.all {
      wanting = filled.filter(id => lanes[id].axis == axis and fresh_dye(plaid, id) == dye)
      expect wanting.count(id => lanes[id].dye == dye)
        == min(wanting.size, on_ball(plaid, before, axis, dye))
    }
  }

  // Each thing that can be wrong is judged by itself, against the panel's own words.
  said = picnic.notice?.message() else ""
  had_run = not runs_of(before).is_empty()
  is_short = had_run and lanes.any(lane => lane.beads.has(none))
  has_other_dye = filled.any(id => lanes[id].dye != fresh_dye(plaid, id))
  expect said.contains("no run to mend") == not had_run
  expect said.contains("too short") == is_short
  expect said.contains("another stands in") == has_other_dye
  expect picnic.marked == Set.of(runs_of(lanes).map(run => run.id)).keys()
  expect said.contains("marked thread ") == (picnic.marked.size == 1)
  expect said.contains("marked threads") == (picnic.marked.size > 1)
  expect (picnic.notice is none) == (had_run and not is_short and not has_other_dye)

  mended = copy picnic.blanket
  picnic.mend()
  expect picnic.blanket == mended
  match (is_short, has_other_dye) {
    (true, true) => "both"
    (true, false) => "left short"
    (false, true) => "other dye"
    (false, false) => if had_run { "mended" } else { "nothing to mend" }
  }
}

fn check(plaid: Plaid, deeds: [Deed]) -> List<Text> {
  var picnic = Picnic(plaid, columns, rows, :pinch), outcomes = List<Text>()
  for deed in deeds {
    if deed is :darn(hold) {
      outcomes.push(check_darn(edit picnic, hold))
    } else if deed == :mend {
      outcomes.push(check_mend(edit picnic))
    } else {
      carry_out(edit picnic, deed)
    }

    // A mark left on an empty row would pass to the next thread that's darned in there.
    expect picnic.marked.all(id => lanes_of(picnic)[id].dye is not none)
  }

  outcomes
}

test "darning agrees with a plain model, whatever else is done in between" (
  plaid: Plaid,
  deeds: Deeds,
) {
  set_time_limit(120s)
  expect check(plaid, deeds).size == deeds.count(deed => deed is :darn(_) | :mend)
}

test "it agrees over long sessions too, which meet every kind of darn and refusal" {
  set_time_limit(120s)
  var rng = random.new(1), outcomes = List<Text>()
  for session in 0..80 {
    var deeds = List<Deed>()
    for _ in 0..60 {
      (a, b, c) = (u8(rng.below(256)), u8(rng.below(256)), u8(rng.below(256)))
      deeds.push(match rng.below(8) {
        0 => :pull(a)
        1 => :draw(a, b)
        else => :darn(Hold { place: a, dye: b, ticks: c })
      })
    }

    outcomes.append(check(Plaid.all[session % 4], deeds))
  }

  for kind in ["no run", "no yarn", "too short", "new thread", "own end"] {
    expect outcomes.count(outcome => outcome == kind) >= 50
  }
}

test "Mend agrees with the model after all kinds of damage" {
  set_time_limit(120s)
  var rng = random.new(2), outcomes = List<Text>()
  for session in 0..250 {
    var deeds = List<Deed>()
    for _ in 0..40 {
      (a, b, c) = (u8(rng.below(256)), u8(rng.below(256)), u8(rng.below(256)))
      deeds.push(match rng.below(16) {
        0..=4 => :pull(a)
        5 => :draw(a, b)
        6..=8 => :mend
        else => :darn(Hold { place: a, dye: b, ticks: c })
      })
    }

    outcomes.append(check(Plaid.all[session % 4], deeds))
  }

  for kind in ["nothing to mend", "left short", "other dye", "mended"] {
    expect outcomes.count(outcome => outcome == kind) >= 30
  }

  expect outcomes.has("both")
}
