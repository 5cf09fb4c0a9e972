// How loops lie while nobody holds them.
import random
import test_tabs { becomes_true }
import ./grid { Grid, laptop, phone }
import ./helpers { choose, open_window, point, take_hold }
import ./picnic { Picnic }
import ./readings { loop_points_up, pulled_count }
import ./scenes { Deed, Deeds, Step, carry_out, give_input, stroke }
import ./thread { Stretch }
import ./tool { Tool }
import ./vector { Vector }

// A loop's beads, from one root to the other, measured from halfway between those.
fn outline_of(picnic: Picnic, id: Size, yarn: Stretch) -> List<Vector> {
  beads = picnic.blanket.strands[id].beads
  beads[yarn.from..yarn.to + 1].map(at => at - beads[yarn.from].toward(beads[yarn.to], 0.5))
}

// A loop points toward its own middle.
fn middle_of(outline: [Vector]) -> Vector {
  Vector { x: outline.sum(at => at.x), y: outline.sum(at => at.y) } / F64(outline.size)
}

fn is_within_quarter_turn(a: [Vector], b: [Vector]) -> Bool {
  middle_of(a).x * middle_of(b).x + middle_of(a).y * middle_of(b).y > 0.0
}

fn only_outline(picnic: Picnic, id: Size) -> List<Vector> {
  [yarn] = picnic.blanket.weave.threads[id].loops() else panic("thread {id} has one loop")
  outline_of(picnic, id, yarn)
}

// Lets time pass, and looks at one thread's loop in every tick.
fn watch(edit picnic: Picnic, id: Size, was: [Vector], ticks: Int = 300) {
  for _ in 0..ticks {
    _ = picnic.tick()
    expect is_within_quarter_turn(only_outline(picnic, id), was)
  }
}

// Draws a thread's fringe to the window's left or top edge, holds it there until it's out, and
// darns it by hand.
fn pull_and_darn(edit picnic: Picnic, grid: Grid, id: Size, watched: Size) {
  (thread, was) = (copy picnic.blanket.weave.threads[id], only_outline(picnic, watched))
  camera = grid.camera()
  var at = copy picnic.blanket.strands[id].beads[2]
  picnic.move_hand(at)
  picnic.press()
  while camera.to_screen(at).x > 5.0 and camera.to_screen(at).y > 5.0 {
    at -= thread.direction() * 0.25
    picnic.move_hand(at, is_at_edge: camera.screen.is_at_edge(camera.to_screen(at)))
    watch(edit picnic, watched, was, ticks: 1)
  }

  watch(edit picnic, watched, was)
  expect picnic.blanket.weave.threads[id].is_free()

  picnic.choose_tool(:darn)
  picnic.move_hand(copy picnic.blanket.surface.point(thread, 3))
  picnic.press()
  watch(edit picnic, watched, was)
  expect picnic.blanket.weave.threads[id] == thread
}

test "the fresh loop doesn't spin while row 11, row 20 or column 27 is pulled out and darned" {
  set_time_limit(120s)
  var picnic = Picnic(:hamper, 72, 42, :pinch)
  id = each(laptop.weft(11), laptop.weft(20), laptop.warp(27))
  pull_and_darn(edit picnic, laptop, id, watched: laptop.weft(21))
}

test "nor does it on a phone, for row 20" {
  set_time_limit(120s)
  var picnic = Picnic(:hamper, 32, 52, :pinch)
  pull_and_darn(edit picnic, phone, phone.weft(20), watched: phone.weft(26))
}

test "the loop is seen to keep pointing up while row 11 is pulled out and darned" with test_tabs {
  set_time_limit(240s)
  tab = open_window(laptop)
  take_hold(tab, laptop.at(0, 11))
  for x in reverse 0..20 {
    point(tab, Vector { ..laptop.at(0, 11), x: 5.0 + 10.0 * F64(x) }, time: 100ms)
  }

  expect not becomes_true(4s, () => not loop_points_up(tab)) and pulled_count(tab) == 1
  tab.pointer_up()
  choose(tab, "Darn")
  take_hold(tab, laptop.at(10, 11))
  expect not becomes_true(3s, () => not loop_points_up(tab)) and pulled_count(tab) == 0
}

test "a loop that has been drawn out and let go keeps pointing the way that it was drawn" {
  set_time_limit(120s)
  var picnic = Picnic(:hamper, 72, 42, :pinch)
  stroke(edit picnic, :pinch, Vector { x: 12.0, y: 35.0 }, Vector { x: 19.0, y: 24.0 })
  id = picnic.pinch()?.id else panic("a thread is held")
  held = only_outline(picnic, id)
  picnic.lift()
  watch(edit picnic, id, held)
  pull_and_darn(edit picnic, laptop, laptop.weft(11), watched: id)
}

// How long the links between an outline's beads are, on average. Yarn at rest has links of 1.
fn mean_link(outline: [Vector]) -> F64 {
  List.filled_by(outline.size - 1, i => outline[i].distance_to(outline[i + 1])).sum()
    / F64(outline.size - 1)
}

test "a loop goes right round with the fingers, and springs back to its length when it's let go" {
  var picnic = Picnic(:hamper, 72, 42, :pinch)
  tip = picnic.invitation else panic("a fresh blanket has a loop")
  stroke(edit picnic, :pinch, tip, tip, ticks: 0)
  for tick in 0..120 {
    at = Vector { x: 26.5, y: 20.0 } + Vector.from_angle(F64(tick) / 20.0 - 1.6) * 10.0
    picnic.move_hand(at)
    _ = picnic.tick()
    expect picnic.blanket.strands[92].beads.any(bead => bead.distance_to(at) < 0.01)
  }

  expect mean_link(only_outline(picnic, 92)) > 1.3
  picnic.lift()
  expect 0.85 < mean_link(only_outline(picnic, 92)) < 1.05
}

test "a loop shrinks toward its root as its own thread is pulled, on either side of it" {
  var picnic = Picnic(:hamper, 40, 12, :pinch)
  was = only_outline(picnic, 45)
  (from, to) = each((1.0, -3.0), (38.0, 42.0))
  stroke(edit picnic, :pinch, Vector { x: from, y: 5.0 }, Vector { x: to, y: 10.0 })
  thread = picnic.blanket.weave.threads[45]
  yarn = thread.loops().first_where(yarn => thread.gap_after(yarn.from) == 15)
    else panic("the fresh loop is still there")
  outline = outline_of(picnic, 45, yarn)
  expect outline.size < was.size and 0.85 < mean_link(outline) < 1.05
  expect middle_of(outline).unit().distance_to(middle_of(was).unit()) < 0.2
}

// A loop as it lay when it was let go, or as it lies now if it's in the fingers.
data Sighting { outline: List<Vector>, is_held: Bool }

// The loops go by their thread, and the gap that they come out of.
type Watcher { seen: Map<(Size, Size), Sighting> = Map(), outcomes: Set<Text> = Set() }

// Expects each loop that nobody holds to lie as it was left.
fn Watcher.look(edit self, picnic: Picnic) {
  earlier = replace(edit @seen, Map())
  for id, thread in picnic.blanket.weave.threads {
    for yarn in thread.loops() {
      gap = thread.gap_after(yarn.from)
      is_held = picnic.pinch() is some(pinch) and pinch.id == id and pinch.gap(thread) == gap
      var sighting = Sighting { outline: outline_of(picnic, id, yarn), is_held }
      if not is_held and earlier.get((id, gap)) is some(was) {
        @outcomes.add(compare(sighting.outline, was))
        if not was.is_held { sighting = was }
      }

      @seen[(id, gap)] = sighting
    }
  }
}

// Returns what has become of the loop.
fn compare(outline: [Vector], was: Sighting) -> Text {
  // One that's lying flat between its roots doesn't point anywhere.
  if min(middle_of(outline).length(), middle_of(was.outline).length()) > 0.4 {
    expect is_within_quarter_turn(outline, was.outline)
  }

  if was.is_held { return "let go" }
  if outline.size < was.outline.size { return "drawn in" }

  // No bead moves round the loop by more than its roots have been pushed apart or together.
  spread = outline[0].distance_to(was.outline[0])
  for bead, at in outline { expect at.distance_to(was.outline[bead]) <= spread + 0.01 }
  if spread > 1.0 { "parted" } else { "left alone" }
}

fn watch_loops(deeds: [Deed]) -> Set<Text> {
  var picnic = Picnic(:hamper, 12, 8, :pinch), watcher = Watcher {}
  watcher.look(picnic)
  for deed in deeds {
    if deed is :play(step) { give_input(edit picnic, step) } else { carry_out(edit picnic, deed) }

    // These feel along a thread, so they may have picked up any loop while nobody was watching.
    if deed is :pull(_) | :draw(_, _) { watcher.seen.clear() }
    for _ in 0..8 {
      watcher.look(picnic)
      _ = picnic.tick()
    }

    watcher.look(picnic)
  }

  watcher.outcomes
}

test "whatever the hand does, a loop that it isn't holding keeps its shape and its heading" (
  deeds: Deeds,
  steps: List<Step>,
) {
  set_time_limit(120s)
  _ = watch_loops(deeds)
  _ = watch_loops(steps.map(step => Deed.play(step)))
}

test "that's so in long sessions too, where loops are let go, parted and drawn in by their own thread" {
  set_time_limit(120s)
  var rng = random.new(3), outcomes = List<Text>()
  for _ in 0..60 {
    var deeds = List<Deed>()
    for _ in 0..20 {
      (x, y) = (rng.below(56), rng.below(48))
      tool = if rng.chance(0.6) { Tool.pinch } else { Tool.all[rng.below(5)] }
      deeds.push(:play(:press(tool, u8(x), u8(y))))
      deeds.push(:play(:move(i8(x - 52 + rng.below(81)), i8(y - 52 + rng.below(81)))))
      if rng.chance(0.1) { deeds.push(:mend) }
    }

    outcomes.append(watch_loops(deeds).keys())
  }

  for kind in ["left alone", "let go", "parted", "drawn in"] {
    expect outcomes.count(outcome => outcome == kind) >= 10
  }
}
