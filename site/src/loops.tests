// How loops lie while nobody holds them. Rows and columns count from 1 here.
import ./camera { Camera, Screen }
import ./picnic { Picnic }
import ./scenes { stroke }
import ./thread { Stretch }
import ./vector { Vector }

// A loop's beads, from one root to the other, measured from halfway between those.
fn outline_of(picnic: Picnic, id: Size, yarn: Stretch) -> List<Vector> {
  beads = picnic.blanket.strands[id].beads
  beads[yarn.from..yarn.to + 1].map(at => at - beads[yarn.from].toward(beads[yarn.to], 0.5))
}

// A loop points toward its own middle.
fn middle_of(outline: [Vector]) -> Vector {
  Vector { x: outline.sum(at => at.x), y: outline.sum(at => at.y) } / F64(outline.size)
}

fn is_within_quarter_turn(a: [Vector], b: [Vector]) -> Bool {
  middle_of(a).x * middle_of(b).x + middle_of(a).y * middle_of(b).y > 0.0
}

fn loops_of(picnic: Picnic, id: Size) -> List<Stretch> {
  picnic.blanket.weave.threads[id].loose_stretches()
    .filter(yarn => yarn.is_from_fixed and yarn.is_to_fixed)
}

fn only_outline(picnic: Picnic, id: Size) -> List<Vector> {
  [yarn] = loops_of(picnic, id) else panic("thread {id} has one loop")
  outline_of(picnic, id, yarn)
}

// Lets time pass, and looks at one thread's loop in every tick.
fn watch(edit picnic: Picnic, id: Size, was: [Vector], ticks: Int = 300) {
  for _ in 0..ticks {
    _ = picnic.tick()
    expect is_within_quarter_turn(only_outline(picnic, id), was)
  }
}

// Draws a thread's fringe to the window's left or top edge, holds it there until it's out, and
// darns it by hand.
fn pull_and_darn(edit picnic: Picnic, screen: Screen, id: Size, watched: Size) {
  (thread, was) = (copy picnic.blanket.weave.threads[id], only_outline(picnic, watched))
  camera = Camera(screen, picnic.blanket.weave.columns, picnic.blanket.weave.rows)
  var at = copy picnic.blanket.strands[id].beads[2]
  picnic.move_hand(at)
  picnic.press()
  while camera.to_screen(at).x > 5.0 and camera.to_screen(at).y > 5.0 {
    at -= thread.direction() * 0.25
    picnic.move_hand(at, is_at_edge: screen.is_at_edge(camera.to_screen(at)))
    watch(edit picnic, watched, was, ticks: 1)
  }

  watch(edit picnic, watched, was)
  expect picnic.blanket.weave.threads[id].is_free()

  picnic.choose_tool(:darn)
  picnic.move_hand(copy picnic.blanket.surface.point(thread, 3))
  picnic.press()
  watch(edit picnic, watched, was)
  expect picnic.blanket.weave.threads[id] == thread
}

const laptop = Screen { width: 1280.0, height: 800.0 }
const phone = Screen { width: 390.0, height: 800.0 }

test "the fresh loop doesn't spin while row 11, row 20 or column 27 is pulled out and darned" {
  set_time_limit(120s)
  var picnic = Picnic(:hamper, 72, 42, :pinch)
  pull_and_darn(edit picnic, laptop, each(72 + 10, 72 + 19, 26), watched: 72 + 20)
}

test "nor does it on a phone, for row 20" {
  set_time_limit(120s)
  var picnic = Picnic(:hamper, 32, 52, :pinch)
  pull_and_darn(edit picnic, phone, 32 + 19, watched: 32 + 25)
}

test "a loop that has been drawn out and let go keeps pointing the way that it was drawn" {
  set_time_limit(120s)
  var picnic = Picnic(:hamper, 72, 42, :pinch)
  stroke(edit picnic, :pinch, Vector { x: 12.0, y: 35.0 }, Vector { x: 19.0, y: 24.0 })
  id = picnic.pinch()?.id else panic("a thread is held")
  held = only_outline(picnic, id)
  picnic.lift()
  watch(edit picnic, id, held)
  pull_and_darn(edit picnic, laptop, 72 + 10, watched: id)
}
