import ./picnic { Picnic }
import ./plaid { Axis, Dye, Plaid }
import ./raster { Raster, render }
import ./scenes {
  Deeds, Scene, Step, carry_out, could_be, scene_of, smooth_flat, stroke, take_step, without,
}
import ./yarn { Color }

// What's stamped last at each crossing: "|" for a warp, "-" for a weft, and "." for nothing. A
// piece of a run, which is thin, is ":" or "~".
fn picture(blanket: Blanket) -> Text {
  pieces = stitches(blanket, none)
  var rows = List<Text>()
  for spots in blanket.surface.spots.chunks(blanket.weave.columns) {
    rows.push(spots.map(spot => mark_at(pieces, spot.at)).join(""))
  }

  rows.join(" ")
}

fn mark_at(pieces: [Piece], at: Vector) -> Text {
  top = pieces.last_where(piece => piece.from.toward(piece.to, 0.5).distance_to(at) < 0.25)
    else return "."
  span = top.to - top.from
  match (span.y.abs() > span.x.abs(), top.width < 0.7) {
    (true, false) => "|"
    (false, false) => "-"
    (true, true) => ":"
    (false, true) => "~"
  }
}

test "the stitches show the twill, and then just the threads that are left" {
  (ids, expected) = each<(List<Int>, Str)>(
    ([], "||--|| |--||- --||-- -||--|"),
    ([7], "||--|| :::::: --||-- -||--|"),
    ([7, 2], "||~-|| ::.::: --~|-- -|~--|"),
  )
  var picnic = without(ids, columns: 6, rows: 4)
  smooth_flat(edit picnic)
  expect picture(picnic.blanket) == expected
}

// The rest reads the pieces back wherever the cloth has got to. It goes by a thread's id and its
// dye, and not by what the drawing asks, such as `showing` or a thread's own axis.
data Course { axis: Axis, dye: Dye, first: Int, points: List<Vector> }

// The line through the slots that a thread still has, and one step past each end of them.
fn course_of(blanket: Blanket, id: Size) -> Course {
  (weave, thread) = (blanket.weave, blanket.weave.threads[id])
  (axis, start, stride, step) = if id < weave.columns {
    (Axis.warp, Int(id), Int(weave.columns), Vector { y: 1.0 })
  } else {
    (Axis.weft, (id - weave.columns) * weave.columns, 1, Vector { x: 1.0 })
  }

  var points = List<Vector>()
  for slot in thread.first..thread.end {
    points.push(blanket.surface.spots[start + slot * stride].at)
  }

  if not points.is_empty() {
    points.insert(0, points[0] - step)
    points.push(points[points.size - 1] + step)
  }

  Course { axis, dye: thread.dye, first: thread.first - 1, points }
}

// How many slots along the thread a point is, if it's on the line at all.
fn Course.position_of(self, point: Vector) -> F64? {
  for i in 1..@points.size {
    (before, after) = (@points[i - 1].distance_to(point), @points[i].distance_to(point))
    if before + after < @points[i - 1].distance_to(@points[i]) + 1e-12 {
      return F64(@first + i - 1) + before / (before + after)
    }
  }

  none
}

// A piece, as the part of one thread that it draws. Later ones are stamped over earlier ones.
data Mark { id: Size, from: F64, to: F64, piece: Piece }

fn mark_of(courses: [Course], piece: Piece) -> Mark? {
  for id, course in courses {
    from = course.position_of(piece.from) else continue
    to = course.position_of(piece.to) else continue
    return Mark { id, from, to, piece }
  }

  none
}

fn Mark.draws(self, id: Size, position: F64) -> Bool {
  @id == id and @from - 1e-6 <= position <= @to + 1e-6
}

// The ids of the threads that are at a spot, with the top one last.
fn stack_at(weave: Weave, column: Size, row: Size) -> List<Size> {
  var stack = List<Size>()
  if weave.threads[column].covers(row) { stack.push(column) }
  if weave.threads[weave.columns + row].covers(column) { stack.push(weave.columns + row) }
  if weave.plaid.binding.top(column, row) == :warp { stack.reverse() }
  stack
}

// A thread by itself is in a run, and so is pale.
fn washes_for(stack: [Size]) -> (Int, Int) {
  if stack.size == 1 { (50, 72) } else { (0, 12) }
}

fn faults_in(picnic: Picnic) -> List<Text> {
  (blanket, weave) = (picnic.blanket, picnic.blanket.weave)
  courses = List.filled_by(weave.threads.size, id => course_of(blanket, id))
  var faults = List<Text>(), marks = List<Mark>()
  for piece in stitches(blanket, picnic.pinch()) {
    mark = mark_of(courses, piece) else {
      faults.push("no thread is at {piece.from.x}, {piece.from.y}")
      continue
    }

    if not could_be(piece.color, courses[mark.id].dye) or piece.color.opacity < 255 {
      faults.push("thread {mark.id} is in the wrong dye at {mark.from}")
    }

    if not dives_rightly(weave, mark) {
      faults.push("thread {mark.id} dives wrongly at {mark.from}")
    }

    marks.push(mark)
  }

  for column in 0..weave.columns {
    for row in 0..weave.rows {
      fault = fault_at(blanket, courses, marks, column, row) else continue
      faults.push("{fault} at {column}, {row}")
    }
  }

  for id, course in courses {
    if is_broken(picnic, id, course, marks) { faults.push("thread {id} has a break in it") }
    if is_doubled(picnic, id, course, marks) {
      faults.push("thread {id} is drawn where it has left")
    }
  }

  faults
}

// The shading shows over and under too: a stitch dives just where its thread is about to go under.
fn dives_rightly(weave: Weave, mark: Mark) -> Bool {
  slot = ((mark.from + mark.to) / 2.0).round().to_int_clamped()
  shape = mark.piece.shape
  if not mark.draws(mark.id, F64(slot)) or is_below(weave, mark.id, slot) { return shape == :level }
  shape.dives_before == (mark.from < F64(slot) - 1e-6 and is_below(weave, mark.id, slot - 1))
    and shape.dives_after == (mark.to > F64(slot) + 1e-6 and is_below(weave, mark.id, slot + 1))
}

fn is_below(weave: Weave, id: Size, slot: Int) -> Bool {
  if not weave.threads[id].covers(slot) { return false }
  stack = if id < weave.columns {
    stack_at(weave, id, slot)
  } else {
    stack_at(weave, slot, id - weave.columns)
  }

  stack.last() != id
}

fn fault_at(blanket: Blanket, courses: [Course], marks: [Mark], column: Size, row: Size) -> Text? {
  weave = blanket.weave
  spot = blanket.surface.spots[row * weave.columns + column].at
  stack = stack_at(weave, column, row)
  id = try stack.last()
  top = marks.last_where(mark => {
    mark.draws(column, F64(row)) or mark.draws(weave.columns + row, F64(column))
  }) else return "nothing is drawn"

  if top.id != id { return "the wrong thread is on top" }
  if not is_seen(id, stack, courses, marks, spot) { return "the under thread spills over" }
  washes = washes_for(stack)
  if not could_be(top.piece.color, courses[id].dye, washes: washes) {
    return "only a run should be pale"
  }

  none
}

// Whether a fold has brought the crossing that this piece belongs to right up to another.
fn Mark.is_folded_onto(self, course: Course, spot: Vector) -> Bool {
  slot = ((@from + @to) / 2.0).round().to_int_clamped()
  0.0 < course.points[slot - course.first].distance_to(spot) < 0.5
}

// Stamps just the threads that meet at a spot, the top one in red and any other in blue, and looks
// at the pixel there. A third thread or a fold is left out, since it may fairly lie over both.
fn is_seen(id: Size, stack: [Size], courses: [Course], marks: [Mark], spot: Vector) -> Bool {
  pieces = marks
    .filter(mark => stack.has(mark.id) and mark.piece.from.distance_to(spot) < 2.0)
    .filter(mark => mark.id == id or not mark.is_folded_onto(courses[mark.id], spot))
    .map(mark => {
      (red, blue) = if mark.id == id { (u8(200), u8(0)) } else { (u8(0), u8(200)) }
      Piece { ..mark.piece, color: Color { red, green: 0, blue } }
    })

  origin = Vector { x: 0.5, y: 0.5 } - spot * 16.0
  render(Raster { width: 1, height: 1, origin, step: Vector { x: 16.0 } }, pieces) is [_, 0, 0, 255]
}

// Whether the yarn leaves the cloth between a slot and the next, for a loop or for the fingers.
fn is_drawn_out(picnic: Picnic, id: Size, slot: Int) -> Bool {
  seats = picnic.blanket.weave.threads[id].seats
  is_held = picnic.pinch() is some(pinch) and pinch.id == id and pinch.head_bead == seats[slot]
  is_held or seats[slot + 1] - seats[slot] > 1
}

// Yarn that has left the cloth is drawn as loose yarn, so it mustn't be drawn across a gap as well.
fn is_doubled(picnic: Picnic, id: Size, course: Course, marks: [Mark]) -> Bool {
  for i in 1..course.points.size - 2 {
    slot = course.first + i
    is_wide = course.points[i].distance_to(course.points[i + 1]) > 1.5
    if not (is_wide and is_drawn_out(picnic, id, slot)) { continue }
    if marks.any(mark => mark.draws(id, F64(slot) + 0.5)) { return true }
  }

  false
}

// Yarn can be seen between two slots if they're far apart, or if either has nothing crossing it.
fn is_broken(picnic: Picnic, id: Size, course: Course, marks: [Mark]) -> Bool {
  (weave, own) = (picnic.blanket.weave, marks.filter(mark => mark.id == id))
  for i in 1..course.points.size - 2 {
    slot = course.first + i
    span = course.points[i].distance_to(course.points[i + 1])
    if span < 1.2 and weave.holds(id, slot) and weave.holds(id, slot + 1) { continue }
    if span > 1.4 and is_drawn_out(picnic, id, slot) { continue }
    for tenth in 0..=10 {
      if not own.any(mark => mark.draws(id, F64(slot) + F64(tenth) / 10.0)) { return true }
    }
  }

  false
}

test "the scenes have the puckers, runs and bridges that they're there for" {
  blanket = scene_of(:hamper, :ruined).blanket
  expect blanket.weave.free_count() == 2 and blanket.weave.showing(4, 8) is none
  expect blanket.surface.spots.count(spot => spot.light < 0.7) > 10
  expect blanket.weave.threads.count(
    thread => bridge(blanket, thread, 17 % thread.seats.size) is not none
  ) > 5
}

test "every piece is of a thread that's there, in its dye, and over or under as it was woven" {
  expect faults_in(scene_of(each(Plaid.all), each(Scene.all))) == []
}

test "the stitches are true to the weave whatever the hand does" (plaid: Plaid, steps: List<Step>) {
  set_time_limit(120s)
  var picnic = Picnic(plaid, 8, 6, :pinch)
  for step in steps { take_step(edit picnic, step) }
  expect faults_in(picnic) == []
}

test "the stitches are true to the weave whatever is pulled out and darned" (
  plaid: Plaid,
  deeds: Deeds,
) {
  set_time_limit(120s)
  var picnic = Picnic(plaid, 8, 6, :pinch)
  for deed in deeds { carry_out(edit picnic, deed) }
  _ = picnic.tick()
  expect faults_in(picnic) == []
}

test "the stitches are true to the weave when the yarn across a gap is lifted, or drawn out" {
  set_time_limit(120s)
  var picnic = Picnic(:hamper, 12, 12, :pinch)
  stroke(edit picnic, :part, Vector { x: 6.5, y: 7.5 }, Vector { x: 6.5, y: 7.5 })
  (id, slot) = each((6, 7), (9, 7), (12 + 8, 6))
  (thread, surface) = (picnic.blanket.weave.threads[id], picnic.blanket.surface)
  at = surface.point(thread, slot).toward(surface.point(thread, slot + 1), 0.5)
  stroke(edit picnic, :pinch, at, at + thread.direction().sideways() * each(0.5, 5.0))
  expect picnic.pinch()?.id == id and faults_in(picnic) == []
  picnic.lift()
  expect faults_in(picnic) == []
}

test "a stitch still covers its crossing at a sharp bend, and in a tight fold" {
  bend: List<Step> = [:press(:part, 0, 0), :move(0, 0), :press(:fray, 0, 3)]
  fold: List<Step> = [
    :press(:part, 16, 12), :move(4, 8), :press(:pinch, 0, 7), :press(:pinch, 1, 19), :move(37, 0),
  ]
  var picnic = Picnic(:gingham, 8, 6, :pinch)
  for step in each(bend, fold) { take_step(edit picnic, step) }
  expect faults_in(picnic) == []
}

// The crossings of a scene whose pixel, in the whole picture, isn't the top thread's.
fn hidden_crossings(blanket: Blanket) -> List<(Int, Int)> {
  origin = Vector { x: 96.0, y: 96.0 }
  pixels = render(
    Raster { width: 560, height: 368, origin, step: Vector { x: 16.0 } },
    stitches(blanket, none),
  )
  var wrong = List<(Int, Int)>()
  for i, spot in blanket.surface.spots {
    (column, row) = (i % 24, i / 24)
    pixel = origin + spot.at * 16.0
    at = (pixel.y.to_int_clamped() * 560 + pixel.x.to_int_clamped()) * 4
    color = Color {
      red: pixels[at],
      green: pixels[at + 1],
      blue: pixels[at + 2],
      opacity: pixels[at + 3],
    }

    stack = stack_at(blanket.weave, column, row)
    is_right = match stack.last() {
      some(id) => color.opacity == 255
        and could_be(color, course_of(blanket, id).dye, washes: washes_for(stack))
      none => color.opacity == 0
    }

    if not is_right { wrong.push((column, row)) }
  }

  wrong
}

test "in the whole picture, the pixel at each crossing has the dye of the thread on top" {
  blanket = scene_of(each(Plaid.all), each(Scene.flat, :puckered, :runs, :frayed)).blanket
  expect hidden_crossings(blanket) == []
}

test "crossings that were covered show their top threads again once the cloth is smoothed" {
  set_time_limit(120s)
  var picnic = scene_of(:hamper, each(Scene.parted, :ruined))
  expect hidden_crossings(picnic.blanket) != []
  for y in [2.0, 9.0, 2.0, 9.0] {
    stroke(edit picnic, :smooth, Vector { x: 0.0, y }, Vector { x: 23.0, y })
  }

  expect hidden_crossings(picnic.blanket) == []
}
