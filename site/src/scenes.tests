// What the tests without a page share: things to do to a blanket, blankets that have been played
// with, and ways to judge what's drawn. Like the code, these tests count rows and columns from 0.
import ./picnic { Picnic }
import ./plaid { Dye, Plaid }
import ./tool { Tool }
import ./vector { Vector }
import ./yarn { Color }

// A place is in quarters of a thread's width.
pub type Step = move(i8, i8) | move_to_edge(i8, i8) | press(Tool, u8, u8) | lift | withdraw

pub fn give_input(edit picnic: Picnic, step: Step) {
  match step {
    :move(x, y) => picnic.move_hand(Vector { x: F64(x), y: F64(y) } / 4.0)
    :move_to_edge(x, y) => picnic.move_hand(Vector { x: F64(x), y: F64(y) } / 4.0, is_at_edge: true)
    :press(tool, x, y) => {
      picnic.choose_tool(tool)
      picnic.move_hand(Vector { x: F64(x % 56) - 12.0, y: F64(y % 48) - 12.0 } / 4.0)
      picnic.press()
    }
    :lift => picnic.lift()
    :withdraw => picnic.withdraw_hand()
  }
}

pub fn take_step(edit picnic: Picnic, step: Step) {
  give_input(edit picnic, step)
  for _ in 0..6 { _ = picnic.tick() }
}

// Presses at one place, moves to another over 20 ticks, and stays there for `ticks` more.
pub fn stroke(edit picnic: Picnic, tool: Tool, from: Vector, to: Vector, ticks: Int = 20) {
  picnic.choose_tool(tool)
  picnic.move_hand(from)
  picnic.press()
  for tick in 0..20 + ticks {
    picnic.move_hand(from.toward(to, min(F64(tick) / 20.0, 1.0)))
    _ = picnic.tick()
  }
}

// Takes a thread by a bead that nothing else is lying on, and returns where that is.
pub fn take_thread(edit picnic: Picnic, id: Size) -> Vector {
  picnic.choose_tool(:pinch)
  for at in copy picnic.blanket.strands[id].beads {
    picnic.move_hand(at)
    picnic.press()
    if picnic.pinch()?.id == id { return at }
  }

  panic("thread {id} can't be pinched")
}

// Draws a thread right out, and lets go of it this far away.
pub fn pull_out(edit picnic: Picnic, id: Size, distance: F64 = 200.0) {
  at = take_thread(edit picnic, id)
  picnic.move_hand(at - picnic.blanket.weave.threads[id].direction() * distance)
  while not picnic.blanket.weave.threads[id].is_free() { _ = picnic.tick() }
  picnic.lift()
}

// A Hamper blanket, once some of its threads have been pulled out.
pub fn without(ids: [Int], columns: u8 = 24, rows: u8 = 12) -> Picnic {
  var picnic = Picnic(:hamper, columns, rows, :pinch)
  for id in ids { pull_out(edit picnic, id) }
  picnic
}

// Lets go, and waits for everything to stop moving.
pub fn rest(edit picnic: Picnic) {
  picnic.lift()
  expect_stillness(600, () => picnic.tick())
}

// `tick` lets a tick pass, and says whether anything moved.
pub fn expect_stillness(ticks: Int, tick: fn() -> Bool) {
  for _ in 0..ticks {
    if not tick() { return }
  }

  panic("the blanket never came to rest")
}

// Draws a thread slowly out by its head, until the far end has come in by at least this many beads.
pub fn draw_by(edit picnic: Picnic, id: Size, beads: Int) {
  was = copy picnic.blanket.weave.threads[id]
  var at = take_thread(edit picnic, id)
  loop {
    thread = picnic.blanket.weave.threads[id]
    if thread.is_free() or thread.seats[was.first] - was.seats[was.first] >= beads { break }
    at -= was.direction() * 0.3
    picnic.move_hand(at)
    _ = picnic.tick()
  }

  picnic.lift()
}

// Presses a palm on every part of the cloth, and lets it settle.
pub fn smooth_flat(edit picnic: Picnic) {
  picnic.choose_tool(:smooth)
  (columns, rows) = (picnic.blanket.weave.columns, picnic.blanket.weave.rows)
  for y in 0..rows + 6 by 7 {
    for x in 0..columns + 6 by 7 {
      picnic.move_hand(Vector { x: F64(x), y: F64(y) })
      picnic.press()
      for _ in 0..16 { _ = picnic.tick() }
    }
  }

  picnic.lift()
  for _ in 0..30 { _ = picnic.tick() }
}

// Holds Darn at one place, and lets go.
pub fn darn(edit picnic: Picnic, x: F64, y: F64, dye: Dye? = none, ticks: Int = 180) {
  picnic.choose_tool(:darn)
  if dye is some(picked) { picnic.pick_dye(picked) }
  picnic.move_hand(Vector { x, y })
  picnic.press()
  for _ in 0..ticks { _ = picnic.tick() }
  picnic.lift()
}

pub fn press_mend(edit picnic: Picnic) {
  picnic.choose_tool(:darn)
  picnic.mend()
}

// Random steps seldom get a thread out, so these are larger. A darn picks one of the places where a
// thread is missing and one of the ball's dyes, and is held for some ticks.
pub type Deed = pull(u8) | draw(u8, u8) | darn(Hold) | mend | play(Step)
pub data Hold { place: u8, dye: u8, ticks: u8 }
pub type Deeds = List<Deed> where it.size <= 40

// Points Darn at a place where a thread is missing, if there is one.
pub fn aim(edit picnic: Picnic, hold: Hold) {
  picnic.choose_tool(:darn)
  skeins = picnic.skeins()
  if not skeins.is_empty() { picnic.pick_dye(skeins[Int(hold.dye) % skeins.size].dye) }
  (weave, spots) = (picnic.blanket.weave, picnic.blanket.surface.spots)
  gaps = List
    .filled_by(spots.size, i => i)
    .filter(i => not weave.crosses(i % weave.columns, i / weave.columns))
  at = copy spots[if gaps.is_empty() { 0 } else { gaps[Int(hold.place) * 7 % gaps.size] }].at
  picnic.move_hand(at + Vector.from_angle(F64(hold.ticks)) * 0.2)
}

pub fn carry_out(edit picnic: Picnic, deed: Deed) {
  in_cloth = List
    .filled_by(picnic.blanket.strands.size, id => id)
    .filter(id => not picnic.blanket.weave.threads[id].is_free())
  match deed {
    :pull(_) | :draw(_, _) if in_cloth.is_empty() => return
    :pull(choice) => pull_out(edit picnic, in_cloth[Int(choice) % in_cloth.size])
    :draw(choice, beads) => draw_by(edit picnic, in_cloth[Int(choice) % in_cloth.size], beads % 12)
    :darn(hold) => {
      aim(edit picnic, hold)
      picnic.press()
      for _ in 0..hold.ticks % 20 { _ = picnic.tick() }
    }
    :mend => press_mend(edit picnic)
    :play(step) => take_step(edit picnic, step)
  }
}

// A ruined blanket has puckers, runs, a hole, a gap and a frayed edge, all at once. A darned one
// has a weft in another's row, and half of a warp.
pub type Scene = flat | puckered | runs | parted | frayed | ruined | darned

// A blanket of 24 warps and 12 wefts. In a pucker the hand is still pulling.
pub fn scene_of(plaid: Plaid, scene: Scene) -> Picnic {
  var picnic = Picnic(plaid, 24, 12, :pinch)
  if scene is :runs | :ruined {
    for id in [4, 24 + 8] {
      tip = copy picnic.blanket.strands[id].beads[0]
      stroke(edit picnic, :pinch, tip, tip - picnic.blanket.weave.threads[id].direction() * 70.0)
    }
  }

  if scene == :darned {
    for id in [4, 24 + 1, 24 + 6] { pull_out(edit picnic, id) }
    darn(edit picnic, 20.0, 1.0, dye: plaid.dye_at(6, 12))
    darn(edit picnic, 4.0, 10.0, dye: plaid.dye_at(4, 24), ticks: 14)
  }

  if scene is :frayed | :ruined {
    stroke(edit picnic, :fray, Vector { x: 4.0, y: 14.0 }, Vector { x: 20.0, y: 14.0 })
    stroke(edit picnic, :fray, Vector { x: 8.0, y: -3.0 }, Vector { x: 20.0, y: -3.0 })
  }

  if scene is :parted | :ruined {
    stroke(edit picnic, :part, Vector { x: 17.5, y: 7.5 }, Vector { x: 17.5, y: 7.5 })
  }

  if scene is :puckered | :ruined {
    tip = copy picnic.blanket.strands[24 + 2].beads[0]
    stroke(edit picnic, :pinch, tip, tip - Vector { x: 10.0 })
  }

  picnic
}

// No highlight is lit more than this.
const brightest = 1.6

// Whether some light would give this dye this color, once it was bleached by a percentage in
// `washes`. A channel that's at its brightest says nothing about the light.
pub fn could_be(color: Color, dye: Dye, washes: (Int, Int) = (0, 72)) -> Bool {
  seen = [F64(color.red), F64(color.green), F64(color.blue)]
  (dyed, sunlit) = ([F64(dye.red), F64(dye.green), F64(dye.blue)], [255.0, 248.0, 230.0])
  for half_percents in 2 * washes.0..=2 * washes.1 {
    var washed = [0.0; 3], seen_total = 0.0, washed_total = 0.0
    for i in 0..3 {
      washed[i] = dyed[i] + (sunlit[i] - dyed[i]) * F64(half_percents) / 200.0
      if seen[i] < 255.0 {
        seen_total += seen[i]
        washed_total += washed[i]
      }
    }

    light = if washed_total > 0.0 { seen_total / washed_total } else { brightest }
    if [0, 1, 2].all(i => (min(washed[i] * light, 255.0) - seen[i]).abs() <= 2.5) { return true }
  }

  false
}

// How far a point is from the straight link between two beads. It's worked out here, and not by
// the code that finds yarn, so that the two can be compared.
pub fn distance_to_link(from: Vector, to: Vector, point: Vector) -> F64 {
  (way, offset) = (to - from, point - from)
  share = (offset.x * way.x + offset.y * way.y) / max(way.length().powi(2), 1e-9)
  from.toward(to, share.clamp(0.0, 1.0)).distance_to(point)
}
