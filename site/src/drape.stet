// How far each crossing has been dragged from where it lay. Every thread is a spring between its
// crossings, and the grass draws each one gently back.
import ./thread { Thread }
import ./vector { Vector }
import ./weave { Weave }

// A thread resists being stretched more than the weave resists being skewed.
const along_thread = 0.45
const across_thread = 0.3

// Cloth still leans on itself a little where a thread has gone.
const share_without_thread = 0.2

const grass_spring = 0.005
const snag_spring = 0.5
const damping = 0.87
const steps_per_tick = 4

// A snag that's strained by more than this slips, so a new pull can undo an old one.
const snag_slip = 0.7

// Below this speed the cloth is taken to be still.
const stillness = 0.0006

// The crossings' movement in one direction. Like all the lists here, these go a row at a time.
type Motion { offset: List<F64>, speed: List<F64>, snag: List<F64> }

fn Motion.new(size: Size) -> Motion {
  zeros = List.filled(size, 0.0)
  Motion { offset: zeros, speed: zeros, snag: zeros }
}

// How strongly each crossing is tied to the next one to its right, and to the next one down.
type Ties { columns: u8, right: List<F64>, down: List<F64> }

pub type Drape {
  ties: Ties,
  x: Motion,
  y: Motion,
  // How firmly a pulled thread holds each crossing at its snag, from 0 to 1.
  hold: List<F64>,
  pub readonly is_still: Bool = true,
}

pub fn Drape.new(weave: Weave) -> Drape {
  size = weave.columns * weave.rows
  Drape { ties: Ties(weave), x: Motion(size), y: Motion(size), hold: List.filled(size, 0.0) }
}

fn Ties.new(weave: Weave) -> Ties {
  var ties = Ties { columns: u8(weave.columns), right: [], down: [] }
  for row in 0..weave.rows {
    for column in 0..weave.columns {
      has_weft = weave.has_weft(column, row) and weave.has_weft(column + 1, row)
      has_warp = weave.has_warp(column, row) and weave.has_warp(column, row + 1)
      ties.right.push(tie(column + 1 < weave.columns, has_weft))
      ties.down.push(tie(row + 1 < weave.rows, has_warp))
    }
  }

  ties
}

table tie(has_neighbor: Bool, has_thread: Bool) -> F64 {
  false | _     => 0.0
  true  | false => share_without_thread
  true  | true  => 1.0
}

// Call this when threads have left some of their crossings.
pub fn Drape.retie(edit self, weave: Weave) { @ties = Ties(weave) }

// Call this when one thread has been woven further in. Mend does that thousands of times at once.
pub fn Drape.tie_along(edit self, thread: Thread) {
  edit ties = if thread.axis == :warp { @ties.down } else { @ties.right }
  for slot in thread.first..thread.end - 1 {
    (column, row) = thread.crossing(slot)
    ties[row * @ties.columns + column] = tie(true, true)
  }
}

pub fn Drape.offsets_x(self) -> [F64] { @x.offset }
pub fn Drape.offsets_y(self) -> [F64] { @y.offset }

// How far the cloth that was woven at this point has moved.
pub fn Drape.offset_near(self, point: Vector) -> Vector {
  columns = Int(@ties.columns)
  row = point.y.round().to_int_clamped(0, @hold.size / columns - 1)
  at = row * columns + point.x.round().to_int_clamped(0, columns - 1)
  Vector { x: @x.offset[at], y: @y.offset[at] }
}

// Has a thread haul a crossing toward `offset`. It tightens quickly, and eases off slowly.
pub fn Drape.snag(edit self, at: Int, offset: Vector) {
  present = Vector { x: @x.offset[at], y: @y.offset[at] }
  before = if @hold[at] > 0.0 { Vector { x: @x.snag[at], y: @y.snag[at] } } else { present }
  snag = before.toward(offset, if offset.length() > before.length() { 0.4 } else { 0.06 })
  @x.snag[at] = snag.x
  @y.snag[at] = snag.y
  @hold[at] = 1.0
  @is_still = false
}

// Lets go of a share of whatever snag a crossing has.
pub fn Drape.release(edit self, at: Int, share: F64) {
  if @hold[at] == 0.0 { return }
  @hold[at] = if @hold[at] < 0.01 { 0.0 } else { @hold[at] * (1.0 - share) }
  @is_still = false
}

pub fn Drape.disturb(edit self) { @is_still = false }

pub fn Drape.tick(edit self) {
  fastest_x = @x.tick(@ties, @hold, rightward: along_thread, downward: across_thread)
  fastest_y = @y.tick(@ties, @hold, rightward: across_thread, downward: along_thread)
  @is_still = max(fastest_x, fastest_y) < stillness
}

// Returns the greatest speed.
fn Motion.tick(edit self, ties: Ties, hold: [F64], rightward: F64, downward: F64) -> F64 {
  var fastest = 0.0
  for _ in 0..steps_per_tick {
    @pull_neighbors(ties.right, 1, rightward)
    @pull_neighbors(ties.down, ties.columns, downward)
    for at in 0..@offset.size {
      force = snag_spring * hold[at] * (@snag[at] - @offset[at]) - grass_spring * @offset[at]
      @speed[at] = (@speed[at] + force) * damping
      @offset[at] += @speed[at]
    }
  }

  for at in 0..@offset.size {
    @snag[at] = @snag[at].clamp(@offset[at] - snag_slip, @offset[at] + snag_slip)
    fastest = max(fastest, @speed[at].abs())
  }

  fastest
}

fn Motion.pull_neighbors(edit self, ties: [F64], stride: u8, stiffness: F64) {
  for at in 0..@offset.size - stride {
    force = (@offset[at + stride] - @offset[at]) * ties[at] * stiffness
    @speed[at] += force
    @speed[at + stride] -= force
  }
}
