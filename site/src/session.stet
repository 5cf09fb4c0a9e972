// The page's state, and the loop that runs the simulation. The loop owns the picnic, which is too
// large to be a var, so handlers send it their input and it publishes what the views need.
import browser
import ./camera { Screen }
import ./notice { Notice }
import ./picnic { Picnic, Skein, ticks_per_second }
import ./plaid { Dye, Plaid }
import ./readout { Readout }
import ./sound
import ./stage { Stage, measure_screen }
import ./tool { Tool }
import ./vector { Vector }

pub type Input =
  // To a pixel, measured from the top left corner of the window.
  | move(Vector)
  // The same for a pointer that isn't pressed, or none once that has left.
  | hover(Vector?)
  // By some threads' widths.
  | nudge(Vector)
  | press
  | lift
  | press_or_lift
  | withdraw
  | choose(Tool)
  | pick(Dye)
  | mend
  | spread(Plaid)
  | resize
  | repaint

// After a longer wait for a frame than this, the simulation doesn't try to catch up.
const most_ticks_per_frame = 6

var inputs: List<Input> = []

pub var tool = Tool.pinch
pub var readout: Readout? = none
pub var skeins: List<Skein> = []
pub var chosen_dye: Dye? = none
pub var notice: Notice? = none

// Where on the screen to invite a first pull.
pub var invitation: Vector? = none
pub var thread_count = 0
pub var free_count = 0
pub live is_unraveled = @thread_count > 0 and @free_count == @thread_count

pub fn send(input: Input) { @inputs.push(input) }

pub fn choose_tool(chosen: Tool) {
  @tool = chosen
  send(:choose(chosen))
}

// A canvas that the browser has lost comes back blank, with a new pen. They usually all come back
// together, and painting them once is enough.
fn ask_to_repaint() {
  if not @inputs.has(:repaint) { send(:repaint) }
}

type Session { picnic: Picnic, stage: Stage, needs_paint: Bool = true }

fn Session.new(plaid: Plaid, tool: Tool) -> Session {
  screen = measure_screen()
  (columns, rows) = screen.thread_counts()
  picnic = Picnic(plaid, columns, rows, tool)
  Session { stage: Stage(screen, picnic.blanket), picnic }
}

fn Session.take_input(edit self, input: Input) {
  // No input moves a thread by itself, only Mend adds any, and only a swatch replaces the blanket.
  claim input is :spread(_) | :mend or identical(@picnic.blanket.weave, old @picnic.blanket.weave)
  claim if input == :mend {
    @picnic.blanket.weave.has_only_gained_on(old @picnic.blanket.weave)
  }

  match input {
    :move(pixel) => @move_hand(pixel)
    // The keyboard has the hand, and a mouse that's bumped mustn't yank what it holds.
    :hover(_) if @picnic.gesture != :resting => return
    :hover(some(pixel)) => @move_hand(pixel)
    :hover(none) => @picnic.withdraw_hand()
    :nudge(step) => @nudge(step)
    :press_or_lift => {
      @nudge(Vector {})
      if @picnic.gesture == :resting { @picnic.press() } else { @picnic.lift() }
    }
    :press => @picnic.press()
    :lift => @picnic.lift()
    :withdraw => @picnic.withdraw_hand()
    :choose(chosen) => @picnic.choose_tool(chosen)
    :pick(dye) => @picnic.pick_dye(dye)
    :mend => @picnic.mend()
    :spread(plaid) => self = Session(plaid, @picnic.tool)
    :resize => {
      @picnic.withdraw_hand()
      @set_stage(measure_screen())
    }
    :repaint => @set_stage(copy @stage.camera.screen)
  }
}

fn Session.set_stage(edit self, screen: Screen) {
  @stage = Stage(screen, @picnic.blanket)
  @needs_paint = true
}

fn Session.move_hand(edit self, pixel: Vector) {
  camera = @stage.camera
  @picnic.move_hand(camera.to_ground(pixel), is_at_edge: camera.screen.is_at_edge(pixel))
}

// A hand that's away comes back at the loop, or else at the middle. It can't be steered off the
// screen.
fn Session.nudge(edit self, step: Vector) {
  weave = @picnic.blanket.weave
  middle = Vector { x: F64(weave.columns / 2), y: F64(weave.rows / 2) }
  from = @picnic.hand else (@picnic.invitation else middle)
  @move_hand(@stage.camera.step_from(@stage.camera.to_screen(from), step))
}

// Returns whether the cloth has to be painted again.
fn Session.advance(edit self, ticks: Int) -> Bool {
  for _ in 0..ticks {
    if @picnic.tick() { @needs_paint = true }
    if @picnic.has_just_slipped() { sound_slip(@picnic) }
  }

  replace(edit @needs_paint, false)
}

fn sound_slip(picnic: Picnic) {
  pinch = picnic.pinch() else return
  crossings = picnic.readout(pinch.id).crossings()
  if crossings == 0 { sound.come_free() } else { sound.slip(crossings) }
}

fn show(session: Session, has_moved: Bool) {
  picnic = session.picnic
  chosen = picnic.chosen_thread()
  if has_moved { session.stage.paint_cloth(picnic) }
  session.stage.paint_hand(picnic, chosen)
  @readout = chosen.map(id => picnic.readout(id))
  @skeins = if picnic.tool == :darn { picnic.skeins() } else { [] }
  @chosen_dye = if picnic.tool == :darn { picnic.chosen_dye() } else { none }
  @notice = picnic.notice
  @invitation = picnic.invitation.map(tip => session.stage.camera.to_screen(tip))
  @thread_count = picnic.blanket.weave.threads.size
  @free_count = picnic.blanket.weave.free_count()
}

pub fn run() {
  // This event doesn't bubble, so it's heard on its way down to any canvas.
  document.on_contextrestored(_ => ask_to_repaint(), capture: true)
  var session = Session(:hamper, @tool)
  loop {
    await run_until_still(edit session)
    await until not @inputs.is_empty()
  }
}

fn run_until_still(edit session: Session) {
  var last_frame: F64? = none, ticks_owed = 1.0
  loop {
    now = await Window.next_frame()
    ticks_owed += (now - (last_frame else now)) / 1000.0 * ticks_per_second
    last_frame = now
    ticks = ticks_owed.round().to_int_clamped(0, most_ticks_per_frame)
    ticks_owed = min(ticks_owed - F64(ticks), 0.5)
    if ticks == 0 { continue }

    for input in replace(edit @inputs, []) { session.take_input(input) }
    has_moved = session.advance(ticks)
    show(session, has_moved)
    if not has_moved and session.picnic.gesture == :resting { return }
  }
}
