// Mend, which sends a needle along every run, just as a hand would but all in one go.
import ./blanket { Blanket }
import ./needle { Needle, Refusal }
import ./plaid { Axis, Dye }
import ./runs { Run, all_runs, threads_with_runs }
import ./thread { Side }
import ./weave { Weave }

// The ways in which one press has failed to bring the checks back. Of the threads that are too
// short, those that still have a run are `marked`.
pub data Shortfall { is_short: Bool, marked: Size, has_swapped_dye: Bool }

// Each of these has to fit on one line of the smallest panel.
table too_short(marked: Size) -> Str {
  0    => "Some threads are too short to rebuild the edge."
  1    => "The marked thread is too short. Pull it out."
  else => "The marked threads are too short. Pull them out."
}

pub fn Shortfall.message(self) -> Text {
  var sentences = List<Text>()
  if @is_short { sentences.push(too_short(@marked)) }
  if @has_swapped_dye {
    sentences.push("A dye is in use elsewhere, so another stands in.")
  }

  sentences.join(" ")
}

// Returns what it fell short of, if anything.
pub fn mend(edit blanket: Blanket) -> Refusal? {
  claim blanket.weave.is_mended()
  claim if (old blanket).weave.is_mended() { identical(blanket, old blanket) }
  claim blanket.weave.has_only_gained_on(old blanket.weave)
  claim blanket.weave.has_same_yarn_as(old blanket.weave)
  claim if (old blanket).is_wound_up() { blanket.is_wound_up() }

  if all_runs(blanket.weave).is_empty() { return :no_run_to_mend }

  // A row that's darned in at a lost edge makes a run of the next one.
  var has_swapped_dye = false
  while next_run(blanket.weave) is some(run) {
    thread = copy blanket.weave.threads[run.id]
    dye = if thread.is_free() { dye_for(blanket, run.id) } else { thread.dye }
    if thread.is_free() and dye != blanket.weave.fresh_dye(run.id) { has_swapped_dye = true }
    side: Side = if thread.is_free() or run.first == thread.end { :tail } else { :head }
    var needle = Needle.along(blanket.weave, run, side, dye)
    while not needle.is_done() { needle.sew(edit blanket) }
  }

  // Short threads needn't leave a run, since a place that none of them reaches has nothing to
  // cross.
  is_short = blanket.weave.threads.any(thread => thread.end - thread.first < thread.seats.size)
  if not (is_short or has_swapped_dye) { return none }
  :fell_short(Shortfall {
    is_short,
    marked: threads_with_runs(blanket.weave).size,
    has_swapped_dye,
  })
}

// A needle lays its own end out afresh, but an end that it only crosses keeps its shape. So
// unfinished threads go first, and then long runs before short ones, which lets a lost edge be
// rebuilt along its rows and not through its fringe.
fn next_run(weave: Weave) -> Run? {
  claim (result is none) == weave.is_mended()

  all_runs(weave)
    .filter(run => run.crossings(weave) > 0)
    .max_by(run => (not weave.threads[run.id].is_free(), run.crossings(weave)))
}

// An empty row or column gets its fresh dye. If all of that has been darned in elsewhere, it gets
// one that no other is waiting for.
fn dye_for(blanket: Blanket, id: Size) -> Dye {
  (axis, fresh) = (blanket.weave.threads[id].axis, blanket.weave.fresh_dye(id))
  if not blanket.spares(axis, fresh).is_empty() { return fresh }
  Dye.all.first_where(dye => blanket.spares(axis, dye).size > waiting_for(blanket.weave, axis, dye))
    else panic("the ball has a thread for each empty row and column")
}

// How many of the empty rows, or of the empty columns, had this dye in the fresh blanket.
fn waiting_for(weave: Weave, axis: Axis, dye: Dye) -> Int {
  var count = 0
  for id, thread in weave.threads {
    if thread.is_free() and thread.axis == axis and weave.fresh_dye(id) == dye { count += 1 }
  }

  count
}
