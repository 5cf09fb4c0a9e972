// Mend, which sends a needle along every run, just as a hand would but all in one go.
import ./blanket { Blanket }
import ./needle { Needle }
import ./plaid { Axis, Dye }
import ./runs { Run, all_runs, threads_with_runs }
import ./thread { Side }
import ./weave { Weave }

// What a press has to report, unless it has brought all the checks back.
pub type Report = nothing_to_mend | fell_short(Shortfall)

// One press can fall short in both ways.
pub data Shortfall { shortage: Shortage?, has_swapped_dye: Bool }

// What has been left empty, since some threads are too short.
pub type Shortage =
  // The ids of the threads that still have a run.
  | runs_left_in(List<Int>)
  // Only places that no thread reaches, which have nothing to cross and so aren't runs.
  | edge_out_of_reach

// The ids of the threads that the press has left with a run.
pub fn threads_to_mark(report: Report?) -> List<Int> {
  if report is some(:fell_short(shortfall)) and shortfall.shortage is some(:runs_left_in(ids)) {
    return ids
  }

  []
}

pub fn mend(edit blanket: Blanket) -> Report? {
  claim blanket.weave.is_mended()
  claim if (old blanket).weave.is_mended() { identical(blanket, old blanket) }
  claim blanket.weave.has_only_gained_on(old blanket.weave)
  claim blanket.weave.has_same_yarn_as(old blanket.weave)
  claim if (old blanket).is_wound_up() { blanket.is_wound_up() }
  claim every id in threads_to_mark(result) { 0 <= id < blanket.weave.threads.size }
  claim every id in 0..blanket.weave.threads.size {
    threads_to_mark(result).has(id) == blanket.weave.has_run(id)
  }

  if threads_with_runs(blanket.weave).is_empty() { return :nothing_to_mend }

  // A row that's darned in at a lost edge makes a run of the next one.
  var has_swapped_dye = false
  while next_run(blanket.weave) is some(run) {
    thread = copy blanket.weave.threads[run.id]
    dye = if thread.is_free() { dye_for(blanket, run.id) } else { thread.dye }
    if thread.is_free() and dye != blanket.weave.fresh_dye(run.id) { has_swapped_dye = true }
    side: Side = if thread.is_free() or run.first == thread.end { :tail } else { :head }
    var needle = Needle.along(blanket.weave, run, side, dye)
    while not needle.is_done() { needle.sew(edit blanket) }
  }

  shortage = shortage_in(blanket.weave)
  if shortage is none and not has_swapped_dye { return none }
  :fell_short(Shortfall { shortage, has_swapped_dye })
}

fn shortage_in(weave: Weave) -> Shortage? {
  ids = threads_with_runs(weave)
  if not ids.is_empty() { return :runs_left_in(ids) }
  has_empty_place = weave.threads.any(thread => thread.end - thread.first < thread.seats.size)
  if has_empty_place { :edge_out_of_reach } else { none }
}

// A needle lays its own end out afresh, but an end that it only crosses keeps its shape. So
// unfinished threads go first, and then long runs before short ones, which lets a lost edge be
// rebuilt along its rows and not through its fringe.
fn next_run(weave: Weave) -> Run? {
  claim (result is none) == weave.is_mended()

  all_runs(weave)
    .filter(run => run.crossings(weave) > 0)
    .max_by(run => (not weave.threads[run.id].is_free(), run.crossings(weave)))
}

// An empty row or column gets its fresh dye. If all of that has been darned in elsewhere, it gets
// one that no other is waiting for.
fn dye_for(blanket: Blanket, id: Size) -> Dye {
  (axis, fresh) = (blanket.weave.threads[id].axis, blanket.weave.fresh_dye(id))
  if not blanket.spares(axis, fresh).is_empty() { return fresh }
  Dye.all.first_where(dye => blanket.spares(axis, dye).size > waiting_for(blanket.weave, axis, dye))
    else panic("the ball has a thread for each empty row and column")
}

// How many of the empty rows, or of the empty columns, had this dye in the fresh blanket.
fn waiting_for(weave: Weave, axis: Axis, dye: Dye) -> Int {
  var count = 0
  for id, thread in weave.threads {
    if thread.is_free() and thread.axis == axis and weave.fresh_dye(id) == dye { count += 1 }
  }

  count
}
