// Finds the run that's under the needle.
import ./blanket { Blanket }
import ./vector { Vector }
import ./weave { Weave }

// A hand that's farther than this from a run doesn't point at it.
const reach = 1.5

// The cloth is never perfectly flat, so distances that differ by less than this are a tie.
const tie = 0.02

// The slots `first..end` of one thread's row or column. They're empty, with something to cross.
pub data Run { id: Size, first: Size, end: Size }

// It's within its thread's row or column.
spec fn Run.fits(self, weave: Weave) -> Bool {
  @id < weave.threads.size and @end <= weave.threads[@id].seats.size
}

// Wherever a needle could make a crossing on this thread, that's in one of the runs.
spec fn are_all_for(runs: [Run], weave: Weave, id: Size) -> Bool {
  require id < weave.threads.size

  every slot in 0..weave.threads[id].seats.size {
    if weave.can_darn(id, slot) {
      any run in runs { run.id == id and run.first <= slot < run.end }
    }
  }
}

pub fn all_runs(weave: Weave) -> List<Run> {
  claim every run in result { run.fits(weave) }
  claim every id in 0..weave.threads.size { are_all_for(result, weave, id) }

  var runs = List<Run>()
  for id in 0..weave.threads.size { runs.append(runs_in(weave, id)) }
  runs
}

pub fn threads_with_runs(weave: Weave) -> List<Int> {
  claim every id in result { 0 <= id < weave.threads.size }
  claim every id in 0..weave.threads.size { result.has(id) == weave.has_run(id) }

  List.filled_by(weave.threads.size, id => id).filter(id => not runs_in(weave, id).is_empty())
}

// A thread that's partly in may have one on each side.
fn runs_in(weave: Weave, id: Size) -> List<Run> {
  require id < weave.threads.size
  claim every run in result { run.fits(weave) }
  claim are_all_for(result, weave, id)
  claim result.is_empty() == not weave.has_run(id)

  thread = weave.threads[id]
  slots = thread.seats.size
  stretches: List<Run> = if thread.is_free() {
    [Run { id, first: 0, end: slots }]
  } else {
    [Run { id, first: 0, end: thread.first }, Run { id, first: thread.end, end: slots }]
  }

  stretches.filter(run => run.has_something_to_cross(weave))
}

fn Run.has_something_to_cross(self, weave: Weave) -> Bool {
  proved require @fits(weave)
  claim result == any slot in @first..@end { weave.can_cross(@id, slot) }

  for slot in @first..@end {
    if weave.can_cross(@id, slot) { return true }
  }

  false
}

// How many crossings a needle would make in it.
pub fn Run.crossings(self, weave: Weave) -> Int {
  claim (result > 0) == any slot in @first..@end { weave.can_darn(@id, slot) }

  var count = 0
  for slot in @first..@end {
    if weave.can_darn(@id, slot) { count += 1 }
  }

  count
}

// Where each of its places is, as the cloth now lies.
pub fn Run.path(self, blanket: Blanket) -> List<Vector> {
  thread = blanket.weave.threads[@id]
  List.filled_by(@end - @first, i => blanket.surface.point(thread, @first + i))
}

pub fn run_at(blanket: Blanket, at: Vector) -> Run? {
  var best: Run? = none, best_distance = reach + 2.0 * tie
  for id, thread in blanket.weave.threads {
    handicap = if thread.axis == :warp { tie } else { 0.0 }
    for run in runs_in(blanket.weave, id) {
      distance = distance_from(run.path(blanket), at)
      if distance <= reach and distance + handicap < best_distance {
        best_distance = distance + handicap
        best = run
      }
    }
  }

  best
}

fn distance_from(path: [Vector], at: Vector) -> F64 {
  var least = path[0].distance_to(at)
  for i in 1..path.size {
    nearest = at.nearest_between(path[i - 1], path[i]) else continue
    least = min(least, nearest.distance_to(at))
  }

  least
}
