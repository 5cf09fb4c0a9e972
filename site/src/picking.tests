import ./picnic { Picnic }
import ./plaid { Plaid }
import ./scenes { Scene, Step, distance_to_link, scene_of, take_step }

// Whether a pinch takes a thread that passes within `leeway`, or loose yarn that's lying nearby.
fn takes_yarn_at(blanket: Blanket, point: Vector, leeway: F64) -> Bool {
  id = pinch_at(blanket, point)?.id else return false
  beads = blanket.strands[id].beads
  for bead, position in beads {
    is_nearby = position.distance_to(point) < leeway + 1.2
    if is_nearby and not blanket.weave.threads[id].is_woven(bead) { return true }
  }

  distances = List.filled_by(beads.size - 1, i => distance_to_link(beads[i], beads[i + 1], point))
  distances.any(distance => distance < leeway)
}

// The points along each thread at which a pinch misses. Close to a crossing it may take whichever
// thread is on top there, but on bare yarn it has to take what's right under it.
fn misses_in(blanket: Blanket) -> List<Text> {
  var misses = List<Text>()
  for id, strand in blanket.strands {
    if blanket.ball.wound(id) > 0 { continue }
    for bead in 0..strand.beads.size - 1 {
      (from, to) = (strand.beads[bead], strand.beads[bead + 1])
      for share in [0.0, 0.3, 0.6] {
        point = from.toward(to, share)
        to_bead = min(point.distance_to(from), point.distance_to(to))
        leeway = 0.02 + (if to_bead > 0.75 { 0.0 } else { to_bead })
        if not takes_yarn_at(blanket, point, leeway) {
          misses.push("thread {id} at {F64(bead) + share}")
        }
      }
    }
  }

  misses
}

test "a pinch on any yarn takes the thread that's there" {
  set_time_limit(120s)
  expect misses_in(scene_of(:hamper, each(Scene.all)).blanket) == []
}

test "a pinch finds the yarn whatever the hand has done" (plaid: Plaid, steps: List<Step>) {
  set_time_limit(120s)
  var picnic = Picnic(plaid, 8, 6, :pinch)
  for step in steps { take_step(edit picnic, step) }
  picnic.lift()
  expect misses_in(picnic.blanket) == []
}
