fn longest_link(strand: Strand) -> F64 {
  links =
    List.filled_by(strand.beads.size - 1, i => strand.beads[i].distance_to(strand.beads[i + 1]))
  links.max() else panic("a strand has links")
}

fn fringed() -> (Thread, Strand) {
  thread = Thread(:weft, 1, :gold, 8, 5)
  (thread, Strand(thread, Surface(8, 3), 0))
}

test "a new strand lies along its row, with its fringe pointing outward" {
  (_, strand) = fringed()
  expect strand.beads[5] == Vector { y: 1.0 } and strand.beads[12] == Vector { x: 7.0, y: 1.0 }
  expect strand.beads[0].x < -4.0 and strand.beads[17].x > 11.0
}

test "dragged yarn keeps its length, and then settles" (path: List<(i8, i8)>) {
  var strand = fringed().1
  whole = [Stretch { from: 0, to: 17, is_from_fixed: true, is_to_fixed: false }]
  for (x, y) in path {
    strand.move(0, Vector { x: F64(x), y: F64(y) })
    strand.follow(whole)
    expect longest_link(strand) < 1.001
  }

  for _ in 0..settling_ticks { strand.follow(whole) }
  expect strand.is_settled()
}

test "yarn that's pulled taut between two points is straight" {
  var (thread, strand) = fringed()
  strand.drag(thread, [0], none, Vector { y: 11.0 })
  expect strand.beads[2].distance_to(Vector { y: 7.0 }) < 1e-9
}

test "following leaves a loop as it lies, however much its strand is disturbed" {
  var (thread, strand) = fringed()
  for side in Side.all {
    for _ in 0..5 { thread.slide(4, side) }
  }

  [yarn] = thread.loops() else panic("both fringes have gone into one loop")
  strand.seat(thread, Surface(8, 3))
  _ = strand.lay_loop(yarn.from, yarn.to)
  laid = copy strand.beads
  strand.disturb()
  strand.follow([yarn])
  expect strand.beads == laid
}
