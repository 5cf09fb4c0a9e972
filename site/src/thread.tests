fn short_thread() -> Thread { Thread(:weft, 0, :gold, 4, 2) }

fn woven(thread: Thread) -> List<Int> { thread.seats[thread.first..thread.end] }

test "the far fringe is drawn in before the end leaves any slot" {
  var thread = short_thread()
  expect woven(thread) == [2, 3, 4, 5]
  thread.slide(4, :head)
  thread.slide(4, :head)
  expect woven(thread) == [0, 1, 2, 3] and thread.first == 0
  thread.slide(4, :head)
  expect woven(thread) == [0, 1, 2] and thread.first == 1
}

test "a loop in the middle takes yarn from each side" {
  var thread = short_thread()
  thread.slide(2, :head)
  thread.slide(2, :tail)
  expect woven(thread) == [1, 2, 5, 6]
  expect [0, 1, 2, 4, 5, 7].map(bead => thread.gap_after(bead)) == [0, 1, 2, 2, 3, 4]
}

test "an old loop is taken up before the fringe moves" {
  var thread = short_thread()
  thread.slide(3, :head)
  expect woven(thread) == [1, 2, 3, 5]
  thread.slide(0, :tail)
  expect woven(thread) == [2, 3, 4, 5]
}

test "a thread comes free once its length has been drawn through" {
  var thread = short_thread()
  for _ in 0..5 { thread.slide(0, :tail) }
  expect woven(thread) == [7]
  thread.slide(0, :tail)
  expect thread.is_free()
}

test "the loose stretches are the two fringes and any loops" {
  var thread = short_thread()
  thread.slide(2, :head)
  expect thread.loose_stretches().map(loose => (loose.from, loose.to)) == [(0, 1), (2, 4), (5, 7)]
  thread.slide(2, :head)
  expect thread.loose_stretches().map(loose => (loose.from, loose.to)) == [(1, 4), (5, 7)]
}

test "a loose end can be woven in for as many slots as it has beads" {
  var thread = Thread(:weft, 0, :gold, 8, 2)
  for _ in 0..4 { thread.slide(0, :tail) }
  thread.keep_only(2, 5)
  expect woven(thread) == [8, 9, 10]
  expect [-1, 0, 1, 2, 4, 5, 6, 8].filter(slot => thread.reaches(slot)) == [0, 1, 5]
  thread.weave_to(5)
  thread.weave_to(0)
  expect woven(thread) == [6, 7, 8, 9, 10, 11] and not thread.reaches(6)
}
