import ./picnic { Picnic }
import ./scenes { smooth_flat, stroke, without }

fn id_at(picnic: Picnic, x: F64, y: F64) -> Size? { run_at(picnic.blanket, Vector { x, y })?.id }

test "a run is found from up to a width and a half away, beside it or past its end" {
  var picnic = without([20 + 3], columns: 20)
  smooth_flat(edit picnic)
  expect run_at(picnic.blanket, Vector { x: 7.5, y: 3.0 }) == Run { id: 23, first: 0, end: 20 }
  expect [1.45, 1.55, 4.45, 4.55].map(y => id_at(picnic, 7.5, y)) == [none, 23, 23, none]
  expect [-1.55, -1.45, 20.45, 20.55].map(x => id_at(picnic, x, 3.0)) == [none, 23, 23, none]
}

test "the nearest run is taken, and the row if it's a tie" {
  var picnic = without([20 + 2, 20 + 3, 8], columns: 20)
  smooth_flat(edit picnic)
  expect id_at(picnic, 15.0, 2.4) == 22 and id_at(picnic, 15.0, 2.6) == 23
  expect id_at(picnic, 8.0, 3.0) == 23 and id_at(picnic, 8.7, 3.7) == 23
  expect id_at(picnic, 8.6, 3.7) == 8 and id_at(picnic, 8.7, 3.6) == 23
}

test "at a lost edge, only the row next to the cloth is a run" {
  var picnic = without([20, 21, 22], columns: 20)
  smooth_flat(edit picnic)
  expect [0.0, 1.0, 2.0].map(y => id_at(picnic, 9.0, y)) == [none, 22, 22]
}

test "a thread that's partly in has a run wherever it has left" {
  var picnic = without([], columns: 20)
  smooth_flat(edit picnic)
  stroke(edit picnic, :pinch, Vector { x: 11.0, y: 3.0 }, Vector { x: 10.0, y: 14.0 }, ticks: 60)
  smooth_flat(edit picnic)
  thread = picnic.blanket.weave.threads[23]
  expect 0 < thread.first < 8 and 11 < thread.end < 20
  expect [0.0, 9.0, 19.0].map(x => run_at(picnic.blanket, Vector { x, y: 3.0 })) == [
    Run { id: 23, first: 0, end: thread.first },
    none,
    Run { id: 23, first: thread.end, end: 20 },
  ]
}

test "a run is found where it's seen, when the cloth has been pushed aside" {
  var picnic = without([20 + 3], columns: 20)
  smooth_flat(edit picnic)
  stroke(edit picnic, :part, Vector { x: 9.5, y: 3.5 }, Vector { x: 9.5, y: 3.5 })
  expect id_at(picnic, 9.5, 0.3) == 23 and id_at(picnic, 9.5, 3.5) is none
}
