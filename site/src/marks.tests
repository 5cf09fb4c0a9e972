// The marks that Mend leaves, on the page.
import test_tabs { css }
import ./grid { laptop }
import ./helpers { choose, draw_until, gauge_at, hold, open_window, pull_out, smooth_row, tug_loop }
import ./readings { marks_on, pulled_count, text_of }
import ./vector { Vector }

with test_tabs

test "Mend marks the thread that's too short, until it's pinched" {
  set_time_limit(240s)
  tab = open_window(laptop)
  tug_loop(tab)
  smooth_row(tab, 21)
  choose(tab, "Darn")
  expect marks_on(tab) == ([], [])
  for column in [5, 68] {
    choose(tab, "Mend")
    expect marks_on(tab, column: column) == ([21], [])
    expect text_of(tab, "#hint") == "The marked thread is too short. Pull it out."
  }

  // The thread itself shows through the mark.
  expect tab.color_at(css("#hand"), laptop.at(47, 21).x, laptop.at(47, 21).y).a == 0
  expect gauge_at(tab, 47, 21).starts_with("Cream weft") and marks_on(tab) == ([21], [])
  hold(tab, laptop.at(47, 21), time: 200ms)
  expect marks_on(tab) == ([], [])

  pull_out(tab, laptop.at(47, 21), Vector { ..laptop.at(47, 21), y: 5.0 })
  choose(tab, "Darn")
  choose(tab, "Mend")
  smooth_row(tab, 21)
  expect gauge_at(tab, 47, 21) == "Cream weft|Grip 216 g, from 72 crossings"
  expect marks_on(tab) == ([], [])
}

test "a mark moves with the cloth, and a fresh blanket has none" {
  set_time_limit(240s)
  tab = open_window(laptop)
  tug_loop(tab)
  smooth_row(tab, 21)
  choose(tab, "Darn")
  choose(tab, "Mend")
  choose(tab, "Part")
  hold(tab, laptop.between(60.5, 21.5), time: 1s)
  expect marks_on(tab) == ([18], []) and marks_on(tab, column: 10) == ([21], [])
  choose(tab, "Fresh Hamper blanket")
  expect marks_on(tab) == ([], [])
}

test "a row and a column are both marked, and their marks outlast the message" {
  set_time_limit(240s)
  tab = open_window(laptop)
  draw_until(tab, laptop.at(20, 0), Vector { ..laptop.at(20, 0), y: 5.0 }, 111)
  draw_until(tab, laptop.at(0, 11), Vector { ..laptop.at(0, 11), x: 5.0 }, 201)
  choose(tab, "Darn")
  usual_hint = text_of(tab, "#hint")
  choose(tab, "Mend")
  expect text_of(tab, "#hint") == "The marked threads are too short. Pull them out."

  // Drawing row 11 has gathered the cloth, so column 20 lies a place to the left until it's
  // smoothed.
  expect pulled_count(tab) == 0 and marks_on(tab, column: 50, row: 16) == ([11], [19])
  choose(tab, "Smooth")
  choose(tab, "Darn")
  expect text_of(tab, "#hint") == usual_hint and usual_hint.starts_with("Hold on a run")
  expect marks_on(tab, column: 50, row: 16) == ([11], [19])
  smooth_row(tab, 13)
  expect marks_on(tab, column: 50, row: 16) == ([11], [20])
}
