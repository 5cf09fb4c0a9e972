// Darning by hand, on the page.
import test_tabs { becomes_true, css, wait }
import ./grid { laptop, narrowest, phone }
import ./helpers {
  choose, find_thread, gauge_at, hold, open_window, pick, point, pull_out_column, pull_out_row,
  pull_out_weft, smooth_row, take_hold,
}
import ./readings {
  ball_dyes, dye_at, grams, is_pale, offered, overlaid_columns, pulled_count, text_of,
}
import ./vector { Vector }

with test_tabs

test "a gold weft is darned into a scarlet one's row, and can be puckered and pulled out again" {
  set_time_limit(240s)
  tab = open_window(laptop)
  for row in [11, 16] { pull_out_row(tab, row) }
  choose(tab, "Darn")
  expect offered(tab) == ["Scarlet 1 0", "Gold 1 0"]
  expect text_of(tab, "#hint") == "Hold on a run to darn it with scarlet."
  pick(tab, "Gold")
  expect tab.attribute("Gold, 1 weft and 0 warps", "aria-pressed") == "true"
  hold(tab, laptop.at(30, 16))
  expect text_of(tab, "header p") == "1 of 114 threads pulled out" and ball_dyes(tab) == ["scarlet"]
  smooth_row(tab, 16)
  expect List.filled_by(9, i => dye_at(tab, laptop.at(i + 1, 16))).join(" ")
    == "gold scarlet scarlet gold gold cream cream gold gold"
  expect is_pale(tab, 2, 11) and not is_pale(tab, 2, 16)
  expect gauge_at(tab, 4, 16) == "Gold weft|Grip 216 g, from 72 crossings"
  expect gauge_at(tab, 2, 16) == "Scarlet warp|Grip 123 g, from 41 crossings"

  take_hold(tab, laptop.at(-2, 16))
  point(tab, laptop.at(-7, 16), time: 10s)
  expect text_of(tab, "#thread, #strain, #grip")
    == "Gold weft|Gathering|Grip 216 g, from 72 crossings"
  point(tab, Vector { ..laptop.at(-7, 16), x: 5.0 })
  expect becomes_true(10s, () => pulled_count(tab) == 2)
  tab.pointer_up()
  choose(tab, "Darn")
  expect offered(tab) == ["Scarlet 1 0", "Gold 1 0"]
}

test "a warp won't go in a row, and a darned warp and weft cross in the loom's order" {
  set_time_limit(240s)
  tab = open_window(laptop)
  pull_out_row(tab, 11)
  pull_out_column(tab, 20)
  choose(tab, "Darn")
  pick(tab, "Pine")
  hold(tab, laptop.at(50, 11))
  expect text_of(tab, "#hint") == "No pine weft on the ball"
  expect offered(tab) == ["Pine 0 1", "Gold 1 0"] and pulled_count(tab) == 2
  pick(tab, "Gold")
  hold(tab, laptop.at(50, 11))
  smooth_row(tab, 11)
  expect gauge_at(tab, 49, 11) == "Gold weft|Grip 213 g, from 71 crossings"
  choose(tab, "Darn")
  hold(tab, laptop.at(20, 30))
  expect pulled_count(tab) == 0 and offered(tab) == [] and ball_dyes(tab) == ["grass"]
  smooth_row(tab, 11)
  expect gauge_at(tab, 20, 11) == "Pine warp|Grip 126 g, from 42 crossings"
  expect gauge_at(tab, 49, 11) == "Gold weft|Grip 216 g, from 72 crossings"
  expect dye_at(tab, laptop.at(20, 11)) == "pine"
}

test "letting go leaves the rest hanging, and the needle carries on with it" {
  set_time_limit(240s)
  tab = open_window(laptop)
  pull_out_row(tab, 11)
  smooth_row(tab, 11)
  choose(tab, "Darn")
  hold(tab, laptop.at(10, 11), time: 1s)
  expect pulled_count(tab) == 0 and ball_dyes(tab) == ["grass"]

  // The page counts time in frames, so it's 30 crossings to within one. needle.tests is exact.
  expect gauge_at(tab, 1, 11).starts_with("Gold weft") and 87 <= grams(tab, "#grip") <= 93
  expect is_pale(tab, 35, 11)
  choose(tab, "Darn")
  hold(tab, laptop.at(60, 11))
  expect gauge_at(tab, 1, 11) == "Gold weft|Grip 216 g, from 72 crossings"
  for column in [-3, 76] {
    point(tab, laptop.at(column, 11))
    expect text_of(tab, "#thread") == "Gold weft"
  }
}

test "pointing highlights a run, and a needle goes along it while the mouse is elsewhere" {
  set_time_limit(240s)
  tab = open_window(laptop)
  pull_out_row(tab, 11)
  smooth_row(tab, 11)
  choose(tab, "Darn")
  point(tab, laptop.at(8, 13))
  expect overlaid_columns(tab, 11) == []
  point(tab, laptop.at(8, 12))
  expect overlaid_columns(tab, 11).size == 7
  tab.pointer_down()
  point(tab, Vector { x: 640.0, y: 750.0 }, time: 1s)
  expect overlaid_columns(tab, 11) == [33]
  wait(1s)
  expect overlaid_columns(tab, 11) == [63]
  wait(1s)
  expect overlaid_columns(tab, 11) == []
}

test "a thread that has been drawn partway out is too short to darn" {
  set_time_limit(240s)
  tab = open_window(laptop)
  pull_out_row(tab, 11)
  take_hold(tab, laptop.at(0, 6))
  point(tab, Vector { ..laptop.at(0, 6), x: 5.0 })
  expect becomes_true(10s, () => grams(tab, "#grip") <= 216 - 30)
  tab.pointer_up()
  wait(500ms)
  smooth_row(tab, 6)
  before = gauge_at(tab, 30, 6)
  choose(tab, "Darn")
  hold(tab, laptop.at(70, 6))
  expect text_of(tab, "#hint") == "This thread is too short and has to be pulled out first."
  expect offered(tab) == ["Gold 1 0"] and pulled_count(tab) == 1
  expect before.contains("weft") and gauge_at(tab, 30, 6) == before

  choose(tab, "Darn")
  choose(tab, "Mend")
  expect text_of(tab, "#hint") == "The marked thread is too short. Pull it out."
  expect pulled_count(tab) == 0 and gauge_at(tab, 30, 6) == before
}

test "a lost edge is rebuilt a row at a time" {
  set_time_limit(240s)
  tab = open_window(laptop)
  for row in [1, 2] { pull_out_row(tab, row) }
  expect gauge_at(tab, 41, 29) == "Scarlet warp|Grip 120 g, from 40 crossings"
  for (row, dye, grip) in [(2, "Navy", 123), (1, "Gold", 126)] {
    choose(tab, "Darn")
    pick(tab, dye)
    hold(tab, laptop.at(30, row))
    expect gauge_at(tab, 41, 29) == "Scarlet warp|Grip {grip} g, from {grip / 3} crossings"
  }

  smooth_row(tab, 1)
  expect gauge_at(tab, 31, 1) == "Gold weft|Grip 216 g, from 72 crossings"
  expect gauge_at(tab, 31, 2) == "Navy weft|Grip 216 g, from 72 crossings"
  expect dye_at(tab, laptop.at(34, -3)) == "scarlet" and dye_at(tab, laptop.at(34, -6)) == "grass"
}

test "there's no run in a whole blanket, or in one that has all been pulled out" {
  set_time_limit(240s)
  tab = open_window(narrowest)
  pixels = [1, 12, 24].map(place => narrowest.at(place, place))
  choose(tab, "Darn")
  expect text_of(tab, "#hint").starts_with("Hold on a run")
  hold(tab, pixels[1], time: 500ms)
  expect text_of(tab, "#hint") == "There's no run here." and pulled_count(tab) == 0
  choose(tab, "Mend")
  expect text_of(tab, "#hint") == "There's no run to mend." and pulled_count(tab) == 0
  choose(tab, "Pinch")
  expect tab.is_visible("Go on, pull it")
  for row in 1..=24 { pull_out_weft(tab, narrowest, row) }
  choose(tab, "Darn")
  yarn: List<Text> = ["Scarlet 12 12", "Navy 6 6", "Pine 2 2", "Gold 2 2", "Cream 2 2"]
  expect text_of(tab, "header p") == "48 of 48 threads pulled out" and offered(tab) == yarn
  for pixel in pixels {
    hold(tab, pixel, time: 500ms)
    expect text_of(tab, "#hint") == "There's no run here."
    expect pulled_count(tab) == 48 and offered(tab) == yarn
  }

  choose(tab, "Mend")
  expect text_of(tab, "#hint") == "There's no run to mend."
  expect pulled_count(tab) == 48 and offered(tab) == yarn
}

test "on a turned blanket, a finger darns the run that it pressed, even from over the controls" {
  set_time_limit(240s)
  tab = open_window(phone)
  pull_out_row(tab, 6, grid: phone)
  tab.resize(800, 390)
  choose(tab, "Darn")
  turned = phone.resized(800, 390)
  run = turned.at(26, 6)
  tab.finger_down(css("#hand"), run.x, run.y)
  tab.finger_move(css("#hand"), 400.0, 360.0)
  wait(1500ms)
  tab.finger_up()
  _ = find_thread(tab, turned.along_row(6, 8), "Navy weft")
  expect pulled_count(tab) == 0 and text_of(tab, "#grip") == "Grip 96 g, from 32 crossings"
}
