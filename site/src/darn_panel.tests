// Darning on the page.
import test_tabs { BoundingBox, BrowserTab, becomes_true, css, wait }
import ./grid { Grid, laptop, lowest, narrowest, phone }
import ./helpers {
  choose, draw_until, find_thread, gauge_at, hold, open_window, pick, point, press_key, pull_out,
  pull_out_column, pull_out_row, pull_out_weft, resize_to, smooth_all, smooth_row, tab_to,
  take_hold, tug_loop,
}
import ./readings {
  ball_dyes, dye_at, grams, is_inside, is_pale, loop_points_up, marks_across, offered,
  overlaid_columns, pulled_count, text_of,
}
import ./vector { Vector }

with test_tabs

test "a gold weft is darned into a scarlet one's row, and can be puckered and pulled out again" {
  set_time_limit(240s)
  tab = open_window(laptop)
  for row in [11, 16] { pull_out_row(tab, row) }
  choose(tab, "Darn")
  expect offered(tab) == ["Scarlet 1 0", "Gold 1 0"]
  expect text_of(tab, "#hint") == "Hold on a run to darn it with scarlet."
  pick(tab, "Gold")
  expect tab.attribute("Gold, 1 weft and 0 warps", "aria-pressed") == "true"
  hold(tab, laptop.at(30, 16))
  expect text_of(tab, "header p") == "1 of 114 threads pulled out" and ball_dyes(tab) == ["scarlet"]
  smooth_row(tab, 16)
  expect List.filled_by(9, i => dye_at(tab, laptop.at(i + 1, 16))).join(" ")
    == "gold scarlet scarlet gold gold cream cream gold gold"
  expect is_pale(tab, 2, 11) and not is_pale(tab, 2, 16)
  expect gauge_at(tab, 4, 16) == "Gold weft|Grip 216 g, from 72 crossings"
  expect gauge_at(tab, 2, 16) == "Scarlet warp|Grip 123 g, from 41 crossings"

  take_hold(tab, laptop.at(-2, 16))
  point(tab, laptop.at(-7, 16), time: 10s)
  expect text_of(tab, "#thread, #strain, #grip")
    == "Gold weft|Gathering|Grip 216 g, from 72 crossings"
  point(tab, Vector { ..laptop.at(-7, 16), x: 5.0 })
  expect becomes_true(10s, () => pulled_count(tab) == 2)
  tab.pointer_up()
  choose(tab, "Darn")
  expect offered(tab) == ["Scarlet 1 0", "Gold 1 0"]
}

test "a warp won't go in a row, and a darned warp and weft cross in the loom's order" {
  set_time_limit(240s)
  tab = open_window(laptop)
  pull_out_row(tab, 11)
  pull_out_column(tab, 20)
  choose(tab, "Darn")
  pick(tab, "Pine")
  hold(tab, laptop.at(50, 11))
  expect text_of(tab, "#hint") == "No pine weft on the ball"
  expect offered(tab) == ["Pine 0 1", "Gold 1 0"] and pulled_count(tab) == 2
  pick(tab, "Gold")
  hold(tab, laptop.at(50, 11))
  smooth_row(tab, 11)
  expect gauge_at(tab, 49, 11) == "Gold weft|Grip 213 g, from 71 crossings"
  choose(tab, "Darn")
  hold(tab, laptop.at(20, 30))
  expect pulled_count(tab) == 0 and offered(tab) == [] and ball_dyes(tab) == ["grass"]
  smooth_row(tab, 11)
  expect gauge_at(tab, 20, 11) == "Pine warp|Grip 126 g, from 42 crossings"
  expect gauge_at(tab, 49, 11) == "Gold weft|Grip 216 g, from 72 crossings"
  expect dye_at(tab, laptop.at(20, 11)) == "pine"
}

test "letting go leaves the rest hanging, and the needle carries on with it" {
  set_time_limit(240s)
  tab = open_window(laptop)
  pull_out_row(tab, 11)
  smooth_row(tab, 11)
  choose(tab, "Darn")
  hold(tab, laptop.at(10, 11), time: 1s)
  expect pulled_count(tab) == 0 and ball_dyes(tab) == ["grass"]

  // The page counts time in frames, so it's 30 crossings to within one. needle.tests is exact.
  expect gauge_at(tab, 1, 11).starts_with("Gold weft") and 87 <= grams(tab, "#grip") <= 93
  expect is_pale(tab, 35, 11)
  choose(tab, "Darn")
  hold(tab, laptop.at(60, 11))
  expect gauge_at(tab, 1, 11) == "Gold weft|Grip 216 g, from 72 crossings"
  for column in [-3, 76] {
    point(tab, laptop.at(column, 11))
    expect text_of(tab, "#thread") == "Gold weft"
  }
}

test "pointing highlights a run, and a needle goes along it while the mouse is elsewhere" {
  set_time_limit(240s)
  tab = open_window(laptop)
  pull_out_row(tab, 11)
  smooth_row(tab, 11)
  choose(tab, "Darn")
  point(tab, laptop.at(8, 13))
  expect overlaid_columns(tab, 11) == []
  point(tab, laptop.at(8, 12))
  expect overlaid_columns(tab, 11).size == 7
  tab.pointer_down()
  point(tab, Vector { x: 640.0, y: 750.0 }, time: 1s)
  expect overlaid_columns(tab, 11) == [33]
  wait(1s)
  expect overlaid_columns(tab, 11) == [63]
  wait(1s)
  expect overlaid_columns(tab, 11) == []
}

test "a thread that has been drawn partway out is too short to darn" {
  set_time_limit(240s)
  tab = open_window(laptop)
  pull_out_row(tab, 11)
  take_hold(tab, laptop.at(0, 6))
  point(tab, Vector { ..laptop.at(0, 6), x: 5.0 })
  expect becomes_true(10s, () => grams(tab, "#grip") <= 216 - 30)
  tab.pointer_up()
  wait(500ms)
  smooth_row(tab, 6)
  before = gauge_at(tab, 30, 6)
  choose(tab, "Darn")
  hold(tab, laptop.at(70, 6))
  expect text_of(tab, "#hint") == "This thread is too short and has to be pulled out first."
  expect offered(tab) == ["Gold 1 0"] and pulled_count(tab) == 1
  expect before.contains("weft") and gauge_at(tab, 30, 6) == before

  choose(tab, "Darn")
  choose(tab, "Mend")
  expect text_of(tab, "#hint") == "The marked thread is too short. Pull it out."
  expect pulled_count(tab) == 0 and gauge_at(tab, 30, 6) == before
}

test "a lost edge is rebuilt a row at a time" {
  set_time_limit(240s)
  tab = open_window(laptop)
  for row in [1, 2] { pull_out_row(tab, row) }
  expect gauge_at(tab, 41, 29) == "Scarlet warp|Grip 120 g, from 40 crossings"
  for (row, dye, grip) in [(2, "Navy", 123), (1, "Gold", 126)] {
    choose(tab, "Darn")
    pick(tab, dye)
    hold(tab, laptop.at(30, row))
    expect gauge_at(tab, 41, 29) == "Scarlet warp|Grip {grip} g, from {grip / 3} crossings"
  }

  smooth_row(tab, 1)
  expect gauge_at(tab, 31, 1) == "Gold weft|Grip 216 g, from 72 crossings"
  expect gauge_at(tab, 31, 2) == "Navy weft|Grip 216 g, from 72 crossings"
  expect dye_at(tab, laptop.at(34, -3)) == "scarlet" and dye_at(tab, laptop.at(34, -6)) == "grass"
}

test "there's no run in a whole blanket, or in one that has all been pulled out" {
  set_time_limit(240s)
  tab = open_window(narrowest)
  pixels = [1, 12, 24].map(place => narrowest.at(place, place))
  choose(tab, "Darn")
  expect text_of(tab, "#hint").starts_with("Hold on a run")
  hold(tab, pixels[1], time: 500ms)
  expect text_of(tab, "#hint") == "There's no run here." and pulled_count(tab) == 0
  choose(tab, "Mend")
  expect text_of(tab, "#hint") == "There's no run to mend." and pulled_count(tab) == 0
  choose(tab, "Pinch")
  expect tab.is_visible("Go on, pull it")
  for row in 1..=24 { pull_out_weft(tab, narrowest, row) }
  choose(tab, "Darn")
  yarn: List<Text> = ["Scarlet 12 12", "Navy 6 6", "Pine 2 2", "Gold 2 2", "Cream 2 2"]
  expect text_of(tab, "header p") == "48 of 48 threads pulled out" and offered(tab) == yarn
  for pixel in pixels {
    hold(tab, pixel, time: 500ms)
    expect text_of(tab, "#hint") == "There's no run here."
    expect pulled_count(tab) == 48 and offered(tab) == yarn
  }

  choose(tab, "Mend")
  expect text_of(tab, "#hint") == "There's no run to mend."
  expect pulled_count(tab) == 48 and offered(tab) == yarn
}

// On a Heather blanket of 52 columns, these are gold, plum, rose, cream, sky and navy.
const heather_warps = [27, 31, 34, 36, 38, 40]

fn pull_out_warp(tab: BrowserTab, column: Int, name: Str = "warp") {
  from = find_thread(tab, lowest.down_column(column, 8), name)
  pull_out(tab, from, Vector { ..from, y: 5.0 })
  wait(3s)
}

fn is_mend_clear(tab: BrowserTab) -> Bool {
  mend = tab.bounding_box("Mend")
  not tab.bounding_boxes(css(".tools button, .skeins button, #hint")).any(box => box.overlaps(mend))
}

fn press_every_control(tab: BrowserTab, grid: Grid) {
  controls = tab.bounding_boxes(css("footer button"))
  dock = tab.bounding_box(css("footer"))
  expect controls.size == 12 and controls.all(box => box.width >= 30.0 and box.height >= 30.0)
  expect tab.bounding_boxes(css("footer button, #hint")).all(box => is_inside(box, dock))
  expect dock.x >= 0.0 and dock.x + dock.width <= F64(grid.width) and is_mend_clear(tab)
  expect not tab.overflows_horizontally(css(".label, .panel, .skeins button"))
  for tip in [grid.between(1.0, 21.5), grid.between(52.0, 21.5)] { expect tip.y < dock.y }

  for tool in ["Pinch", "Fray", "Part", "Smooth", "Darn"] {
    choose(tab, tool)
    expect tab.attribute(tool, "aria-pressed") == "true"
  }

  for dye in ["Gold", "Plum", "Rose", "Cream", "Sky", "Navy"] {
    pick(tab, dye)
    expect tab.attribute("{dye}, 0 wefts and 1 warp", "aria-pressed") == "true"
    expect text_of(tab, "#hint") == "Hold on a run to darn it with {dye.lower_ascii()}."
  }
}

test "in a low window, Smooth's name stands clear of the Darn button" {
  set_time_limit(120s)
  tab = open_window(Grid(each(568, 780), 320))
  choose(tab, "Darn")
  (smooth, darn) = (tab.bounding_box(css(".tool-name", text: "Smooth")), tab.bounding_box("Darn"))
  expect darn.x - (smooth.x + smooth.width) >= 8.0
}

test "in a small window, six dyes with counts of two digits still fit beside Mend" {
  set_time_limit(240s)
  tab = open_window(lowest)
  choose(tab, "Fresh Heather blanket")
  for row in 1..=16 { pull_out_weft(tab, lowest, row) }
  choose(tab, "Darn")
  expect offered(tab).size == 6 and offered(tab).has("Plum 10 18")
  for grid in [lowest, lowest.resized(320, 568)] {
    resize_to(tab, grid)
    expect not tab.overflows_horizontally(css(".label, .panel, .skeins button"))
    expect is_mend_clear(tab)
  }
}

test "in a small window, six dyes fit the panel, and the keyboard or a finger can darn" {
  set_time_limit(240s)
  tab = open_window(lowest)
  choose(tab, "Fresh Heather blanket")
  for column in heather_warps { pull_out_warp(tab, column) }
  tab.press("5")
  wait(200ms)
  tab_to(tab, "Gold, 0 wefts and 1 warp", "tab")
  tab.press("enter")
  tab_to(tab, "Your hand", "shift+tab")

  // The hand comes back at the middle, which is four columns short of the one that was plum.
  for key in ["shift+right", "space"] { tab.press(key) }
  wait(1s)
  tab.press("space")
  wait(200ms)
  expect pulled_count(tab) == 5 and offered(tab).size == 5
  pull_out_warp(tab, 31, name: "Gold warp")
  choose(tab, "Darn")
  press_every_control(tab, lowest)

  tall = lowest.resized(320, 568)
  resize_to(tab, tall)
  press_every_control(tab, tall)
  tab.tap("Gold, 0 wefts and 1 warp")
  run = tall.at(31, 7)
  tab.finger_down(css("#hand"), run.x, run.y)
  wait(1s)
  tab.finger_up()
  wait(200ms)
  expect pulled_count(tab) == 5 and not offered(tab).has("Gold 0 1")
  _ = find_thread(tab, tall.down_column(31, 8), "Gold warp")
  expect text_of(tab, "#grip") == "Grip 48 g, from 16 crossings"
}

test "on a turned blanket, a finger darns the run that it pressed, even from over the controls" {
  set_time_limit(240s)
  tab = open_window(phone)
  pull_out_row(tab, 6, grid: phone)
  tab.resize(800, 390)
  choose(tab, "Darn")
  turned = phone.resized(800, 390)
  run = turned.at(26, 6)
  tab.finger_down(css("#hand"), run.x, run.y)
  tab.finger_move(css("#hand"), 400.0, 360.0)
  wait(1500ms)
  tab.finger_up()
  _ = find_thread(tab, turned.along_row(6, 8), "Navy weft")
  expect pulled_count(tab) == 0 and text_of(tab, "#grip") == "Grip 96 g, from 32 crossings"
}

fn dyes_along_row(tab: BrowserTab, row: Int) -> List<Text> {
  laptop.along_row(row, 72).map(pixel => dye_at(tab, pixel))
}

fn dyes_down_column(tab: BrowserTab, column: Int) -> List<Text> {
  laptop.down_column(column, 42).map(pixel => dye_at(tab, pixel))
}

// Rows 11 and 16 and column 20, but for the two crossings that the loop's rim can lean over.
fn three_threads(tab: BrowserTab) -> List<Text> {
  row_16 = dyes_along_row(tab, 16)
  dyes_along_row(tab, 11) + row_16[..26] + row_16[28..] + dyes_down_column(tab, 20)
}

test "the loop is seen to keep pointing up while row 11 is pulled out and darned" {
  set_time_limit(240s)
  tab = open_window(laptop)
  take_hold(tab, laptop.at(0, 11))
  for x in reverse 0..20 {
    point(tab, Vector { ..laptop.at(0, 11), x: 5.0 + 10.0 * F64(x) }, time: 100ms)
  }

  expect not becomes_true(4s, () => not loop_points_up(tab)) and pulled_count(tab) == 1
  tab.pointer_up()
  choose(tab, "Darn")
  take_hold(tab, laptop.at(10, 11))
  expect not becomes_true(3s, () => not loop_points_up(tab)) and pulled_count(tab) == 0
}

test "Mend brings the checks back, whichever dye is chosen, and leaves the loop" {
  set_time_limit(240s)
  tab = open_window(laptop)
  fresh = three_threads(tab)
  for row in [11, 16] { pull_out_row(tab, row) }
  pull_out_column(tab, 20)
  expect not tab.is_visible("Mend")
  choose(tab, "Darn")
  pick(tab, "Pine")
  choose(tab, "Mend")
  expect text_of(tab, "header p") == "0 of 114 threads pulled out" and tab.is_visible("Mend")
  expect offered(tab) == [] and ball_dyes(tab) == ["grass"]
  smooth_all(tab)
  expect gauge_at(tab, 49, 11) == "Gold weft|Grip 216 g, from 72 crossings"
  expect gauge_at(tab, 4, 16) == "Scarlet weft|Grip 216 g, from 72 crossings"
  expect gauge_at(tab, 20, 11) == "Pine warp|Grip 126 g, from 42 crossings"
  expect three_threads(tab) == fresh
  expect loop_points_up(tab)
}

test "M rebuilds a lost corner, but only while Darn is the tool" {
  set_time_limit(240s)
  tab = open_window(laptop)
  for row in [1, 2, 3] { pull_out_row(tab, row) }
  for column in [1, 2] {
    pull_out(tab, laptop.at(column, 43), Vector { ..laptop.at(column, 43), y: 795.0 })
  }

  press_key(tab, "m")
  expect pulled_count(tab) == 5
  press_key(tab, "5")
  expect pulled_count(tab) == 5
  press_key(tab, "m")
  expect pulled_count(tab) == 0
  smooth_all(tab)
  for (column, row, name) in [(31, 1, "Navy"), (31, 2, "Gold"), (29, 3, "Pine")] {
    expect gauge_at(tab, column, row) == "{name} weft|Grip 216 g, from 72 crossings"
  }

  for column in [1, 2, 41] {
    expect gauge_at(tab, column, 29) == "Scarlet warp|Grip 126 g, from 42 crossings"
  }

  expect dye_at(tab, laptop.at(34, -3)) == "scarlet" and dye_at(tab, laptop.at(34, -6)) == "grass"
}

test "Mend finishes a thread that's partly in, and a second press finds no run" {
  set_time_limit(240s)
  tab = open_window(laptop)
  pull_out_row(tab, 11)
  smooth_row(tab, 11)
  choose(tab, "Darn")
  hold(tab, laptop.at(10, 11), time: 1s)
  expect offered(tab) == [] and is_pale(tab, 35, 11)
  tab_to(tab, "Mend", "tab")
  press_key(tab, "enter")
  expect text_of(tab, "#hint").starts_with("Hold on a run") and not is_pale(tab, 35, 11)
  mended = dyes_along_row(tab, 11)
  press_key(tab, "space")
  expect text_of(tab, "#hint") == "There's no run to mend." and dyes_along_row(tab, 11) == mended
  for column in [-3, 1, 76] {
    expect gauge_at(tab, column, 11) == "Gold weft|Grip 216 g, from 72 crossings"
  }

  expect dye_at(tab, laptop.at(-6, 11)) == "grass" and dye_at(tab, laptop.at(79, 11)) == "grass"
}

test "M takes over from a needle that's at work, and holding it down is one press" {
  set_time_limit(240s)
  tab = open_window(laptop)
  pull_out_row(tab, 11)
  smooth_row(tab, 11)
  choose(tab, "Darn")
  take_hold(tab, laptop.at(8, 12))
  wait(800ms)
  expect overlaid_columns(tab, 11) == [33]
  tab.key_down("m")
  tab.key_repeat("m")
  tab.key_up("m")
  wait(1s)
  expect overlaid_columns(tab, 11) == [] and text_of(tab, "#hint").starts_with("Hold on a run")
  tab.pointer_up()
  expect gauge_at(tab, 1, 11) == "Gold weft|Grip 216 g, from 72 crossings"
}

test "Mend goes by the fresh blanket's dyes, and says so when one has been darned in elsewhere" {
  set_time_limit(240s)
  (is_pulled_again, dyes) = each((true, ["Gold", "Scarlet"]), (false, ["Scarlet", "Gold"]))
  tab = open_window(laptop)
  for row in [11, 16] { pull_out_row(tab, row) }
  choose(tab, "Darn")
  pick(tab, "Gold")
  hold(tab, laptop.at(30, 16))
  if is_pulled_again {
    choose(tab, "Pinch")
    pull_out_row(tab, 16)
    expect pulled_count(tab) == 2
  }

  choose(tab, "Darn")
  choose(tab, "Mend")
  expect pulled_count(tab) == 0
  expect is_pulled_again
    != (text_of(tab, "#hint") == "A dye is in use elsewhere, so another stands in.")
  smooth_row(tab, 13)
  expect gauge_at(tab, 49, 11) == "{dyes[0]} weft|Grip 216 g, from 72 crossings"
  expect gauge_at(tab, 4, 16) == "{dyes[1]} weft|Grip 216 g, from 72 crossings"
}

// The rows that are marked where they cross a column, and then the columns that are marked.
fn marks_on(tab: BrowserTab, column: Int = 60) -> (List<Int>, List<Int>) {
  tab.hover("Sound")
  wait(200ms)
  (
    marks_across(tab, laptop.at(column, 1), laptop.at(column, 42), 42),
    marks_across(tab, laptop.at(1, 38), laptop.at(72, 38), 72),
  )
}

test "Mend marks the thread that's too short, until it's pinched" {
  set_time_limit(240s)
  tab = open_window(laptop)
  tug_loop(tab)
  smooth_row(tab, 21)
  choose(tab, "Darn")
  expect marks_on(tab) == ([], [])
  for column in [5, 68] {
    choose(tab, "Mend")
    expect marks_on(tab, column: column) == ([21], [])
    expect text_of(tab, "#hint") == "The marked thread is too short. Pull it out."
  }

  // The thread itself shows through the mark.
  expect tab.color_at(css("#hand"), laptop.at(47, 21).x, laptop.at(47, 21).y).a == 0
  expect gauge_at(tab, 47, 21).starts_with("Cream weft") and marks_on(tab) == ([21], [])
  hold(tab, laptop.at(47, 21), time: 200ms)
  expect marks_on(tab) == ([], [])

  pull_out(tab, laptop.at(47, 21), Vector { ..laptop.at(47, 21), y: 5.0 })
  choose(tab, "Darn")
  choose(tab, "Mend")
  smooth_row(tab, 21)
  expect gauge_at(tab, 47, 21) == "Cream weft|Grip 216 g, from 72 crossings"
  expect marks_on(tab) == ([], [])
}

test "a mark moves with the cloth, and a fresh blanket has none" {
  set_time_limit(240s)
  tab = open_window(laptop)
  tug_loop(tab)
  smooth_row(tab, 21)
  choose(tab, "Darn")
  choose(tab, "Mend")
  choose(tab, "Part")
  hold(tab, laptop.between(60.5, 21.5), time: 1s)
  expect marks_on(tab) == ([18], []) and marks_on(tab, column: 10) == ([21], [])
  choose(tab, "Fresh Hamper blanket")
  expect marks_on(tab) == ([], [])
}

test "Mend tells of another dye standing in, whether or not a thread is too short as well" {
  set_time_limit(240s)
  (tab, is_tugged) = (open_window(laptop), each(true, false))
  if is_tugged { tug_loop(tab) }
  for row in [11, 16] { pull_out_row(tab, row) }
  choose(tab, "Darn")
  pick(tab, "Scarlet")
  hold(tab, laptop.at(50, 11))
  choose(tab, "Mend")
  expect pulled_count(tab) == 0
  expect text_of(tab, "#hint").contains("another stands in")
  expect text_of(tab, "#hint").contains("too short") == is_tugged
  smooth_row(tab, 16)
  expect marks_on(tab) == (if is_tugged { [21] } else { [] }, [])
  expect gauge_at(tab, 4, 16) == "Gold weft|Grip 216 g, from 72 crossings"
}

// Both of Mend's complaints are in view, and the labels keep clear of the blanket.
fn check_both_are_told(tab: BrowserTab, grid: Grid) {
  resize_to(tab, grid)
  expect ["too short", "another stands in"].all(words => text_of(tab, "#hint").contains(words))
  (hint, dock) = (tab.bounding_box(css("#hint")), tab.bounding_box(css("footer")))
  expect is_inside(hint, tab.bounding_box(css(".panel"))) and is_mend_clear(tab)
  window = BoundingBox { x: 0.0, y: 0.0, width: F64(grid.width), height: F64(grid.height) }
  expect is_inside(dock, window)
  expect not tab.bounding_boxes(css("button")).any(box => box.overlaps(hint))
  expect not tab.overflows_horizontally(css(".label, .panel, #hint"))
  (columns, rows) = (F64(grid.columns), F64(grid.rows))
  (right, bottom) = (columns + 5.5, rows + 5.5)
  for (column, row) in [(1.0, bottom), (columns + 1.0, bottom), (right, 1.0), (right, rows + 1.0)] {
    expect grid.between(column, row).y < dock.y
  }
}

// At 320x568 there are 24 warps and 24 wefts. The loop is in row 12, row 2 is gold and row 4 navy.
test "in the smallest windows, both of Mend's complaints can be read, and every control pressed" {
  set_time_limit(240s)
  tab = open_window(narrowest)
  tip = narrowest.between(10.5, 7.5)
  draw_until(tab, tip, tip - Vector { y: 5.0 * narrowest.camera().scale }, 69)
  for row in [2, 4] { pull_out_row(tab, row, grid: narrowest) }
  choose(tab, "Darn")
  pick(tab, "Navy")
  hold(tab, narrowest.at(6, 2))
  choose(tab, "Mend")
  for grid in [narrowest, narrowest.resized(568, 320)] {
    check_both_are_told(tab, grid)
    expect marks_across(tab, grid.at(20, 1), grid.at(20, 24), 24) == [12]
  }

  for control in ["Mend", "Sound", "Pinch", "Fray", "Part", "Smooth", "Darn"] {
    choose(tab, control)
  }
}

// Yarn stays on the ball only if a whole edge is out of reach, so every weft is drawn from the
// right. The dye that has run out can't be there too, which leaves five. They take the same row as
// six.
test "they can be read beside the dyes that Mend couldn't use, too" {
  set_time_limit(240s)
  tab = open_window(lowest)
  choose(tab, "Fresh Heather blanket")
  for column in [27, 31] { pull_out_warp(tab, column) }
  choose(tab, "Darn")
  pick(tab, "Gold")
  hold(tab, lowest.at(31, 7), time: 1s)
  for row in 1..=16 {
    along = List.filled_by(12, i => lowest.at(53 - i, row))
    from = find_thread(tab, along, "weft")
    draw_until(tab, from, Vector { ..from, x: 563.0 }, 111)
  }

  choose(tab, "Darn")
  choose(tab, "Mend")
  expect offered(tab).size == 5
  for grid in [lowest, lowest.resized(320, 568)] { check_both_are_told(tab, grid) }
}

test "in a small window, Mend has room beside six dyes, and a finger can press it" {
  set_time_limit(240s)
  tab = open_window(lowest)
  choose(tab, "Fresh Heather blanket")
  for column in heather_warps { pull_out_warp(tab, column) }
  choose(tab, "Darn")
  press_every_control(tab, lowest)
  tall = lowest.resized(320, 568)
  resize_to(tab, tall)
  press_every_control(tab, tall)
  expect pulled_count(tab) == 6
  tab.tap("Mend")
  wait(200ms)
  expect pulled_count(tab) == 0
  for i, dye in ["Gold", "Plum", "Rose", "Cream", "Sky", "Navy"] {
    _ = find_thread(tab, tall.down_column(heather_warps[i], 8), "{dye} warp")
    expect text_of(tab, "#grip") == "Grip 48 g, from 16 crossings"
  }
}
