// How Darn's panel fits a small window, with its dyes, Mend and what Mend has to say.
import test_tabs { BoundingBox, BrowserTab, css, wait }
import ./grid { Grid, lowest, narrowest }
import ./helpers {
  choose, draw_until, find_thread, hold, open_window, pick, pull_out, pull_out_row, pull_out_weft,
  resize_to, tab_to,
}
import ./readings { is_inside, marks_across, offered, pulled_count, text_of }
import ./vector { Vector }

with test_tabs

// On a Heather blanket of 52 columns, these are gold, plum, rose, cream, sky and navy.
const heather_warps = [27, 31, 34, 36, 38, 40]

fn pull_out_warp(tab: BrowserTab, column: Int, name: Str = "warp") {
  from = find_thread(tab, lowest.down_column(column, 8), name)
  pull_out(tab, from, Vector { ..from, y: 5.0 })
  wait(3s)
}

fn is_mend_clear(tab: BrowserTab) -> Bool {
  mend = tab.bounding_box("Mend")
  not tab.bounding_boxes(css(".tools button, .skeins button, #hint")).any(box => box.overlaps(mend))
}

fn press_every_control(tab: BrowserTab, grid: Grid) {
  controls = tab.bounding_boxes(css("footer button"))
  dock = tab.bounding_box(css("footer"))
  expect controls.size == 12 and controls.all(box => box.width >= 30.0 and box.height >= 30.0)
  expect tab.bounding_boxes(css("footer button, #hint")).all(box => is_inside(box, dock))
  expect dock.x >= 0.0 and dock.x + dock.width <= F64(grid.width) and is_mend_clear(tab)
  expect not tab.overflows_horizontally(css(".label, .panel, .skeins button"))
  for tip in [grid.between(1.0, 21.5), grid.between(52.0, 21.5)] { expect tip.y < dock.y }

  for tool in ["Pinch", "Fray", "Part", "Smooth", "Darn"] {
    choose(tab, tool)
    expect tab.attribute(tool, "aria-pressed") == "true"
  }

  for dye in ["Gold", "Plum", "Rose", "Cream", "Sky", "Navy"] {
    pick(tab, dye)
    expect tab.attribute("{dye}, 0 wefts and 1 warp", "aria-pressed") == "true"
    expect text_of(tab, "#hint") == "Hold on a run to darn it with {dye.lower_ascii()}."
  }
}

test "in a low window, Smooth's name stands clear of the Darn button" {
  set_time_limit(120s)
  tab = open_window(Grid(each(568, 780), 320))
  choose(tab, "Darn")
  (smooth, darn) = (tab.bounding_box(css(".tool-name", text: "Smooth")), tab.bounding_box("Darn"))
  expect darn.x - (smooth.x + smooth.width) >= 8.0
}

test "in a small window, six dyes with counts of two digits still fit beside Mend" {
  set_time_limit(240s)
  tab = open_window(lowest)
  choose(tab, "Fresh Heather blanket")
  for row in 1..=16 { pull_out_weft(tab, lowest, row) }
  choose(tab, "Darn")
  expect offered(tab).size == 6 and offered(tab).has("Plum 10 18")
  for grid in [lowest, lowest.resized(320, 568)] {
    resize_to(tab, grid)
    expect not tab.overflows_horizontally(css(".label, .panel, .skeins button"))
    expect is_mend_clear(tab)
  }
}

test "in a small window, six dyes fit the panel, and the keyboard or a finger can darn" {
  set_time_limit(240s)
  tab = open_window(lowest)
  choose(tab, "Fresh Heather blanket")
  for column in heather_warps { pull_out_warp(tab, column) }
  tab.press("5")
  wait(200ms)
  tab_to(tab, "Gold, 0 wefts and 1 warp", "tab")
  tab.press("enter")
  tab_to(tab, "Your hand", "shift+tab")

  // The hand comes back at the middle, which is four columns short of the one that was plum.
  for key in ["shift+right", "space"] { tab.press(key) }
  wait(1s)
  tab.press("space")
  wait(200ms)
  expect pulled_count(tab) == 5 and offered(tab).size == 5
  pull_out_warp(tab, 31, name: "Gold warp")
  choose(tab, "Darn")
  press_every_control(tab, lowest)

  tall = lowest.resized(320, 568)
  resize_to(tab, tall)
  press_every_control(tab, tall)
  tab.tap("Gold, 0 wefts and 1 warp")
  run = tall.at(31, 7)
  tab.finger_down(css("#hand"), run.x, run.y)
  wait(1s)
  tab.finger_up()
  wait(200ms)
  expect pulled_count(tab) == 5 and not offered(tab).has("Gold 0 1")
  _ = find_thread(tab, tall.down_column(31, 8), "Gold warp")
  expect text_of(tab, "#grip") == "Grip 48 g, from 16 crossings"
}

test "in a small window, Mend has room beside six dyes, and a finger can press it" {
  set_time_limit(240s)
  tab = open_window(lowest)
  choose(tab, "Fresh Heather blanket")
  for column in heather_warps { pull_out_warp(tab, column) }
  choose(tab, "Darn")
  press_every_control(tab, lowest)
  tall = lowest.resized(320, 568)
  resize_to(tab, tall)
  press_every_control(tab, tall)
  expect pulled_count(tab) == 6
  tab.tap("Mend")
  wait(200ms)
  expect pulled_count(tab) == 0
  for i, dye in ["Gold", "Plum", "Rose", "Cream", "Sky", "Navy"] {
    _ = find_thread(tab, tall.down_column(heather_warps[i], 8), "{dye} warp")
    expect text_of(tab, "#grip") == "Grip 48 g, from 16 crossings"
  }
}

// Both of Mend's complaints are in view, and the labels keep clear of the blanket.
fn check_both_are_told(tab: BrowserTab, grid: Grid) {
  resize_to(tab, grid)
  expect ["too short", "another stands in"].all(words => text_of(tab, "#hint").contains(words))
  (hint, dock) = (tab.bounding_box(css("#hint")), tab.bounding_box(css("footer")))
  expect is_inside(hint, tab.bounding_box(css(".panel"))) and is_mend_clear(tab)
  window = BoundingBox { x: 0.0, y: 0.0, width: F64(grid.width), height: F64(grid.height) }
  expect is_inside(dock, window)
  expect not tab.bounding_boxes(css("button")).any(box => box.overlaps(hint))
  expect not tab.overflows_horizontally(css(".label, .panel, #hint"))
  (columns, rows) = (F64(grid.columns), F64(grid.rows))
  (right, bottom) = (columns + 5.5, rows + 5.5)
  for (column, row) in [(1.0, bottom), (columns + 1.0, bottom), (right, 1.0), (right, rows + 1.0)] {
    expect grid.between(column, row).y < dock.y
  }
}

// At 320x568 there are 24 warps and 24 wefts. The loop is in row 12, row 2 is gold and row 4 navy.
test "in the smallest windows, both of Mend's complaints can be read, and every control pressed" {
  set_time_limit(240s)
  tab = open_window(narrowest)
  tip = narrowest.between(10.5, 7.5)
  draw_until(tab, tip, tip - Vector { y: 5.0 * narrowest.camera().scale }, 69)
  for row in [2, 4] { pull_out_row(tab, row, grid: narrowest) }
  choose(tab, "Darn")
  pick(tab, "Navy")
  hold(tab, narrowest.at(6, 2))
  choose(tab, "Mend")
  for grid in [narrowest, narrowest.resized(568, 320)] {
    check_both_are_told(tab, grid)
    expect marks_across(tab, grid.at(20, 1), grid.at(20, 24), 24) == [12]
  }

  for control in ["Mend", "Sound", "Pinch", "Fray", "Part", "Smooth", "Darn"] {
    choose(tab, control)
  }
}

// Yarn stays on the ball only if a whole edge is out of reach, so every weft is drawn from the
// right. The dye that has run out can't be there too, which leaves five. They take the same row as
// six.
test "they can be read beside the dyes that Mend couldn't use, too" {
  set_time_limit(240s)
  tab = open_window(lowest)
  choose(tab, "Fresh Heather blanket")
  for column in [27, 31] { pull_out_warp(tab, column) }
  choose(tab, "Darn")
  pick(tab, "Gold")
  hold(tab, lowest.at(31, 7), time: 1s)
  for row in 1..=16 {
    along = List.filled_by(12, i => lowest.at(53 - i, row))
    from = find_thread(tab, along, "weft")
    draw_until(tab, from, Vector { ..from, x: 563.0 }, 111)
  }

  choose(tab, "Darn")
  choose(tab, "Mend")
  expect offered(tab).size == 5
  for grid in [lowest, lowest.resized(320, 568)] { check_both_are_told(tab, grid) }
}
