import test_tabs { BrowserTab, becomes_true, css, wait }
import ./grid { Grid, laptop, tablet }
import ./helpers {
  choose, open_window, point, press_key, pull_out_row, pull_out_weft, resize_to, take_hold,
}
import ./readings { ball_dyes, bar_percent, dye_at, grams, palest_near, pulled_count, text_of }
import ./speaker { Note, Speaker }
import ./vector { Vector }

with test_tabs

// Pulls out the scarlet weft in row 17, by a loop from its middle.
fn pull_out_scarlet_weft(tab: BrowserTab) {
  take_hold(tab, tablet.at(40, 17))
  point(tab, tablet.at(40, -3), time: 3s)
  tab.pointer_up()
  wait(200ms)
}

// Row 17 is scarlet. Columns 44 to 46 are navy, 47 is gold, and 48 to 51 are pine.
test "each crossing is painted in the dye of the thread that's on top" {
  set_time_limit(120s)
  tab = open_window(tablet)
  seen = List.filled_by(8, i => dye_at(tab, tablet.at(44 + i, 17)))
  expect seen.join(" ") == "scarlet navy navy scarlet scarlet pine pine scarlet"
  expect dye_at(tab, tablet.at(47, 19)) == "gold"
  expect dye_at(tab, tablet.at(79, 17)) == "grass"
}

test "each thread has a fringe in its own dye" {
  set_time_limit(120s)
  tab = open_window(tablet)
  expect [
    dye_at(tab, tablet.at(0, 17)),
    dye_at(tab, tablet.at(73, 17)),
    dye_at(tab, tablet.at(47, 0)),
  ] == ["scarlet", "scarlet", "gold"]
}

test "pointing at a thread names it and gives its grip" {
  set_time_limit(120s)
  tab = open_window(tablet)
  point(tab, tablet.at(47, 19))
  expect text_of(tab, "#thread, #grip") == "Gold warp|Grip 84 g, from 28 crossings"
  point(tab, tablet.at(47, 17))
  expect text_of(tab, "#thread, #grip") == "Scarlet weft|Grip 216 g, from 72 crossings"
  expect bar_percent(tab, ".gauge-grip") == 83 and bar_percent(tab, ".gauge-pull") == 0
  point(tab, tablet.at(37, -8))
  expect tab.count(css("#thread")) == 0 and tab.is_visible(css("#hint"))
}

test "a light pull only gathers, and a harder one slides the thread out of its crossings" {
  set_time_limit(120s)
  tab = open_window(tablet)
  take_hold(tab, tablet.at(40, 17))
  point(tab, tablet.between(40.5, 13.0), time: 1s)
  expect text_of(tab, "#strain, #grip") == "Gathering|Grip 216 g, from 72 crossings"
  expect 0 < bar_percent(tab, ".gauge-pull") < 83
  point(tab, tablet.between(40.5, 3.0))
  expect text_of(tab, "#strain") == "Sliding" and grams(tab, "#pull") > grams(tab, "#grip")
  expect text_of(tab, "#grip") != "Grip 216 g, from 72 crossings"
  expect text_of(tab, "header p") == "0 of 100 threads pulled out"
}

test "a thread that's pulled out is counted, and no longer grips the others" {
  set_time_limit(120s)
  tab = open_window(tablet)
  pull_out_scarlet_weft(tab)
  expect text_of(tab, "header p") == "1 of 100 threads pulled out"
  point(tab, tablet.at(47, 27))
  expect text_of(tab, "#thread, #grip") == "Gold warp|Grip 81 g, from 27 crossings"
}

test "a second finger doesn't take the thread, and an interrupted touch lets go of it" {
  set_time_limit(120s)
  tab = open_window(tablet)
  (first, second) = (tablet.at(40, 17), tablet.at(47, 3))
  tab.finger_down(css("#hand"), first.x, first.y)
  tab.finger_down(css("#hand"), second.x, second.y, finger: 2)
  tab.finger_move(css("#hand"), second.x + 200.0, second.y, finger: 2)
  tab.finger_up(finger: 2)
  wait(500ms)
  expect text_of(tab, "#thread, #pull") == "Scarlet weft|Pull 0 g"
  tab.cancel_touch()
  wait(200ms)
  expect tab.is_visible(css("#hint"))
}

test "a pulled thread leaves a pale run, and ends up on the ball" {
  set_time_limit(120s)
  tab = open_window(tablet)
  expect dye_at(tab, tablet.at(75, 31)) == "grass" and palest_near(tab, tablet, 48.0, 17.0) < 60
  pull_out_scarlet_weft(tab)
  wait(4s)
  expect dye_at(tab, tablet.at(75, 31)) == "scarlet" and palest_near(tab, tablet, 48.0, 17.0) > 110
  expect dye_at(tab, tablet.at(40, -6)) == "grass"
}

test "a free thread that's picked up again stays off the ball until it's let go" {
  set_time_limit(240s)
  tab = open_window(laptop)

  // This waits 200 ms after it lets go.
  pull_out_row(tab, 11)
  wait(100ms)
  tab.pointer_down()
  wait(5s)
  expect text_of(tab, "#thread, #strain") == "Gold weft|Free" and ball_dyes(tab) == ["grass"]
  tab.pointer_up()
  expect becomes_true(10s, () => ball_dyes(tab) == ["gold"])
  expect text_of(tab, "header p") == "1 of 114 threads pulled out"
}

test "a snag pulls the edge in, and the palm lays it back" {
  set_time_limit(120s)
  tab = open_window(tablet)
  take_hold(tab, tablet.at(40, 17))
  point(tab, tablet.between(40.5, 11.0), time: 500ms)
  tab.pointer_up()
  wait(500ms)
  expect dye_at(tab, tablet.at(1, 17)) == "scarlet" and dye_at(tab, tablet.at(-3, 17)) == "grass"
  tab.click("Smooth")
  expect tab.attribute("Smooth", "aria-pressed") == "true"
  take_hold(tab, tablet.at(1, 17))
  for column in 1..=73 by 8 { point(tab, tablet.at(column, 17), time: 300ms) }
  wait(500ms)
  expect dye_at(tab, tablet.at(-3, 17)) == "scarlet" and dye_at(tab, tablet.at(47, 19)) == "gold"
  expect text_of(tab, "#hint").starts_with("Press and sweep your palm")
}

test "parted threads show the grass until they're smoothed, and none is lost" {
  set_time_limit(120s)
  tab = open_window(tablet)
  tab.click("Part")
  take_hold(tab, tablet.between(47.5, 18.5))
  tab.pointer_up()
  wait(500ms)
  expect [dye_at(tab, tablet.at(47, 19)), dye_at(tab, tablet.at(48, 18))] == ["grass", "grass"]
  tab.click("Smooth")
  take_hold(tab, tablet.between(47.5, 18.5))
  wait(1s)
  expect dye_at(tab, tablet.at(47, 19)) == "gold"
  expect text_of(tab, "header p") == "0 of 100 threads pulled out"
}

// Row 14 is cream, and a gap moves it up to 11.3. Its loop is between columns 27 and 28.
test "yarn that's out in a loop, or lifted by the fingers, isn't also drawn across a parted gap" {
  set_time_limit(120s)
  tab = open_window(tablet)
  tab.click("Part")
  for column in [27.5, 53.5] {
    take_hold(tab, tablet.between(column, 14.5))
    tab.pointer_up()
  }

  tab.click("Pinch")
  wait(500ms)
  expect palest_near(tab, tablet, 53.5, 11.3) > 150 and palest_near(tab, tablet, 26.5, 11.0) < 110
  take_hold(tab, tablet.between(53.5, 11.3))
  point(tab, tablet.between(53.5, 14.3), time: 500ms)
  expect text_of(tab, "#thread, #strain") == "Cream weft|Gathering"
  expect palest_near(tab, tablet, 53.5, 11.3) < 110
}

test "rubbing the fringe opens the edge of the weave, and rubbing the middle does nothing" {
  set_time_limit(120s)
  tab = open_window(tablet)
  tab.click("Fray")
  take_hold(tab, tablet.at(47, 19))
  point(tab, tablet.at(47, 17))
  expect dye_at(tab, tablet.at(47, 19)) == "gold" and dye_at(tab, tablet.at(47, 0)) == "gold"
  for i in 0..8 { point(tab, tablet.at(45 + i % 2 * 2, -2)) }

  // The first weft has crept out over the gold warp's fringe.
  expect dye_at(tab, tablet.at(47, 0)) == "pine"
}

test "a fresh blanket has a loop to pull, and the invitation goes once it's taken" {
  set_time_limit(120s)
  tab = open_window(tablet)
  expect tab.is_visible("Go on, pull it")
  take_hold(tab, tablet.at(37, -8))
  tab.pointer_up()
  expect tab.is_visible("Go on, pull it")
  take_hold(tab, tablet.between(28.5, 9.5))
  expect text_of(tab, "#thread, #grip") == "Cream weft|Grip 216 g, from 72 crossings"
  expect not tab.is_visible("Go on, pull it")
}

test "the right button pinches nothing, and leaves the invitation" {
  set_time_limit(120s)
  tab = open_window(laptop)
  point(tab, laptop.at(36, 21))
  tab.right_click(css("#hand"))
  wait(200ms)
  expect text_of(tab, "#strain") == "Pinch and pull" and tab.is_visible("Go on, pull it")
}

test "a fresh blanket is whole, in the chosen plaid, and keeps the tool" {
  set_time_limit(120s)
  tab = open_window(tablet)
  pull_out_scarlet_weft(tab)
  tab.click("Smooth")
  tab.click("Fresh Gingham blanket")
  wait(200ms)
  expect text_of(tab, "header p") == "0 of 100 threads pulled out"

  // Row 17 is sky and column 44 is cream, and in a plain weave they take turns on top.
  expect [
    dye_at(tab, tablet.at(44, 17)),
    dye_at(tab, tablet.at(44, 18)),
    dye_at(tab, tablet.at(47, 17)),
  ] == ["sky", "cream", "navy"]
  point(tab, tablet.at(44, 17))
  expect text_of(tab, "#hint").starts_with("Press and sweep your palm")
}

test "the controls fit a phone either way up, and turning it keeps the blanket" {
  set_time_limit(120s)
  tab = open_window(tablet)
  pull_out_scarlet_weft(tab)
  for (width, height) in [(360, 700), (700, 360)] {
    resize_to(tab, tablet.resized(width, height))
    expect text_of(tab, "header p") == "1 of 100 threads pulled out"
    expect not tab.overflows_horizontally(css(".label"))
    for box in tab.bounding_boxes(css(".label")) {
      expect box.x >= 0.0 and box.x + box.width <= F64(width) and box.y + box.height <= F64(height)
    }
  }
}

// A resize wipes the canvas, and on a blanket that's at rest nothing else would paint it again.
test "after a resize the cloth is painted as it was left, and the hand still finds its threads" {
  set_time_limit(120s)
  tab = open_window(tablet)
  pull_out_scarlet_weft(tab)
  wait(8s)
  for (width, height, ratio) in [(1000, 640, 1.0), (600, 700, 3.0), (1100, 480, 1.5)] {
    tab.resize(width, height, pixel_ratio: ratio)
    wait(200ms)
    grid = tablet.resized(width, height)

    // Row 28 is pine, and a warp is on top of it where the column is 2 or 3 past a multiple of 4.
    seen = List.filled_by(8, i => dye_at(tab, grid.at(41 + i, 28)))
    expect seen.join(" ") == "pine scarlet scarlet pine pine navy gold pine"
    expect palest_near(tab, grid, 48.0, 17.0) > 110
    expect dye_at(tab, grid.at(75, 31)) == "scarlet"
    expect dye_at(tab, grid.at(75, 17)) == "grass"
    point(tab, grid.at(47, 27))
    expect text_of(tab, "#thread, #grip") == "Gold warp|Grip 81 g, from 27 crossings"
  }
}

// The pointer would otherwise be somewhere else on the ground, and yank the thread there.
test "a resize in the middle of a pull lets go of the thread" {
  set_time_limit(120s)
  tab = open_window(tablet)
  take_hold(tab, tablet.at(40, 17))
  wider = tablet.resized(1100, 480)
  resize_to(tab, wider)
  tab.point_at(css("#hand"), 550.0, 45.0)
  wait(1s)
  tab.pointer_up()
  point(tab, wider.at(47, 17))
  expect text_of(tab, "#thread, #grip") == "Scarlet weft|Grip 216 g, from 72 crossings"
}

test "the keyboard can pull the loop out, and choose a tool" {
  set_time_limit(120s)
  tab = open_window(tablet)
  tab.press("tab")
  expect tab.is_focused("Your hand") and tab.is_visible(css("#keys"))
  tab.press("space")
  wait(200ms)
  expect text_of(tab, "#thread") == "Cream weft"
  for _ in 0..30 { tab.press("shift+up") }
  wait(3s)
  expect text_of(tab, "#strain, #grip") == "Free|Grip 0 g, from 0 crossings"
  tab.press("space")
  tab.press("3")
  wait(200ms)
  expect text_of(tab, "[aria-pressed=true]") == "Part"
  expect text_of(tab, "header p") == "1 of 100 threads pulled out"
}

test "Enter presses and Escape lets go" {
  set_time_limit(120s)
  tab = open_window(laptop)
  for key in ["tab", "enter"] { press_key(tab, key) }
  expect text_of(tab, "#thread, #strain, #grip") == "Cream weft|Slack|Grip 216 g, from 72 crossings"
  press_key(tab, "escape")
  expect text_of(tab, "#strain") == "Pinch and pull"
  for _ in 0..10 { tab.press("shift+up") }
  wait(5s)
  expect pulled_count(tab) == 0
}

test "an arrow with Ctrl or Alt doesn't move the hand" {
  set_time_limit(120s)
  (tab, arrow) = (open_window(laptop), each("ctrl+up", "alt+up"))
  for key in ["tab", "space"] { press_key(tab, key) }
  for _ in 0..20 { tab.press(arrow) }
  wait(1s)
  expect text_of(tab, "#strain, #pull, #grip") == "Slack|Pull 0 g|Grip 216 g, from 72 crossings"
}

test "bumping the mouse doesn't yank a thread that the keyboard is holding" {
  set_time_limit(120s)
  tab = open_window(tablet)
  point(tab, tablet.at(61, 3))
  tab.press("tab")
  for _ in 0..8 { tab.press("shift+left") }
  tab.press("space")
  wait(200ms)
  point(tab, tablet.between(61.2, 3.0), time: 1s)
  expect text_of(tab, "#strain, #grip") == "Slack|Grip 216 g, from 72 crossings"
}

// The ring that marks the hand is filled in, and more strongly while it's pressed.
fn ring_opacity(tab: BrowserTab, pixel: Vector) -> Int {
  tab.color_at(css("#hand"), pixel.x, pixel.y).a
}

test "with any tool, a hand that the keyboard has pressed stays put until something else presses" {
  set_time_limit(120s)
  tab = open_window(tablet)
  point(tab, tablet.at(61, 9))
  tab.press("tab")
  tab.press(each("1", "2", "3", "4"))
  for _ in 0..5 { tab.press("shift+left") }
  tab.press("space")
  wait(200ms)
  pressed = ring_opacity(tab, tablet.at(41, 9))
  expect pressed > 30

  // The mouse wanders over the blanket, off it, and back.
  point(tab, tablet.at(11, 21))
  expect ring_opacity(tab, tablet.at(41, 9)) == pressed
  tab.hover("Sound")
  wait(200ms)
  expect ring_opacity(tab, tablet.at(41, 9)) == pressed
  take_hold(tab, tablet.at(61, 21))
  expect ring_opacity(tab, tablet.at(41, 9)) == 0
    and ring_opacity(tab, tablet.at(61, 21)) == pressed
  expect text_of(tab, "header p") == "0 of 100 threads pulled out"
}

test "changing tools or tabbing away in the middle of a pull lets go of the thread" {
  set_time_limit(120s)
  tab = open_window(tablet)
  take_hold(tab, tablet.at(40, 17))
  tab.press(each("2", "tab"))
  point(tab, tablet.at(40, -3), time: 500ms)
  tab.pointer_up()
  tab.press("1")
  point(tab, tablet.at(47, 17))
  expect text_of(tab, "#thread, #grip") == "Scarlet weft|Grip 216 g, from 72 crossings"
}

test "sound is off at first, and a thread can be pulled with it on" {
  set_time_limit(120s)
  tab = open_window(tablet)
  expect tab.attribute("Sound", "aria-pressed") == "false"
  tab.click("Sound")
  expect tab.attribute("Sound", "aria-pressed") == "true"
  pull_out_scarlet_weft(tab)
  expect text_of(tab, "header p") == "1 of 100 threads pulled out"
}

type FakeSpeaker {}

FakeSpeaker is Speaker {
  fn set_on(self, _is_on: Bool) {}
  fn play(self, _note: Note) {}
}

test "no note is played once Sound is turned off again" with Speaker = FakeSpeaker {} {
  set_time_limit(120s)
  tab = open_window(tablet)
  tab.click("Sound")
  tab.click("Sound")
  pull_out_scarlet_weft(tab)
  expect text_of(tab, "header p") == "1 of 100 threads pulled out"
  expect Speaker.play.calls.size == 0
  tab.click("Sound")
  take_hold(tab, tablet.at(47, 27))
  point(tab, tablet.at(11, 27), time: 3s)
  expect text_of(tab, "header p") == "2 of 100 threads pulled out"
  expect Speaker.play.calls.size > 1
  expect Speaker.set_on.calls.map(call => call.args.is_on) == [true, false, true]
}

test "the notes rise as a thread slips out, and Mend plays none" with Speaker = FakeSpeaker {} {
  set_time_limit(240s)
  tab = open_window(laptop)
  choose(tab, "Sound")
  take_hold(tab, laptop.at(0, 11))
  point(tab, Vector { ..laptop.at(0, 11), x: 5.0 })
  expect becomes_true(10s, () => {
    is_free = text_of(tab, "#strain") == "Free"
    expect Speaker.play.calls.any(call => call.args.note.to > call.args.note.from) == is_free
    is_free
  })

  tab.pointer_up()
  notes = Speaker.play.calls.map(call => call.args.note)
  (slips, last) = (notes[..notes.size - 1], notes[notes.size - 1])
  starts = slips.map(note => note.from)
  for i in 1..starts.size { expect starts[i] >= starts[i - 1] }
  expect starts[0] < starts[starts.size - 1]
  expect slips.all(note => note.to < note.from) and last.to > last.from
  choose(tab, "Darn")
  choose(tab, "Mend")
  expect pulled_count(tab) == 0 and Speaker.play.calls.size == notes.size
}

test "the page says so when the whole blanket has been unraveled" {
  set_time_limit(240s)
  grid = Grid(260, 490)
  tab = open_window(grid)
  for row in 1..=16 {
    expect not tab.is_visible("That was a blanket.")
    pull_out_weft(tab, grid, row, within: 5s)
  }

  expect text_of(tab, "header p") == "32 of 32 threads pulled out"
  expect tab.is_visible("That was a blanket.")
  tab.click("Fresh Heather blanket")
  wait(200ms)
  expect not tab.is_visible("That was a blanket.")
}

test "random clicks and keys don't break the page" {
  set_time_limit(120s)
  open_window(tablet).run_random_steps(40)
}
