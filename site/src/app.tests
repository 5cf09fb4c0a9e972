import test_tabs { BrowserTab, becomes_true, css, wait }
import ./camera { Camera, Screen }
import ./speaker { Note, Speaker }
import ./vector { Vector }
import ./helpers {
  grams, bar_percent, dye_seen, move_to, open_blanket, palest_near, pixel_at, press_at,
  pull_out_weft, text_of,
}

with test_tabs

// Row 16 is scarlet. Columns 43 to 45 are navy, 46 is gold, and 47 to 50 are pine.
test "each crossing is painted in the dye of the thread that's on top" {
  set_time_limit(120s)
  tab = open_blanket()
  seen = List.filled_by(8, i => dye_seen(tab, 43 + i, 16))
  expect seen.join(" ") == "scarlet navy navy scarlet scarlet pine pine scarlet"
  expect dye_seen(tab, 46, 18) == "gold"
  expect dye_seen(tab, 78, 16) == "grass"
}

test "each thread has a fringe in its own dye" {
  set_time_limit(120s)
  tab = open_blanket()
  expect [dye_seen(tab, -1, 16), dye_seen(tab, 72, 16), dye_seen(tab, 46, -1)]
    == ["scarlet", "scarlet", "gold"]
}

test "pointing at a thread names it and gives its grip" {
  set_time_limit(120s)
  tab = open_blanket()
  move_to(tab, 46.0, 18.0)
  expect text_of(tab, "#thread, #grip") == "Gold warp|Grip 84 g, from 28 crossings"
  move_to(tab, 46.0, 16.0)
  expect text_of(tab, "#thread, #grip") == "Scarlet weft|Grip 216 g, from 72 crossings"
  expect bar_percent(tab, ".gauge-grip") == 83 and bar_percent(tab, ".gauge-pull") == 0
  move_to(tab, 36.0, -9.0)
  expect tab.count(css("#thread")) == 0 and tab.is_visible(css("#hint"))
}

test "a light pull only gathers, and a harder one slides the thread out of its crossings" {
  set_time_limit(120s)
  tab = open_blanket()
  press_at(tab, 39.0, 16.0)
  move_to(tab, 39.5, 12.0, time: 1s)
  expect text_of(tab, "#strain, #grip") == "Gathering|Grip 216 g, from 72 crossings"
  expect 0 < bar_percent(tab, ".gauge-pull") < 83
  move_to(tab, 39.5, 2.0)
  expect text_of(tab, "#strain") == "Sliding" and grams(tab, "#pull") > grams(tab, "#grip")
  expect text_of(tab, "#grip") != "Grip 216 g, from 72 crossings"
  expect text_of(tab, "header p") == "0 of 100 threads pulled out"
}

test "a thread that's pulled out is counted, and no longer grips the others" {
  set_time_limit(120s)
  tab = open_blanket()
  pull_out_weft(tab)
  expect text_of(tab, "header p") == "1 of 100 threads pulled out"
  move_to(tab, 46.0, 26.0)
  expect text_of(tab, "#thread, #grip") == "Gold warp|Grip 81 g, from 27 crossings"
}

test "a second finger doesn't take the thread, and an interrupted touch lets go of it" {
  set_time_limit(120s)
  tab = open_blanket()
  (first, second) = (pixel_at(39.0, 16.0), pixel_at(46.0, 2.0))
  tab.finger_down(css("#hand"), first.x, first.y)
  tab.finger_down(css("#hand"), second.x, second.y, finger: 2)
  tab.finger_move(css("#hand"), second.x + 200.0, second.y, finger: 2)
  tab.finger_up(finger: 2)
  wait(500ms)
  expect text_of(tab, "#thread, #pull") == "Scarlet weft|Pull 0 g"
  tab.cancel_touch()
  wait(200ms)
  expect tab.is_visible(css("#hint"))
}

test "a pulled thread leaves a pale run, and ends up on the ball" {
  set_time_limit(120s)
  tab = open_blanket()
  expect dye_seen(tab, 74, 30) == "grass" and palest_near(tab, 47.0, 16.0) < 60
  pull_out_weft(tab)
  wait(4s)
  expect dye_seen(tab, 74, 30) == "scarlet" and palest_near(tab, 47.0, 16.0) > 110
  expect dye_seen(tab, 39, -7) == "grass"
}

test "a snag pulls the edge in, and the palm lays it back" {
  set_time_limit(120s)
  tab = open_blanket()
  press_at(tab, 39.0, 16.0)
  move_to(tab, 39.5, 10.0, time: 500ms)
  tab.pointer_up()
  wait(500ms)
  expect dye_seen(tab, 0, 16) == "scarlet" and dye_seen(tab, -4, 16) == "grass"
  tab.click("Smooth")
  expect tab.attribute("Smooth", "aria-pressed") == "true"
  press_at(tab, 0.0, 16.0)
  for column in 0..=72 by 8 { move_to(tab, F64(column), 16.0, time: 300ms) }
  wait(500ms)
  expect dye_seen(tab, -4, 16) == "scarlet" and dye_seen(tab, 46, 18) == "gold"
  expect text_of(tab, "#hint").starts_with("Press and sweep your palm")
}

test "parted threads show the grass until they're smoothed, and none is lost" {
  set_time_limit(120s)
  tab = open_blanket()
  tab.click("Part")
  press_at(tab, 46.5, 17.5)
  tab.pointer_up()
  wait(500ms)
  expect [dye_seen(tab, 46, 18), dye_seen(tab, 47, 17)] == ["grass", "grass"]
  tab.click("Smooth")
  press_at(tab, 46.5, 17.5)
  wait(1s)
  expect dye_seen(tab, 46, 18) == "gold"
  expect text_of(tab, "header p") == "0 of 100 threads pulled out"
}

// Row 13 is cream, and a gap moves it up to y = 10.3. Its loop is between columns 26 and 27.
test "yarn that's out in a loop, or lifted by the fingers, isn't also drawn across a parted gap" {
  set_time_limit(120s)
  tab = open_blanket()
  tab.click("Part")
  for x in [26.5, 52.5] {
    press_at(tab, x, 13.5)
    tab.pointer_up()
  }

  tab.click("Pinch")
  wait(500ms)
  expect palest_near(tab, 52.5, 10.3) > 150 and palest_near(tab, 25.5, 10.0) < 110
  press_at(tab, 52.5, 10.3)
  move_to(tab, 52.5, 13.3, time: 500ms)
  expect text_of(tab, "#thread, #strain") == "Cream weft|Gathering"
  expect palest_near(tab, 52.5, 10.3) < 110
}

test "rubbing the fringe opens the edge of the weave, and rubbing the middle does nothing" {
  set_time_limit(120s)
  tab = open_blanket()
  tab.click("Fray")
  press_at(tab, 46.0, 18.0)
  move_to(tab, 46.0, 16.0)
  expect dye_seen(tab, 46, 18) == "gold" and dye_seen(tab, 46, -1) == "gold"
  for i in 0..8 { move_to(tab, 44.0 + F64(i % 2) * 2.0, -3.0) }

  // The first weft has crept out over the gold warp's fringe.
  expect dye_seen(tab, 46, -1) == "pine"
}

test "a fresh blanket has a loop to pull, and the invitation goes once it's taken" {
  set_time_limit(120s)
  tab = open_blanket()
  expect tab.is_visible("Go on, pull it")
  press_at(tab, 36.0, -9.0)
  tab.pointer_up()
  expect tab.is_visible("Go on, pull it")
  press_at(tab, 27.5, 8.5)
  expect text_of(tab, "#thread, #grip") == "Cream weft|Grip 216 g, from 72 crossings"
  expect not tab.is_visible("Go on, pull it")
}

test "a fresh blanket is whole, in the chosen plaid, and keeps the tool" {
  set_time_limit(120s)
  tab = open_blanket()
  pull_out_weft(tab)
  tab.click("Smooth")
  tab.click("Fresh Gingham blanket")
  wait(200ms)
  expect text_of(tab, "header p") == "0 of 100 threads pulled out"

  // Row 16 is sky and column 43 is cream, and in a plain weave they take turns on top.
  expect [dye_seen(tab, 43, 16), dye_seen(tab, 43, 17), dye_seen(tab, 46, 16)]
    == ["sky", "cream", "navy"]
  move_to(tab, 43.0, 16.0)
  expect text_of(tab, "#hint").starts_with("Press and sweep your palm")
}

test "the controls fit a phone either way up, and turning it keeps the blanket" {
  set_time_limit(120s)
  tab = open_blanket()
  pull_out_weft(tab)
  for (width, height) in [(360, 700), (700, 360)] {
    tab.resize(width, height)
    wait(200ms)
    expect text_of(tab, "header p") == "1 of 100 threads pulled out"
    expect not tab.overflows_horizontally(css(".label"))
    for box in tab.bounding_boxes(css(".label")) {
      expect box.x >= 0.0 and box.x + box.width <= F64(width) and box.y + box.height <= F64(height)
    }
  }
}

// A resize wipes the canvas, and on a blanket that's at rest nothing else would paint it again.
test "after a resize the cloth is painted as it was left, and the hand still finds its threads" {
  set_time_limit(120s)
  tab = open_blanket()
  pull_out_weft(tab)
  wait(8s)
  for (width, height, ratio) in [(1000, 640, 1.0), (600, 700, 3.0), (1100, 480, 1.5)] {
    tab.resize(width, height, pixel_ratio: ratio)
    wait(200ms)
    screen = Screen { width: F64(width), height: F64(height) }

    // Row 27 is pine, and a warp is on top of it where the column is 1 or 2 past a multiple of 4.
    seen = List.filled_by(8, i => dye_seen(tab, 40 + i, 27, screen: screen))
    expect seen.join(" ") == "pine scarlet scarlet pine pine navy gold pine"
    expect palest_near(tab, 47.0, 16.0, screen: screen) > 110
    expect dye_seen(tab, 74, 30, screen: screen) == "scarlet"
    expect dye_seen(tab, 74, 16, screen: screen) == "grass"
    pixel = pixel_at(46.0, 26.0, screen: screen)
    tab.point_at(css("#hand"), pixel.x, pixel.y)
    wait(200ms)
    expect text_of(tab, "#thread, #grip") == "Gold warp|Grip 81 g, from 27 crossings"
  }
}

// The pointer would otherwise be somewhere else on the ground, and yank the thread there.
test "a resize in the middle of a pull lets go of the thread" {
  set_time_limit(120s)
  tab = open_blanket()
  press_at(tab, 39.0, 16.0)
  tab.resize(1100, 480)
  wait(200ms)
  tab.point_at(css("#hand"), 550.0, 45.0)
  wait(1s)
  tab.pointer_up()
  pixel = pixel_at(46.0, 16.0, screen: Screen { width: 1100.0, height: 480.0 })
  tab.point_at(css("#hand"), pixel.x, pixel.y)
  wait(200ms)
  expect text_of(tab, "#thread, #grip") == "Scarlet weft|Grip 216 g, from 72 crossings"
}

test "the keyboard can pull the loop out, and choose a tool" {
  set_time_limit(120s)
  tab = open_blanket()
  tab.press("tab")
  expect tab.is_focused("Your hand") and tab.is_visible(css("#keys"))
  tab.press("space")
  wait(200ms)
  expect text_of(tab, "#thread") == "Cream weft"
  for _ in 0..30 { tab.press("shift+up") }
  wait(3s)
  expect text_of(tab, "#strain, #grip") == "Free|Grip 0 g, from 0 crossings"
  tab.press("space")
  tab.press("3")
  wait(200ms)
  expect text_of(tab, "[aria-pressed=true]") == "Part"
  expect text_of(tab, "header p") == "1 of 100 threads pulled out"
}

test "bumping the mouse doesn't yank a thread that the keyboard is holding" {
  set_time_limit(120s)
  tab = open_blanket()
  move_to(tab, 60.0, 2.0)
  tab.press("tab")
  for _ in 0..8 { tab.press("shift+left") }
  tab.press("space")
  wait(200ms)
  move_to(tab, 60.2, 2.0, time: 1s)
  expect text_of(tab, "#strain, #grip") == "Slack|Grip 216 g, from 72 crossings"
}

// The ring that marks the hand is filled in, and more strongly while it's pressed.
fn ring_opacity(tab: BrowserTab, x: F64, y: F64) -> Int {
  pixel = pixel_at(x, y)
  tab.color_at(css("#hand"), pixel.x, pixel.y).a
}

test "with any tool, a hand that the keyboard has pressed stays put until something else presses" {
  set_time_limit(120s)
  tab = open_blanket()
  move_to(tab, 60.0, 8.0)
  tab.press("tab")
  tab.press(each("1", "2", "3", "4"))
  for _ in 0..5 { tab.press("shift+left") }
  tab.press("space")
  wait(200ms)
  pressed = ring_opacity(tab, 40.0, 8.0)
  expect pressed > 30

  // The mouse wanders over the blanket, off it, and back.
  move_to(tab, 10.0, 20.0)
  expect ring_opacity(tab, 40.0, 8.0) == pressed
  tab.hover("Sound")
  wait(200ms)
  expect ring_opacity(tab, 40.0, 8.0) == pressed
  press_at(tab, 60.0, 20.0)
  expect ring_opacity(tab, 40.0, 8.0) == 0 and ring_opacity(tab, 60.0, 20.0) == pressed
  expect text_of(tab, "header p") == "0 of 100 threads pulled out"
}

test "changing tools or tabbing away in the middle of a pull lets go of the thread" {
  set_time_limit(120s)
  tab = open_blanket()
  press_at(tab, 39.0, 16.0)
  tab.press(each("2", "tab"))
  move_to(tab, 39.0, -4.0, time: 500ms)
  tab.pointer_up()
  tab.press("1")
  move_to(tab, 46.0, 16.0)
  expect text_of(tab, "#thread, #grip") == "Scarlet weft|Grip 216 g, from 72 crossings"
}

test "sound is off at first, and a thread can be pulled with it on" {
  set_time_limit(120s)
  tab = open_blanket()
  expect tab.attribute("Sound", "aria-pressed") == "false"
  tab.click("Sound")
  expect tab.attribute("Sound", "aria-pressed") == "true"
  pull_out_weft(tab)
  expect text_of(tab, "header p") == "1 of 100 threads pulled out"
}

type FakeSpeaker {}

FakeSpeaker is Speaker {
  fn set_on(self, _is_on: Bool) {}
  fn play(self, _note: Note) {}
}

test "no note is played once Sound is turned off again" with Speaker = FakeSpeaker {} {
  set_time_limit(120s)
  tab = open_blanket()
  tab.click("Sound")
  tab.click("Sound")
  pull_out_weft(tab)
  expect text_of(tab, "header p") == "1 of 100 threads pulled out"
  expect Speaker.play.calls.size == 0
  tab.click("Sound")
  press_at(tab, 46.0, 26.0)
  move_to(tab, 10.0, 26.0, time: 3s)
  expect text_of(tab, "header p") == "2 of 100 threads pulled out"
  expect Speaker.play.calls.size > 1
  expect Speaker.set_on.calls.map(call => call.args.is_on) == [true, false, true]
}

// Creases shift the crossings, and the last thread may still be lying about, so this feels along a
// row as a person would.
fn point_at_weft(tab: BrowserTab, camera: Camera, row: Int) -> Vector {
  for column in 1..15 {
    pixel = camera.to_screen(Vector { x: F64(column), y: F64(row) })
    tab.point_at(css("#hand"), pixel.x, pixel.y)
    wait(100ms)
    if text_of(tab, "#thread, #strain").ends_with("weft|Pinch and pull") { return pixel }
  }

  panic("there's no weft in row {row}")
}

test "the page says so when the whole blanket has been unraveled" {
  set_time_limit(240s)
  screen = Screen { width: 260.0, height: 490.0 }
  tab = test_tabs.open_blank_tab()
  tab.resize(260, 490)
  tab.set_frame_rate(10)
  tab.visit("/")
  camera = Camera(screen, 16, 16)
  for row in 0..16 {
    expect not tab.is_visible("That was a blanket.")
    pixel = point_at_weft(tab, camera, row)
    tab.pointer_down()
    wait(100ms)
    tab.point_at(css("#hand"), pixel.x, if row < 8 { 485.0 } else { 5.0 })
    expect becomes_true(5s, () => text_of(tab, "#strain") == "Free")
    tab.pointer_up()
    wait(400ms)
  }

  expect text_of(tab, "header p") == "32 of 32 threads pulled out"
  expect tab.is_visible("That was a blanket.")
  tab.click("Fresh Heather blanket")
  wait(200ms)
  expect not tab.is_visible("That was a blanket.")
}

test "random clicks and keys don't break the page" {
  set_time_limit(120s)
  open_blanket().run_random_steps(40)
}
