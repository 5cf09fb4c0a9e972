// A blanket that was woven for a phone, once the phone has been turned.
import test_tabs { BrowserTab, becomes_true, css, wait }
import ./camera { Camera, Screen }
import ./helpers { dye_at, open_window, point, pulled_count, take_hold, text_of }
import ./vector { Vector }

with test_tabs

// The cloth is 52 threads long, so it has to reach 25 of them each way from the middle.
test "turning a phone leaves the threads at least 6 pixels wide" {
  set_time_limit(120s)
  tab = open_window(390, 800)
  tab.resize(800, 390)
  wait(200ms)
  for x in [400.0 - 25.0 * 6.0, 400.0 + 25.0 * 6.0] {
    expect tab.color_at(css("#cloth"), x, 184.0).a > 100
  }
}

fn upright(x: F64, y: F64) -> Vector {
  Camera(Screen { width: 390.0, height: 800.0 }, 32, 52).to_screen(Vector { x, y })
}

fn turned(x: F64, y: F64) -> Vector {
  Camera(Screen { width: 800.0, height: 390.0 }, 32, 52).to_screen(Vector { x, y })
}

fn open_and_turn() -> BrowserTab {
  tab = open_window(390, 800)
  tab.resize(800, 390)
  wait(200ms)
  tab
}

fn names_at(tab: BrowserTab, pixels: [Vector]) -> List<Text> {
  pixels.map(pixel => {
    point(tab, pixel)
    text_of(tab, "#thread")
  })
}

test "a run and the ball turn clockwise with the blanket, and turning back leaves it as it was" {
  set_time_limit(120s)
  tab = open_window(390, 800)
  take_hold(tab, upright(-1.0, 5.0))
  point(tab, Vector { ..upright(-1.0, 5.0), x: 10.0 })
  expect becomes_true(10s, () => pulled_count(tab) == 1)
  tab.pointer_up()
  wait(8s)
  names = names_at(tab, List.filled_by(8, i => upright(F64(20 + i), 40.0)))
  picture = List.filled_by(60, i => tab.color_at(css("#cloth"), F64(20 + 6 * i), F64(110 + 9 * i)))

  tab.resize(800, 390)
  wait(200ms)
  expect pulled_count(tab) == 1
  expect names_at(tab, List.filled_by(8, i => turned(F64(20 + i), 40.0))) == names
  expect Set.of(names).size > 2

  // Only warps are left in the run, and the ball has gone to the bottom left corner.
  run = List.filled_by(11, i => turned(F64(3 * i), 5.0))
  expect run.all(pixel => 520.0 < pixel.x < 540.0) and run[0].y < 90.0 and run[10].y > 270.0
  expect names_at(tab, run).all(name => name.ends_with("warp"))
  ball = turned(34.4, 54.4)
  expect ball.x < 230.0 and ball.y > 290.0 and dye_at(tab, ball) == "navy"

  tab.resize(390, 800)
  wait(200ms)
  for i, color in picture {
    expect tab.color_at(css("#cloth"), F64(20 + 6 * i), F64(110 + 9 * i)) == color
  }
}

test "on a turned blanket, a fringe can be pulled out" {
  set_time_limit(120s)
  tab = open_and_turn()
  take_hold(tab, turned(-1.0, 5.0))
  expect text_of(tab, "#thread") == "Navy weft"
  point(tab, Vector { ..turned(-1.0, 5.0), y: 10.0 })
  expect becomes_true(10s, () => pulled_count(tab) == 1)
}

test "on a turned blanket, parting finds the coin where it was, and smoothing covers it" {
  set_time_limit(120s)
  (tab, coin) = (open_and_turn(), turned(6.4, 15.4))
  tab.click("Part")
  take_hold(tab, coin)
  tab.pointer_up()
  under = tab.color_at(css("#meadow"), coin.x, coin.y)
  expect dye_at(tab, turned(6.0, 15.0)) == "grass" and under.r > 200 and under.r > under.g > under.b
  tab.click("Smooth")
  take_hold(tab, coin)
  wait(1s)
  expect dye_at(tab, turned(6.0, 15.0)) != "grass"
}

test "on a turned blanket, fraying works the weave loose where the fringe is rubbed" {
  set_time_limit(120s)
  tab = open_and_turn()
  expect dye_at(tab, turned(26.0, -1.0)) == "gold"
  tab.click("Fray")
  take_hold(tab, turned(26.0, -3.0))
  for i in 0..16 { point(tab, turned(24.0 + F64(i % 2) * 2.0, -3.0)) }
  expect dye_at(tab, turned(26.0, -1.0)) == "scarlet" and dye_at(tab, turned(5.0, -1.0)) == "gold"
}

test "on a turned blanket, each arrow moves the hand its own way on the screen" {
  set_time_limit(120s)
  tab = open_and_turn()
  var hand = Vector { x: 100.0, y: 150.0 }
  point(tab, hand)
  tab.press("tab")
  for (arrow, x, y) in [("right", 1, 0), ("down", 0, 1), ("left", -1, 0), ("up", 0, -1)] {
    hand += Vector { x: F64(x), y: F64(y) } * (4.0 * 6.4)
    expect tab.color_at(css("#hand"), hand.x, hand.y).a == 0
    tab.press("shift+{arrow}")
    wait(200ms)
    expect tab.color_at(css("#hand"), hand.x, hand.y).a > 0
  }
}
